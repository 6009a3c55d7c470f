// The mark that may follow a name, as in "Ann x7" or "Bob = £40".
import unicode
import ./cleaning { is_invisible_in_name, is_minus_in_mark, tidy, visible_name }
import ./division { Portions, Stake }
import ./money

// `number` is whatever follows the sign, and may be a bad one.
pub data Mark { is_exact: Bool, number: Text }

// Parts a name from its first mark, if it has one.
pub fn cut_mark(text: Str) -> (Str, Mark?) {
  var starts_word = true
  for (at, char) in unicode.char_indices(text) {
    if is_invisible_in_name(char) { continue }
    rest = text[at + char.utf8_size()..]
    if char is '=' | '×' | '*' or (char is 'x' | 'X' and starts_word and starts_with_number(rest)) {
      return (text[..at], Mark { is_exact: char == '=', number: tidy(visible_name(rest)) })
    }

    starts_word = char.is_space()
  }

  (text, none)
}

// A bad number counts too, so that "Bob x-1" or "Bob x½" is refused and doesn't become a person.
fn starts_with_number(text: Str) -> Bool {
  for char in text.chars {
    if char.is_space() or is_invisible_in_name(char) { continue }
    if char is '+' | '.' or is_minus_in_mark(char) { continue }
    return unicode.category(char).label.starts_with("N")
  }

  false
}

pub fn Mark.has_another(self) -> Bool { cut_mark(@number).1 is not none }

// Returns none if the number is a bad one.
pub fn Mark.stake(self) -> Stake? {
  if @is_exact {
    :exact((try money.parse(@number)).0)
  } else {
    :portions(try parse_portions(@number))
  }
}

// Reads a number such as "7", "0.5" or "1,25".
fn parse_portions(text: Str) -> Portions? {
  (whole, fraction) = if text.has(',') { text.cut(',') } else { text.cut('.') }
  digits = fraction else "00"
  if whole.is_empty() or not (1 <= digits.size <= 2) { return none }
  Portions.of(try "{whole}{digits.pad_end(2, '0')}".parse_digits(10))
}
