// Finds the names in a cell, or in a guest list.
part of expenses

fn is_line_break(char: Char) -> Bool { char is '\n'..='\r' | '\u{85}' | '\u{2028}' | '\u{2029}' }

// Chinese, Japanese and Arabic have commas and semicolons of their own.
fn separates_names(char: Char) -> Bool {
  is_line_break(char) or char is ';' | ',' | '|' | '、' | '，' | '；' | '\u{60c}' | '\u{61b}'
}

// Drops whatever could steer a terminal, or turn around the words that follow the name.
fn printable(name: Str) -> Text {
  unicode.split_where(name, char => char.is_unsafe_to_print() and not char.is_space()).join("")
}

fn names_in(cell: Str) -> List<Text> {
  unicode
    .split_where(cell, char => separates_names(char))
    .map(name => tidy(printable(name)))
    .filter(name => not name_key(name).is_empty())
}

fn means_everyone(name: Str) -> Bool { name_key(name) is "everyone" | "everybody" | "all" }

// Words that join people or stand in for them.
const phrase_words: List<Text> = ["and", "plus", "with", "both", "nobody", "none"]

const leaving_out_words: List<Text> = [
  "apart", "but", "except", "excl", "excluding", "minus", "not", "without",
]

const joining_marks = ascii_set("&+/")

fn is_punctuation(char: Char) -> Bool { unicode.category(char).label.starts_with("P") }

fn bare_words(name: Str) -> List<Text> {
  unicode.words(name_key(name)).map(word => unicode.trim_where(word, char => is_punctuation(char)))
}

// Whether this is something such as "all but Cy" or "-Cy".
fn leaves_someone_out(name: Str) -> Bool {
  name.starts_with("-") or bare_words(name).any(word => leaving_out_words.has(word))
}

// Whether this is something such as "Ann & Bob", "all but Cy" or "?", and not one name.
fn is_phrase(name: Str) -> Bool {
  words = bare_words(name)
  name.find_in(joining_marks) is not none
    or leaves_someone_out(name)
    or words.all(word => word.is_empty())
    or words.any(word => means_everyone(word) or phrase_words.has(word))
}

// Says why a name can't be a person's, if it can't.
fn objection_to(name: Str) -> Text? {
  claim if result is none { money.parse(name_key(name)) is none }

  // An amount lands among the names if it has a comma and no quotes.
  if money.parse(name_key(name)) is not none { return "'{name}' is an amount, and can't be a name" }

  if name.chars.any(char => char is '%' | ':' | '£' | '$' | '€') {
    return "'{name}' can't be a name; write portions as in 'Bob x2', or an exact amount as in 'Bob = £40'"
  }

  if leaves_someone_out(name) {
    return "'{name}' isn't plainly one person; leave someone out as in 'everyone; Cy x0'"
  }

  // Taken for a person, a phrase would get a share of every bill for everyone. Nor can it be split,
  // since "Ann & Bob" may be two people, or a couple with one share.
  if not means_everyone(name) and is_phrase(name) {
    return "'{name}' isn't plainly one person; name one payer, and list sharers as in 'Ann; Bob'"
  }

  none
}

fn check_names(cell: Str, line: Int) {
  claim if succeeds { has_no_amount(cell) }

  for name in names_in(cell) {
    if objection_to(name) is some(message) { fail Problem { line, message } }
  }
}

pub data BadGuestList { message: Text }

// Reads a list such as "Ann; Bob; Chloé".
pub fn read_guest_list(text: Str) -> Guests {
  // The guests are those on the list, in its order and as it spells them.
  claim if succeeds { result.is_closed and result.names == names_in(text) }

  names = names_in(text)
  if names.is_empty() { fail BadGuestList { message: "the list has no names" } }
  var guests = Guests.new()
  for at, name in names {
    invariant guests.names == names[..at] and not guests.is_closed

    if is_phrase(name) {
      fail BadGuestList { message: "'{name}' isn't plainly one person" }
    }

    if objection_to(name) is some(message) { fail BadGuestList { message } }
    if guests.named(name) != at {
      fail BadGuestList { message: "'{name}' is on the list twice" }
    }
  }

  guests.close()
  guests
}
