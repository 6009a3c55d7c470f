// Finds the names in a cell, or in a guest list.
part of expenses

fn is_line_break(char: Char) -> Bool { char is '\n'..='\r' | '\u{85}' | '\u{2028}' | '\u{2029}' }

// Chinese, Japanese and Arabic have commas and semicolons of their own.
fn separates_names(char: Char) -> Bool {
  is_line_break(char) or char is ';' | ',' | '|' | '、' | '，' | '；' | '\u{60c}' | '\u{61b}'
}

// Drops whatever could steer a terminal, or turn around the words that follow the name.
fn printable(name: Str) -> Text {
  unicode.split_where(name, char => char.is_unsafe_to_print() and not char.is_space()).join("")
}

// One item of a list such as "Ann; Bob x2". Its name is only empty if it has a mark.
data Listing { name: Text, mark: Mark? }

fn listings_in(cell: Str) -> List<Listing> {
  var listings = List<Listing>()
  for run in unicode.split_where(cell, char => char != ',' and separates_names(char)) {
    var is_after_digit = false
    for piece in printable(run).split(',') {
      seen = visible(piece)

      // After a mark, a comma between two digits belongs to the number.
      if is_after_digit
          and is_digit(seen.bytes.first())
          and edit listings.last() is some(last)
          and edit last.mark is some(mark) {
        mark.number.add(",{tidy(seen)}")
      } else {
        (name, mark) = cut_mark(piece)
        listings.push(Listing { name: tidy(name), mark })
      }

      is_after_digit = is_digit(seen.bytes.last())
    }
  }

  listings.filter(each => each.mark is not none or not name_key(each.name).is_empty())
}

fn is_digit(byte: u8?) -> Bool { byte is some('0'..='9') }

fn names_in(cell: Str) -> List<Text> { listings_in(cell).map(each => each.name) }

fn means_everyone(name: Str) -> Bool { name_key(name) is "everyone" | "everybody" | "all" }

// Words that join people or stand in for them.
const phrase_words: List<Text> = ["and", "plus", "with", "both", "nobody", "none"]

const leaving_out_words: List<Text> = [
  "apart", "but", "except", "excl", "excluding", "minus", "not", "without",
]

const joining_marks = ascii_set("&+/")

fn is_punctuation(char: Char) -> Bool { unicode.category(char).label.starts_with("P") }

// Unicode files some dashes and minuses elsewhere, such as the one that a Japanese keyboard types.
const other_dashes = "−⁻₋˗⁃⁒⁓➖⎯─━ーｰ"

fn is_dash(char: Char) -> Bool {
  if char <= '\u{7f}' { return char == '-' }
  unicode.category(char) is :dash_punctuation or other_dashes.chars.has(char)
}

fn parts_words(char: Char) -> Bool { char.is_space() or is_punctuation(char) or is_dash(char) }

fn bare_words(name: Str) -> List<Text> {
  unicode.split_where(name_key(name), char => parts_words(char)).map(word => copy word)
}

// Whether a dash takes someone away, as in "-Cy" or "everyone-Cy".
fn has_minus(name: Str) -> Bool {
  (start, rest) = unicode.split_prefix_where(name, char => not is_dash(char))
  if rest.is_empty() { return false }
  means_everyone(start)
    or not name_key(start).chars.any(char => unicode.is_letter(char) or unicode.is_digit(char))
}

// Whether this is something such as "all but Cy" or "-Cy".
fn leaves_someone_out(name: Str) -> Bool {
  has_minus(name) or bare_words(name).any(word => leaving_out_words.has(word))
}

// Whether this is something such as "Ann & Bob", "all but Cy" or "?", and not one name.
fn is_phrase(name: Str) -> Bool {
  words = bare_words(name)
  name.find_in(joining_marks) is not none
    or leaves_someone_out(name)
    or words.all(word => word.is_empty())
    or words.any(word => means_everyone(word) or phrase_words.has(word))
}

// Says why a name can't be a person's, if it can't.
fn objection_to(name: Str) -> Text? {
  claim if result is none { money.parse(name_key(name)) is none }

  // An amount lands among the names if it has a comma and no quotes.
  if money.parse(name_key(name)) is not none { return "'{name}' is an amount, and can't be a name" }

  if name.chars.any(char => char is '%' | ':' | '£' | '$' | '€') {
    return "'{name}' can't be a name; write portions as in 'Bob x2', or an exact amount as in 'Bob = £40'"
  }

  if leaves_someone_out(name) {
    return "'{name}' isn't plainly one person; leave someone out as in 'everyone; Cy x0'"
  }

  // Taken for a person, a phrase would get a share of every bill for everyone. Nor can it be split,
  // since "Ann & Bob" may be two people, or a couple with one share.
  if not means_everyone(name) and is_phrase(name) {
    return "'{name}' isn't plainly one person; name one payer, and list sharers as in 'Ann; Bob'"
  }

  none
}

// Says why a listing's mark can't stand, if it has one that can't.
fn Listing.objection_to_mark(self) -> Text? {
  mark = try @mark
  if name_key(@name).is_empty() { return "a mark needs a name before it, as in 'Bob x2'" }
  if means_everyone(@name) {
    return "'{@name}' can't have a mark; write 'everyone; Bob x2'"
  }

  if mark.has_another() { return "'{@name}' has two marks" }
  if mark.stake() is not none { return none }
  if mark.is_exact { return not_an_amount(mark.number) }
  "'{@name}' can't have '{mark.number}' portions; write 0 to 10000, with up to two decimals"
}

fn check_names(cell: Str, line: Int) {
  claim if succeeds { has_no_amount(cell) }

  for listing in listings_in(cell) {
    if (listing.objection_to_mark() else objection_to(listing.name)) is some(message) {
      fail Problem { line, message }
    }
  }
}

pub data BadGuestList { message: Text }

// Reads a list such as "Ann; Chloé; The Smiths x2".
pub fn read_guest_list(text: Str) -> Guests {
  // The guests are those on the list, in its order and as it spells them.
  claim if succeeds { result.is_closed and result.names == names_in(text) }

  // Each has the portions that it gives them, or else one, and never none.
  claim if succeeds {
    every person, listing in listings_in(text) { listing.is_usually(result.usual_stake(person)) }
  }

  listings = listings_in(text)
  if listings.is_empty() { fail BadGuestList { message: "the list has no names" } }
  var guests = Guests.new()
  for at, listing in listings {
    invariant guests.names == names_in(text)[..at] and not guests.is_closed
    invariant every person in 0..at { listings[person].is_usually(guests.usual_stake(person)) }
    invariant every person, _ in guests.usual_portions { person < at }

    if listing.objection_as_guest() is some(message) { fail BadGuestList { message } }
    if guests.named(listing.name) != at {
      fail BadGuestList { message: "'{listing.name}' is on the list twice" }
    }

    if listing.mark?.stake() is some(:portions(portions)) {
      guests.set_usual_portions(at, portions)
    }
  }

  guests.close()
  guests
}

fn Listing.objection_as_guest(self) -> Text? {
  if not name_key(@name).is_empty() and is_phrase(@name) {
    return "'{@name}' isn't plainly one person"
  }

  if (@objection_to_mark() else objection_to(@name)) is some(message) { return message }
  if @mark?.stake() is some(:exact(_) | :portions(0)) {
    return "'{@name}' can only have portions above 0 here, as in 'Kit x0.5'"
  }

  none
}
