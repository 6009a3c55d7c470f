// What counts as a name, in a file or in a guest list, and what's said of one that doesn't.
part of expenses

// The ways in which some text can fail to be one person's name.
type Flaw =
  | amount     // "250.00", which lands among the names if an amount has a comma and no quotes
  | share      // "Bob 60%" or "Bob £4"
  | exclusion  // "all but Cy" or "-Cy"
  | phrase     // "Ann & Bob", "both" or "?"

// This is the rule on names: one with no flaws can be a person's. They're listed in the order that
// a file reports them.
fn flaws_in(name: Str) -> List<Flaw> {
  claim result.has(:amount) == (money.parse(name_key(name)) is not none)
  claim if result.has(:amount) { result[0] == :amount }

  key = name_key(name)
  words = unicode.split_where(key, char => parts_words(char))
  var flaws = List<Flaw>()
  if money.parse(key) is not none { flaws.push(:amount) }
  if name.chars.any(char => char is '%' | ':' | '£' | '$' | '€') { flaws.push(:share) }
  if has_minus(name) or words.any(word => leaving_out_words.has(word)) { flaws.push(:exclusion) }

  // Taken for a person, a phrase would get a share of every bill for everyone. Nor can it be split,
  // since "Ann & Bob" may be two people, or a couple with one share.
  if name.find_in(joining_signs) is not none
      or words.all(word => word.is_empty())
      or words.any(word => means_everyone(word) or phrase_words.has(word)) {
    flaws.push(:phrase)
  }

  flaws
}

fn means_everyone(name: Str) -> Bool { name_key(name) is "everyone" | "everybody" | "all" }

// Words that join people or stand in for them.
const phrase_words: List<Text> = ["and", "plus", "with", "both", "nobody", "none"]

const leaving_out_words: List<Text> = [
  "apart", "but", "except", "excl", "excluding", "minus", "not", "without",
]

const joining_signs = ascii_set("&+/")

fn is_punctuation(char: Char) -> Bool { unicode.category(char).label.starts_with("P") }

fn parts_words(char: Char) -> Bool {
  char.is_space() or is_punctuation(char) or is_dash_in_phrase(char)
}

// Whether a dash takes someone away, as in "-Cy" or "everyone-Cy".
fn has_minus(name: Str) -> Bool {
  (start, rest) = unicode.split_prefix_where(name, char => not is_dash_in_phrase(char))
  if rest.is_empty() { return false }
  means_everyone(start)
    or not name_key(start).chars.any(char => unicode.is_letter(char) or unicode.is_digit(char))
}

fn Flaw.objection_to(self, name: Str) -> Text {
  match self {
    :amount => "'{name}' is an amount, and can't be a name"
    :share => "'{name}' can't be a name; write portions as in 'Bob x2', or an exact amount as in 'Bob = £40'"
    :exclusion => "'{name}' isn't plainly one person; leave someone out as in 'everyone; Cy x0'"
    :phrase =>
      "'{name}' isn't plainly one person; name one payer, and list sharers as in 'Ann; Bob'"
  }
}

// In a file, a bad mark is reported first, and then the name's first flaw.
fn Listing.objection_in_file(self) -> Text? {
  claim if result is none { money.parse(name_key(@name)) is none }

  if @objection_to_mark() is some(message) { return message }
  flaw = try flaws_in(@name).first()

  // A word for everyone isn't one person, but a row may use it.
  if flaw is :phrase and means_everyone(@name) { return none }
  flaw.objection_to(@name)
}

// In a guest list, a phrase or an exclusion is reported first, and without the advice on how to
// write a row. Then come a bad mark, any other flaw, and a mark that only a row may have.
fn Listing.objection_as_guest(self) -> Text? {
  flaws = flaws_in(@name)
  if @has_name() and flaws.any(flaw => flaw is :exclusion | :phrase) {
    return "'{@name}' isn't plainly one person"
  }

  if @objection_to_mark() is some(message) { return message }
  if flaws.first() is some(flaw) { return flaw.objection_to(@name) }
  if @mark?.stake() is some(:exact(_) | :portions(0)) {
    return "'{@name}' can only have portions above 0 here, as in 'Kit x0.5'"
  }

  none
}

// Says why a listing's mark can't stand, if it has one that can't.
fn Listing.objection_to_mark(self) -> Text? {
  mark = try @mark
  if not @has_name() { return "a mark needs a name before it, as in 'Bob x2'" }
  if means_everyone(@name) {
    return "'{@name}' can't have a mark; write 'everyone; Bob x2'"
  }

  if mark.has_another() { return "'{@name}' has two marks" }
  if mark.stake() is not none { return none }
  if mark.is_exact { return not_an_amount(mark.number) }
  "'{@name}' can't have '{mark.number}' portions; write 0 to 10000, with up to two decimals"
}

fn check_names(cell: Str, line: Int) {
  claim if succeeds { has_no_amount(cell) }

  for listing in listings_in(cell) {
    if listing.objection_in_file() is some(message) { fail Problem { line, message } }
  }
}
