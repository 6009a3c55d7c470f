// Finds the names in a cell.
part of expenses

fn is_line_break(char: Char) -> Bool { char is '\n'..='\r' | '\u{85}' | '\u{2028}' | '\u{2029}' }

// Chinese, Japanese and Arabic have commas and semicolons of their own.
fn separates_names(char: Char) -> Bool {
  is_line_break(char) or char is ';' | ',' | '|' | '、' | '，' | '；' | '\u{60c}' | '\u{61b}'
}

// Drops whatever could steer a terminal, or turn around the words that follow the name.
fn printable(name: Str) -> Text {
  unicode.split_where(name, char => char.is_unsafe_to_print() and not char.is_space()).join("")
}

fn names_in(cell: Str) -> List<Text> {
  unicode
    .split_where(cell, char => separates_names(char))
    .map(name => tidy(printable(name)))
    .filter(name => not name_key(name).is_empty())
}

fn means_everyone(name: Str) -> Bool { name_key(name) is "everyone" | "everybody" | "all" }

// Words that join people, leave them out or stand in for them.
const phrase_words: List<Text> = [
  "and", "plus", "with", "apart", "but", "except", "excl", "excluding", "minus", "not", "without",
  "both", "nobody", "none",
]

const joining_marks = ascii_set("&+/")

fn is_punctuation(char: Char) -> Bool { unicode.category(char).label.starts_with("P") }

// Whether this is something such as "Ann & Bob", "all but Cy", "-Cy" or "?", and not one name.
fn is_phrase(name: Str) -> Bool {
  words = unicode.words(name_key(name))
    .map(word => unicode.trim_where(word, char => is_punctuation(char)))
  name.find_in(joining_marks) is not none
    or name.starts_with("-")
    or words.all(word => word.is_empty())
    or words.any(word => means_everyone(word) or phrase_words.has(word))
}

// Taken for a person, a phrase would get a share of every bill for everyone. Nor can it be split,
// since "Ann & Bob" may be two people, or a couple with one share.
fn refuse_phrases(cell: Str, line: Int) {
  for name in names_in(cell) {
    if not means_everyone(name) and is_phrase(name) {
      fail Problem {
        line,
        message: "'{name}' isn't plainly one person; name one payer, and list sharers as in 'Ann; Bob'",
      }
    }
  }
}
