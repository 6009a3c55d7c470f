// Cleans up text that people have typed or pasted, and says which characters count as what.
import unicode

// Puts the text on one line, with single spaces between its words.
pub fn tidy(text: Str) -> Text { unicode.words(text).join(" ") }

// Three sets of characters are dropped. They differ, and moving a character from one to another
// would change who's who, or which files are accepted.

// 1. These make no difference to which person a name means, or to the mark after it.
pub fn is_invisible_in_name(char: Char) -> Bool { unicode.is_default_ignorable(char) }

pub fn visible_name(text: Str) -> Text { without(text, char => is_invisible_in_name(char)) }

// 2. These make no difference to a heading. The set is wider, since a `currency` heading that's
// missed goes unchecked. The last three are symbols that are drawn as nothing.
pub fn is_invisible_in_heading(char: Char) -> Bool {
  is_invisible_in_name(char)
    or (unicode.category(char) is :control | :format and not char.is_space())
    or char is '\u{2800}' | '\u{fffc}' | '\u{1d159}'
}

pub fn visible_heading(text: Str) -> Text { without(text, char => is_invisible_in_heading(char)) }

// 3. A name is shown without whatever could steer a terminal, or turn around the words that follow
// it. It keeps other invisible characters, such as those that join an emoji.
pub fn printable_name(text: Str) -> Text {
  without(text, char => char.is_unsafe_to_print() and not char.is_space())
}

fn without(text: Str, is_dropped: fn(Char) -> Bool) -> Text {
  if not text.chars.any(is_dropped) { return text }  // Most text has nothing to drop.
  unicode.split_where(text, is_dropped).join("")
}

// There are three sets of dashes too, and each holds the one before.

// 1. The shapes of the hyphen in "Jo-Ann". Names that differ only in these are one person.
pub fn is_hyphen_in_name(char: Char) -> Bool { char is '-' | '\u{2010}' | '\u{2011}' | '–' }

// 2. The shapes of the minus in "Bob x-1", which is a mark with a bad number and not a name.
pub fn is_minus_in_mark(char: Char) -> Bool {
  char == '−' or unicode.category(char) is :dash_punctuation
}

// 3. Whatever may part a phrase's words or take someone away, as in "all-but-Cy" or "-Cy".
pub fn is_dash_in_phrase(char: Char) -> Bool {
  if char <= '\u{7f}' { return char == '-' }
  is_minus_in_mark(char) or other_dashes.chars.has(char)
}

// Unicode files some dashes and minuses elsewhere, such as the one that a Japanese keyboard types.
const other_dashes = "⁻₋˗⁃⁒⁓➖⎯─━ーｰ"
