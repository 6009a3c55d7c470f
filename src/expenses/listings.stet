// Splits a cell, or a guest list, into names and their marks.
part of expenses

fn is_line_break(char: Char) -> Bool { char is '\n'..='\r' | '\u{85}' | '\u{2028}' | '\u{2029}' }

// Chinese, Japanese and Arabic have commas and semicolons of their own.
fn separates_names(char: Char) -> Bool {
  is_line_break(char) or char is ';' | ',' | '|' | '、' | '，' | '；' | '\u{60c}' | '\u{61b}'
}

// One item of a list such as "Ann; Bob x2". Its name is only empty if it has a mark.
data Listing { name: Text, mark: Mark? }

fn Listing.has_name(self) -> Bool { not name_key(@name).is_empty() }

fn listings_in(cell: Str) -> List<Listing> {
  var listings = List<Listing>()
  for run in unicode.split_where(cell, char => char != ',' and separates_names(char)) {
    var is_after_digit = false
    for piece in cleaning.printable_name(run).split(',') {
      seen = cleaning.visible_name(piece)

      // After a mark, a comma between two digits belongs to the number.
      if is_after_digit
          and is_digit(seen.bytes.first())
          and edit listings.last() is some(last)
          and edit last.mark is some(mark) {
        mark.number.add(",{tidy(seen)}")
      } else {
        (name, mark) = cut_mark(piece)
        listings.push(Listing { name: tidy(name), mark })
      }

      is_after_digit = is_digit(seen.bytes.last())
    }
  }

  listings.filter(each => each.mark is not none or each.has_name())
}

fn is_digit(byte: u8?) -> Bool { byte is some('0'..='9') }

fn names_in(cell: Str) -> List<Text> { listings_in(cell).map(each => each.name) }
