// Splits a file into rows of cells, and passes over those that are blank.
part of expenses

data Record { line: Size, cells: List<Text> }

// The first row that has a ditto mark. Nothing below it is read, since the quotes after it may pair
// up wrongly.
data DittoRow { line: Size, above: List<Record> }

// Fails at whichever comes first, bad CSV or a DittoRow.
fn records_in(text: Str, separator: csv.Separator) -> List<Record> {
  claim if succeeds { is_csv(text, separator) }
  claim if succeeds {
    if csv.rows(text, separator) returns table { cells_of(result) == filled_rows(table) }
  }

  var rows = csv.reader(text, separator), records = List<Record>()
  spec whole = csv.table_of(rows.remaining(), separator)
  spec var seen = List<List<Text>>()
  while rows.next() {
    invariant seen.size <= whole.size
      and csv.table_of(rows.remaining(), separator) == whole[seen.size..]
    invariant csv.has_same_cells(seen, whole[..seen.size])
    invariant if csv.is_table(rows.remaining(), separator, rows.max_cells) {
      is_csv(text, separator)
    }

    invariant cells_of(records) == filled_rows(seen)

    if rows.row.any(cell => is_ditto(cell, separator)) {
      fail DittoRow { line: rows.line, above: records }
    }

    if not is_blank(rows.row) { records.push(Record { line: rows.line, cells: rows.row }) }
    spec seen = seen + [rows.row]
  }

  records
}

spec fn cells_of(records: [Record]) -> [List<Text>] { records.map(record => record.cells) }

// A lone quote opens a cell that runs on to the next one, so its text starts with whatever ended
// the cell that was meant.
fn is_ditto(cell: Str, separator: csv.Separator) -> Bool {
  if cell.find_in(line_endings) is none { return false }
  for char in cell.chars {
    if char is '\n' | '\r' or char == Char(separator) { return true }
    if not char.is_space() { break }
  }

  false
}

const line_endings = ascii_set("\r\n")

fn is_blank(cells: [Text]) -> Bool {
  claim result == has_nothing(cells)

  cells.all(cell => cell.chars.all(each => each.is_space()))
}

const separators: List<csv.Separator> = [',', ';', '\t', '|']

// Only the header can be trusted to show this, since lists of names are full of the other
// separators.
fn separator_of(text: Str) -> csv.Separator {
  separators.min_by(separator => -headings_found(text, separator)) else panic("there are four")
}

fn headings_found(text: Str, separator: csv.Separator) -> Size {
  var rows = csv.reader(text, separator)

  // A quoted cell is malformed under any separator but its own.
  while rows.next() catch _ { false } {
    if not is_blank(rows.row) {
      return Column.all.count(column => rows.row.any(heading => column.is_headed(heading)))
    }
  }

  0
}
