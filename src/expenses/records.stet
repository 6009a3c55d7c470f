// Splits a file into rows of cells, and passes over those that are blank.
part of expenses

data Record { line: Size, cells: List<Text>, has_ditto: Bool = false }

// This stops at a row with a ditto mark, since the quotes after it may pair up wrongly. That row is
// kept, to be refused in its turn.
fn records_in(text: Str, separator: csv.Separator) -> List<Record> {
  claim if succeeds and has_no_ditto(result) { is_csv(text, separator) }
  claim if succeeds and has_no_ditto(result) {
    if csv.rows(text, separator) returns table { cells_of(result) == filled_rows(table) }
  }

  var rows = csv.reader(text, separator), records = List<Record>()
  spec whole = csv.table_of(rows.remaining(), separator)
  spec var seen = List<List<Text>>()
  while rows.next() {
    invariant seen.size <= whole.size
      and csv.table_of(rows.remaining(), separator) == whole[seen.size..]
    invariant csv.has_same_cells(seen, whole[..seen.size])
    invariant if csv.is_table(rows.remaining(), separator, rows.max_cells) {
      is_csv(text, separator)
    }

    invariant cells_of(records) == filled_rows(seen)

    if rows.row.any(cell => is_ditto(cell, separator)) {
      records.push(Record { line: rows.line, cells: rows.row, has_ditto: true })
      return records
    }

    if not is_blank(rows.row) { records.push(Record { line: rows.line, cells: rows.row }) }
    spec seen = seen + [rows.row]
  }

  records
}

// A lone quote opens a cell that runs on to the next one, so its text starts with whatever ended
// the cell that was meant.
fn is_ditto(cell: Str, separator: csv.Separator) -> Bool {
  if cell.find_in(line_endings) is none { return false }
  for char in cell.chars {
    if char is '\n' | '\r' or char == Char(separator) { return true }
    if not char.is_space() { break }
  }

  false
}

const line_endings = ascii_set("\r\n")

fn Record.refuse_ditto(self) {
  if @has_ditto {
    fail Problem {
      line: @line,
      message: "a \" looks like a ditto mark; write out what it stands for",
    }
  }
}

fn is_blank(cells: [Text]) -> Bool {
  claim result == has_nothing(cells)

  cells.all(cell => cell.chars.all(each => each.is_space()))
}

const separators: List<csv.Separator> = [',', ';', '\t', '|']

// Only the header can be trusted to show this, since lists of names are full of the other marks.
fn separator_of(text: Str) -> csv.Separator {
  separators.min_by(separator => -headings_found(text, separator)) else panic("there are four")
}

fn headings_found(text: Str, separator: csv.Separator) -> Size {
  var rows = csv.reader(text, separator)

  // A quoted cell is malformed under any separator but its own.
  while rows.next() catch _ { false } {
    if not is_blank(rows.row) {
      return Column.all.count(column => rows.row.any(heading => column.is_headed(heading)))
    }
  }

  0
}
