// Splits a file into rows of cells, and passes over those that are blank.
part of expenses

data Record { line: Size, cells: List<Text> }

fn records_in(text: Str, separator: csv.Separator) -> List<Record> {
  claim if succeeds { is_csv(text, separator) }
  claim if succeeds {
    if csv.rows(text, separator) returns table { cells_of(result) == filled_rows(table) }
  }

  var rows = csv.reader(text, separator), records = List<Record>()
  spec whole = csv.table_of(rows.remaining(), separator)
  spec var seen = List<List<Text>>()
  while rows.next() {
    invariant seen.size <= whole.size
      and csv.table_of(rows.remaining(), separator) == whole[seen.size..]
    invariant csv.has_same_cells(seen, whole[..seen.size])
    invariant if csv.is_table(rows.remaining(), separator, rows.max_cells) {
      is_csv(text, separator)
    }

    invariant cells_of(records) == filled_rows(seen)

    if not is_blank(rows.row) { records.push(Record { line: rows.line, cells: rows.row }) }
    spec seen = seen + [rows.row]
  }

  records
}

fn is_blank(cells: [Text]) -> Bool {
  claim result == has_nothing(cells)

  cells.all(cell => cell.chars.all(each => each.is_space()))
}

const separators: List<csv.Separator> = [',', ';', '\t', '|']

// Only the header can be trusted to show this, since lists of names are full of the other marks.
fn separator_of(text: Str) -> csv.Separator {
  separators.min_by(separator => -headings_found(text, separator)) else panic("there are four")
}

fn headings_found(text: Str, separator: csv.Separator) -> Size {
  var rows = csv.reader(text, separator)

  // A quoted cell is malformed under any separator but its own.
  while rows.next() catch _ { false } {
    if not is_blank(rows.row) {
      return Column.all.count(column => rows.row.any(heading => column.is_headed(heading)))
    }
  }

  0
}
