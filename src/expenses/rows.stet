// Finds a bill's cells in a row.
part of expenses

// The headings that each column may have. Messages use the first.
table Column | headings: Str {
  what       | "what|item|description|bill"
  amount     | "amount|cost|price"
  payer      | "paid by|payer|who paid"
  sharers    | "shared by|sharers|who shared|split between"
}

fn Column.heading(self) -> Str { @headings.cut('|').0 }

fn is_heading(cell: Str) -> Bool {
  cell.chars.any(char => not char.is_space() and not cleaning.is_invisible_in_heading(char))
}

fn heading_key(heading: Str) -> Text {
  tidy(cleaning.visible_heading(heading).replace("_", " ")).lower_ascii()
}

fn Column.is_headed(self, heading: Str) -> Bool { @headings.split('|').has(heading_key(heading)) }

spec fn Column.is_only_at(self, header: [Text], position: Size) -> Bool {
  position < header.size and every at, heading in header {
    if @is_headed(heading) returns is_own { is_own == (at == position) }
  }
}

// Fails with this column unless exactly one of the headings is its own.
fn Column.find(self, header: [Text]) -> Size {
  claim if succeeds { @is_only_at(header, result) }

  var found: Size? = none
  for at, heading in header {
    invariant if found is some(earlier) { earlier < at }
    invariant every earlier in 0..at {
      if @is_headed(header[earlier]) returns is_own { is_own == (found == earlier) }
    }

    if not @is_headed(heading) { continue }
    if found is not none { fail self }
    found = at
  }

  found else fail self
}

// Where each column is in the header.
data Columns { what: Size, amount: Size, payer: Size, sharers: Size }

fn Columns.find(header: [Text]) -> Columns {
  claim if succeeds {
    Column.what.is_only_at(header, result.what)
      and Column.amount.is_only_at(header, result.amount)
      and Column.payer.is_only_at(header, result.payer)
      and Column.sharers.is_only_at(header, result.sharers)
  }

  Columns {
    what: Column.what.find(header),
    amount: Column.amount.find(header),
    payer: Column.payer.find(header),
    sharers: Column.sharers.find(header),
  }
}

fn Record.check_width(self, header: [Text]) {
  if @cells.size != header.size {
    fail malformed(csv.ParseError { line: @line, kind: :wrong_cell_count })
  }
}

// Sharers who are typed one to a cell land under blank headings. Columns before the first heading
// may hold anything, such as row numbers.
fn Record.check_headings(self, header: [Text]) {
  require @cells.size == header.size
  claim if succeeds { has_headings(header, @cells) }

  first =
    header.find_where(heading => is_heading(heading)) else panic("the columns have been found")
  var strays = List<Text>()
  for at in first..header.size {
    if not is_heading(header[at]) and not is_blank(@cells[at..at + 1]) {
      strays.push("'{tidy(@cells[at])}'")
    }
  }

  if not strays.is_empty() {
    fail Problem {
      line: @line,
      message: "there's no heading over {strays.join(", ")}; put sharers in one cell, or give the column a heading",
    }
  }
}

// The cells that make a bill, as they are in the file.
data Row { what: Text, amount: Text, payer: Text, sharers: Text }

fn Columns.read(self, cells: [Text]) -> Row {
  claim result == @row_of(cells)

  Row { what: cells[@what], amount: cells[@amount], payer: cells[@payer], sharers: cells[@sharers] }
}
