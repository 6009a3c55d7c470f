// A CSV of everyone's share of each bill, and of where that leaves them.
import csv
import ./money
import ./party { Bill, Party, consumed }
import ./settle { repaid }

const headings: List<Text> = ["what", "amount", "paid by"]

// A bill or a total, with a figure for each person. A total has no payer.
data Row { what: Text, amount: Int, payer: Text = "", figures: List<Int?> }

pub fn write(party: Party) -> Text {
  var text = line(headings + party.names)
  for row in rows_for(party) { text.add(line(row.cells())) }

  text
}

fn rows_for(party: Party) -> List<Row> {
  // Each bill has a row, in order, with just that bill's shares.
  claim result.size == party.bills.size + 3
  claim every at, bill in party.bills { result[at].shows(bill, party.names) }

  // Every row has a figure for each person, and they add up to its amount.
  claim every row in result { row.figures.size == party.names.size and row.adds_up() }

  // The totals are what each person had, what they paid, and the difference.
  claim every person in 0..party.names.size {
    had = party.bills.sum(bill => consumed(bill.shares, person))
    paid = party.bills.sum(bill => if bill.payer == person { bill.amount } else { 0 })
    result[result.size - 3].gives("Had", person, had)
      and result[result.size - 2].gives("Paid", person, paid)
      and result[result.size - 1].gives("Balance", person, paid - had)
  }

  // Each balance is just what the repayments square.
  claim every person in 0..party.names.size {
    result[result.size - 1].gives("Balance", person, -repaid(settle.repayments(party), person))
  }

  bills = party.bills.map(bill => bill_row(bill, party.names))
  people = party.names.size
  had = List.filled_by(people, person => bills.sum(row => row.figures[person] else 0))
  paid = List.filled_by(people, person => Int(party.paid(person)))
  bills + [total_row("Had", had), total_row("Paid", paid), total_row("Balance", party.balances())]
}

fn bill_row(bill: Bill, names: [Text]) -> Row {
  claim result.shows(bill, names) and result.adds_up()

  var figures = List<Int?>.filled(names.size, none)
  for done, share in bill.shares {
    invariant figures.sum(figure => figure else 0) == bill.shares[..done].sum(each => each.amount)

    figures[share.person] = (figures[share.person] else 0) + share.amount
  }

  Row { what: bill.what, amount: bill.amount, payer: names[bill.payer], figures }
}

fn total_row(what: Str, totals: [Int]) -> Row {
  Row { what, amount: totals.sum(), figures: totals.map(total => some(total)) }
}

// A figure is missing just when that person has no share.
spec fn Row.shows(self, bill: Bill, names: [Text]) -> Bool {
  @what == bill.what
    and @amount == bill.amount
    and bill.payer < names.size
    and @payer == names[bill.payer]
    and @figures.size == names.size
    and every person, figure in @figures {
      (figure is none) == (bill.helpings(person) == 0)
        and (figure else 0) == consumed(bill.shares, person)
    }
}

spec fn Row.adds_up(self) -> Bool { @figures.sum(figure => figure else 0) == @amount }

spec fn Row.gives(self, what: Str, person: Int, total: Int) -> Bool {
  @what == what and @figures.get(person) is some(some(figure)) and figure == total
}

fn Row.cells(self) -> List<Text> {
  [@what, money.plain(@amount), @payer]
    + @figures.map(figure => figure.map(pence => money.plain(pence)) else "")
}

// The csv library would also quote a cell that starts with a byte-order mark. No name or
// description holds a line break.
fn line(cells: [Text]) -> Text { cells.map(cell => quoted(as_drawn(cell))).join(",") + "\n" }

fn quoted(cell: Str) -> Text {
  if cell.has(',') or cell.has('"') { "\"{cell.replace("\"", "\"\"")}\"" } else { cell }
}

// An SVG can't hold these characters, so the picture shows U+FFFD in their place.
fn as_drawn(text: Str) -> Text {
  var drawn = ""
  for char in text.chars {
    drawn.push_char(if char < ' ' or char is '\u{fffe}' | '\u{ffff}' { '\u{fffd}' } else { char })
  }

  drawn
}

// Whether a file that starts like this is worth reading to its end, to see if it's a statement.
pub fn may_start_with(start: [u8]) -> Bool {
  (start.strip_prefix("\u{feff}") else start).starts_with(headings.join(","))
}

// Whether a file is a statement, for any people and bills. Its header can't tell, since expenses
// start the same way, and someone may be called Sharers. But every expense has a payer.
pub fn is_one(file: [u8]) -> Bool {
  text = file.utf8() else return false
  table = csv.rows(text, ',') catch _ { return false }
  if table.size < 5 { return false }
  (header, rows) = (table[0], table[1..])
  header.size > headings.size
    and header[..headings.size] == headings
    and rows.all(row => row.size == header.size and has_figures(row))
    and rows.last_items(3).map(row => row[0]) == ["Had", "Paid", "Balance"]
    and rows.last_items(3).all(row => row[2].is_empty())
}

// A spreadsheet may have saved 700.00 as 700.
fn has_figures(cells: [Text]) -> Bool {
  is_figure(cells[1]) and cells[headings.size..].all(cell => cell.is_empty() or is_figure(cell))
}

fn is_figure(cell: Str) -> Bool { money.parse(cell.trim_prefix("-")) is some((_, :unmarked)) }
