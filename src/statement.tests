import markup
import ./expenses
import ./invent
import ./parties { Headcount, Purchases, party_named }
import ./picture
import ./settle
import ./sheets { header, party_from }
import ./svg { Drawing }

fn lines_of(party: Party) -> List<Text> { write(party).lines().map(line => "{line}") }

test "a cell is quoted only if it holds a comma or a quote" {
  (what, cell) = each(
    (`"Tea, hot"`, `"Tea, hot"`),
    (`"""Tea"""`, `"""Tea"""`),
    ("\" Tea\r\n\tfor two \"", "Tea for two"),
    (`"Tea; 'hot' | <sweet> & =milky"`, "Tea; 'hot' | <sweet> & =milky"),
    ("\u{feff}Tea", "\u{feff}Tea"),
    ("=1+1", "=1+1"),
  )
  expect lines_of(party_from("{what},3,Ann,Ann"))[1] == "{cell},3.00,Ann,3.00"
}

test "a name with a quote is quoted, as a heading and as a payer" {
  expect lines_of(party_from(`Tea,3,"Jo ""B""",`))[..2]
    == [`what,amount,paid by,"Jo ""B"""`, `Tea,3.00,"Jo ""B""",3.00`]
}

test "a description can't hide the repayments with an escape" {
  expect lines_of(party_from("Tea\u{1b}[8m,3,Ann,Ann"))[1] == "Tea\u{fffd}[8m,3.00,Ann,3.00"
}

test "a share that rounds to nothing is 0.00, and a payer who had none has an empty cell" {
  expect lines_of(party_from("Sweet,0.01,Ann,Bob; Cy"))[1] == "Sweet,0.01,Ann,,0.01,0.00"
}

test "the largest amount is exact" {
  moon = "92233720368547758.07"
  expect lines_of(party_from("Moon,{moon},Ann,Bob"))[1..] == [
    "Moon,{moon},Ann,,{moon}",
    "Had,{moon},,0.00,{moon}",
    "Paid,{moon},,{moon},0.00",
    "Balance,0.00,,{moon},-{moon}",
  ]
}

// Reads a cell such as "-12.50". An empty one counts as nothing.
fn pence_in(cell: Str) -> Int {
  if cell.is_empty() { return 0 }
  expect cell.cut('.').1?.size == 2
  cell.replace(".", "").to_int() else panic("a figure is a number")
}

// What hovering over each thread would show, without the commas between thousands.
fn thread_tooltips(drawing: Drawing) -> List<Text> {
  drawing.parts
    .filter(part => part.class != "label" and part.words.contains(": "))
    .map(part => part.words.replace(",", ""))
}

// Reads the finished statement back, and holds it to the finished picture and the repayments.
fn expect_true_statement(party: Party) {
  table = csv.rows(write(party), ',')
  expect table[0] == ["what", "amount", "paid by"] + party.names
  expect table.all(row => row.size == table[0].size)
  (names, bills) = (table[0][3..], table[1..table.size - 3])
  expect bills.map(row => row[0]) == party.bills.map(bill => bill.what)
  for row in table[1..] {
    expect row[3..].sum(cell => pence_in(cell)) == pence_in(row[1])
  }

  var threads = List<Text>()
  for row in bills {
    what = row[0].replace(",", "")
    threads.push("{what}: {row[2]} paid £{row[1]}")
    for person, cell in row[3..] {
      if not cell.is_empty() { threads.push("{what}: {names[person]} had £{cell}") }
    }
  }

  repayments = settle.repayments(party)
  drawing = svg.read(picture.draw(party, repayments, "", 0))
  expect threads.sorted() == thread_tooltips(drawing).sorted()

  for person, name in names {
    had = bills.sum(row => pence_in(row[3 + person]))
    paid = bills.filter(row => row[2] == name).sum(row => pence_in(row[1]))
    expect table.last_items(3).map(row => pence_in(row[3 + person])) == [had, paid, paid - had]
    expect paid - had
      == repayments.filter(each => each.to == person).sum(each => each.amount)
        - repayments.filter(each => each.from == person).sum(each => each.amount)
  }
}

test "any statement agrees with its picture and its repayments" (
  people: Headcount,
  purchases: Purchases,
) {
  set_time_limit(120s)
  expect_true_statement(party_named(List.filled_by(people, person => "Jo {person}"), purchases))
}

test "an invented party's statement agrees with its picture and its repayments" {
  expect_true_statement(invent.party(each(0..8)))
}

test "every character is spelled as it is in an SVG" {
  for code in 0..=0x10ffff {
    char = Char.of(u32(code)) else continue

    // Tidying makes spaces of the first three, and the SVG's viewer unescapes the rest.
    if char is '\t' | '\n' | '\r' | '&' | '<' | '>' | '"' | '\'' { continue }
    text: Text = "{char}"
    drawn: Html = "<title>{text}</title>"
    expect drawn.xml() == "<title>{as_drawn(text)}</title>"
  }
}

fn is_known(file: Str) -> Bool { may_start_with(file) and is_one(file) }

type Names = List<Text> where 1 <= it.size <= 8

test "any statement is known again" (names: Names, purchases: Purchases) {
  expect is_known(write(party_named(names, purchases)))
}

test "a statement is known though it has the header of expenses, or bills named like totals" {
  rows = "Had,1,{each("Shared by", "Sharers", "Amount")},\nPaid,2,Ann,\nBalance,3,Ann,\n"
  file = write(party_from(rows))
  expect is_known(file)
  expect expenses.read(file) fails expenses.Problem { .. }
}

const tea = """
  what,amount,paid by,Ann,Bob
  Tea,3.00,Ann,,3.00
  Had,3.00,,0.00,3.00
  Paid,3.00,,3.00,0.00
  Balance,0.00,,3.00,-3.00

  """

test "a statement is known after a spreadsheet has saved it" {
  expect is_known(each(tea, "\u{feff}{tea}", tea.replace("\n", "\r\n"), tea.replace(".00", "")))
}

test "someone's own work isn't taken for a statement" {
  expect not is_known(
    each(
      header + "Tea,3,Ann,\nHad,3,Ann,\nPaid,3,Ann,\nBalance,0,Ann,\n",
      header + "Tea,3,Ann,Bob\nHad,3,,\nPaid,3,,\nBalance,0,,\n",
      "what,amount,paid by,Ann,Bob\nTea,3,Ann,,3\nGum,1,Ann,,1\nPie,2,Bob,2,\nJam,2,Bob,1,1\n",
      tea + "Taxi,20.00,Bob,10.00,10.00\n",
      tea + "Bob has paid up\n",
      tea + "\"",
      tea.replace("\n", ",a note\n"),
      tea.replace("Ann,,3.00", "Ann,3.00"),
      tea.replace("Tea,3.00", "Tea,lots"),
      tea.replace("paid by", "paid by card"),
    )
  )
}
