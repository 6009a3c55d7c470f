import ./expenses
import ./parties { Purchases, party_named }

const header = "what,amount,paid by,shared by\n"

fn lines_for(rows: Str) -> List<Text> {
  write(expenses.read(header + rows)).lines().map(line => "{line}")
}

test "a cell is quoted only if it holds a comma or a quote" {
  (what, cell) = each(
    (`"Tea, hot"`, `"Tea, hot"`),
    (`"""Tea"""`, `"""Tea"""`),
    ("\" Tea\r\n\tfor two \"", "Tea for two"),
    (`"Tea; 'hot' | <sweet> & =milky"`, "Tea; 'hot' | <sweet> & =milky"),
    ("\u{feff}Tea", "\u{feff}Tea"),
    ("=1+1", "=1+1"),
  )
  expect lines_for("{what},3,Ann,Ann")[1] == "{cell},3.00,Ann,3.00"
}

test "a name with a quote is quoted, as a heading and as a payer" {
  expect lines_for(`Tea,3,"Jo ""B""",`)[..2]
    == [`what,amount,paid by,"Jo ""B"""`, `Tea,3.00,"Jo ""B""",3.00`]
}

test "a description can't hide the repayments with an escape" {
  expect lines_for("Tea\u{1b}[8m,3,Ann,Ann")[1] == "Tea\u{fffd}[8m,3.00,Ann,3.00"
}

test "a share that rounds to nothing is 0.00, and a payer who had none has an empty cell" {
  expect lines_for("Sweet,0.01,Ann,Bob; Cy")[1] == "Sweet,0.01,Ann,,0.01,0.00"
}

test "the largest amount is exact" {
  moon = "92233720368547758.07"
  expect lines_for("Moon,{moon},Ann,Bob")[1..] == [
    "Moon,{moon},Ann,,{moon}",
    "Had,{moon},,0.00,{moon}",
    "Paid,{moon},,{moon},0.00",
    "Balance,0.00,,{moon},-{moon}",
  ]
}

fn is_known(file: Str) -> Bool { may_start_with(file) and is_one(file) }

type Names = List<Text> where 1 <= it.size <= 8

test "any statement is known again" (names: Names, purchases: Purchases) {
  expect is_known(write(party_named(names, purchases)))
}

test "a statement is known though it has the header of expenses, or bills named like totals" {
  rows = "Had,1,{each("Shared by", "Sharers", "Amount")},\nPaid,2,Ann,\nBalance,3,Ann,\n"
  file = write(expenses.read(header + rows))
  expect is_known(file)
  expect expenses.read(file) fails expenses.Problem { .. }
}

const tea = """
  what,amount,paid by,Ann,Bob
  Tea,3.00,Ann,,3.00
  Had,3.00,,0.00,3.00
  Paid,3.00,,3.00,0.00
  Balance,0.00,,3.00,-3.00

  """

test "a statement is known after a spreadsheet has saved it" {
  expect is_known(each(tea, "\u{feff}{tea}", tea.replace("\n", "\r\n"), tea.replace(".00", "")))
}

test "someone's own work isn't taken for a statement" {
  expect not is_known(
    each(
      header + "Tea,3,Ann,\nHad,3,Ann,\nPaid,3,Ann,\nBalance,0,Ann,\n",
      header + "Tea,3,Ann,Bob\nHad,3,,\nPaid,3,,\nBalance,0,,\n",
      "what,amount,paid by,Ann,Bob\nTea,3,Ann,,3\nGum,1,Ann,,1\nPie,2,Bob,2,\nJam,2,Bob,1,1\n",
      tea + "Taxi,20.00,Bob,10.00,10.00\n",
      tea + "Bob has paid up\n",
      tea + "\"",
      tea.replace("\n", ",a note\n"),
      tea.replace("Ann,,3.00", "Ann,3.00"),
      tea.replace("Tea,3.00", "Tea,lots"),
      tea.replace("paid by", "paid by card"),
    )
  )
}
