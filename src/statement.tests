import ./expenses

const header = "what,amount,paid by,shared by\n"

fn lines_for(rows: Str) -> List<Text> {
  write(expenses.read(header + rows)).lines().map(line => "{line}")
}

test "a cell is quoted only if it holds a comma or a quote" {
  (what, cell) = each(
    (`"Tea, hot"`, `"Tea, hot"`),
    (`"""Tea"""`, `"""Tea"""`),
    ("\" Tea\r\n\tfor two \"", "Tea for two"),
    (`"Tea; 'hot' | <sweet> & =milky"`, "Tea; 'hot' | <sweet> & =milky"),
    ("\u{feff}Tea", "\u{feff}Tea"),
    ("=1+1", "=1+1"),
  )
  expect lines_for("{what},3,Ann,Ann")[1] == "{cell},3.00,Ann,3.00"
}

test "a name with a quote is quoted, as a heading and as a payer" {
  expect lines_for(`Tea,3,"Jo ""B""",`)[..2]
    == [`what,amount,paid by,"Jo ""B"""`, `Tea,3.00,"Jo ""B""",3.00`]
}

test "a description can't hide the repayments with an escape" {
  expect lines_for("Tea\u{1b}[8m,3,Ann,Ann")[1] == "Tea\u{fffd}[8m,3.00,Ann,3.00"
}

test "a share that rounds to nothing is 0.00, and a payer who had none has an empty cell" {
  expect lines_for("Sweet,0.01,Ann,Bob; Cy")[1] == "Sweet,0.01,Ann,,0.01,0.00"
}

test "the largest amount is exact" {
  moon = "92233720368547758.07"
  expect lines_for("Moon,{moon},Ann,Bob")[1..] == [
    "Moon,{moon},Ann,,{moon}",
    "Had,{moon},,0.00,{moon}",
    "Paid,{moon},,{moon},0.00",
    "Balance,0.00,,{moon},-{moon}",
  ]
}
