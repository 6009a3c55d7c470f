// Headings, rows and the currency column, through the whole command.
import server/scenarios { CommandResult, run_command }
import ../main { expect_refused, with_tool }
import ../sheets { header }

// --- Headings ---

test "sharers who are typed one to a cell aren't dropped" with scenarios {
  with_tool(
    () => expect_refused(
      "what,amount,paid by,shared by,,\nTea,3,Bob,Ann, ,\nDinner,90,Ann,Ann,Bob,Cy\n",
      "line 3: there's no heading over 'Bob', 'Cy'; put sharers in one cell, or give the column a heading",
    )
  )
}

test "row numbers, notes and cells of several lines are read" with scenarios {
  sheet = """
    ,what,amount,paid by,shared by,note,
    1,Dinner,£90,Ann,"Ann
    Mary-Jo
    Bob (Jr)","cash,
    with a tip",
    2,Tea,£3,Mary-Jo,Ann,", she says",\u{20}

    """
  with_tool(() => {
    expect run_command("- --statement", input: sheet) == CommandResult {
      stdout: """
        what,amount,paid by,Ann,Mary-Jo,Bob (Jr)
        Dinner,90.00,Ann,30.00,30.00,30.00
        Tea,3.00,Mary-Jo,3.00,,
        Had,93.00,,33.00,30.00,30.00
        Paid,93.00,,90.00,3.00,0.00
        Balance,0.00,,57.00,-27.00,-30.00

        """,
      stderr: "Bob (Jr) pays Ann £30.00\nMary-Jo pays Ann £27.00\n",
    }
  })
}

test "headings with invisible characters are read, and the statement keeps =1+1 and @Ann"
    with scenarios {
  sheet = "what,amo\u{200b}unt,\u{200e}paid by,shared by,\u{feff}currency\n"
    + "=1+1,30,@Ann,@Ann; Bob,GBP\nTea,4,Bob,everyone,gbp\n"
  with_tool(() => {
    expect run_command("- --statement", input: sheet) == CommandResult {
      stdout: """
        what,amount,paid by,@Ann,Bob
        =1+1,30.00,@Ann,15.00,15.00
        Tea,4.00,Bob,2.00,2.00
        Had,34.00,,17.00,17.00
        Paid,34.00,,30.00,4.00
        Balance,0.00,,13.00,-13.00

        """,
      stderr: "Bob pays @Ann 13.00\n",
    }
  })
}

// --- Ditto marks ---

test "ditto marks don't hide a bill" with scenarios {
  (line, sheet) = each(
    (
      2,
      "what,amount,paid by,shared by,note\nLunch,£20,Ann,Ann; Bob,\"\nDinner,£50,Bob,Ann; Bob,\"\n",
    ),
    (3, header + "Taxi,£10,Ann,Ann; Bob\n\",£20,Ann,Ann; Bob\n\",£50,Bob,Ann; Bob\n"),
  )
  with_tool(() => {
    expect_refused(sheet, "line {line}: a \" looks like a ditto mark; write out what it stands for")
  })
}

test "a ditto mark is reported after a mistake above it, and before bad quotes below it"
    with scenarios {
  start = "what,amount,paid by,shared by,note\n"
  dittos = "Lunch,£20,Ann,Bob,\"\nDinner,£50,Bob,Ann,\"\n"
  with_tool(() => {
    expect_refused(
      start + "Tea,lots,Ann,Bob,\n" + dittos,
      "line 2: 'lots' isn't an amount such as 12.50",
    )
    expect_refused(
      start + dittos + "Tea,£3,Bob,Ann,\"\n",
      "line 2: a \" looks like a ditto mark; write out what it stands for",
    )
  })
}

// --- The currency column ---

const currency_header = "what,amount,currency,paid by,shared by\n"

test "a currency column may have blanks, and doesn't change the sign" with scenarios {
  rows = "Taxi,30,GBP,Ann,everyone\nTea,4,,Bob,everyone\nCake,6, gbp ,Bob,everyone\n"
  with_tool(() => {
    expect run_command("- -o trip.svg", input: currency_header + rows)
      == CommandResult { stderr: "Bob pays Ann 10.00\n" }
  })
}

test "a second currency leaves no picture" with scenarios {
  with_tool(() => {
    expect_refused(
      currency_header + "Taxi,30,GBP,Ann,everyone\nRamen,3000,JPY,Bob,everyone\n",
      "line 3: this bill is in 'JPY', but an earlier one is in 'GBP'",
    )
  })
}

test "an invisible character doesn't hide the currency column" with scenarios {
  heading = "{each("\u{feff}", "\u{200b}", "\u{200e}")}currency"
  with_tool(() => {
    expect_refused(
      "what,amount,paid by,shared by,{heading}\nTaxi,30,Ann,everyone,GBP\nRamen,3000,Bob,everyone,JPY\n",
      "line 3: this bill is in 'JPY', but an earlier one is in 'GBP'",
    )
  })
}
