// These tests run the real main on a simulated machine. So do those in command/, by subject.
import server/scenarios { CommandResult, run_command }
import ./sheets { header }

pub const picnic = header + "Cheese,£30,Ann,everyone\nCider,£5,Bob,Cy\n"
pub const picnic_repayments = "Cy pays Ann £15.00\nBob pays Ann £5.00\n"

pub fn with_tool(scene: fn()) {
  scenarios.run(main, autostart: false, files: [("picnic.csv", picnic)], scene)
}

// The sheet is refused with this message, and no picture or statement is printed or saved.
pub fn expect_refused(sheet: Str, message: Str, options: Str = "") {
  for output in ["", "-o out", "--statement", "--statement -o out"] {
    expect run_command("- {options} {output}", input: sheet)
      == CommandResult { exit_code: 1, stderr: "underground: {message}\n" }
    expect scenarios.read_file("out") is none
  }
}

test "the repayments are listed" with scenarios {
  with_tool(() => {
    expect run_command("picnic.csv").stderr == picnic_repayments
    expect run_command("-", input: picnic).stderr == picnic_repayments
    expect run_command("-", input: header + "Tea,2,Ann,Ann").stderr
      == "Everyone is square already.\n"
  })
}

test "a mistake is reported, with an exit code" with scenarios {
  with_tool(() => {
    expect_refused(header + "Tea,lots,Ann,Bob", "line 2: 'lots' isn't an amount such as 12.50")
    scenarios.write_file("latin.csv", concat([header, "Tea,", [0xa3], "1,Ann,Bob\n"]))
    expect run_command("latin.csv")
      == CommandResult { exit_code: 1, stderr: "underground: line 2: the file isn't UTF-8 text\n" }
    expect run_command("x")
      == CommandResult { exit_code: 2, stderr: "underground: \"x\": no such file or folder\n" }
  })
}

test "with no file it invents a party, which its seed brings back" with scenarios {
  with_tool(() => {
    first = run_command("")
    expect first.exit_code == 0 and first.stderr.contains(" pays ")
    seed = first.stderr.lines()[0].cut_last(' ').1 else panic("the first line ends with the seed")
    expect run_command("--seed {seed}") == first
  })
}

test "the picture is printed or saved, and is the same each time" with scenarios {
  with_tool(() => {
    printed = run_command("picnic.csv --title Picnic").stdout
    expect printed.starts_with("<svg ") and printed.ends_with("</svg>\n")
    expect printed.contains("aria-label='Picnic 3 friends, 2 bills, £35.00 in all'")
    expect run_command("picnic.csv --title Picnic -o picnic.svg")
      == CommandResult { stderr: picnic_repayments }
    expect scenarios.read_file("picnic.svg") == printed
  })
}

test "the picture is that of the file's party and its repayments, or of the invented one"
    with scenarios {
  with_tool(() => {
    party = expenses.read(picnic)
    expect run_command("picnic.csv --title Picnic --seed 7").stdout
      == picture.draw(party, settle.repayments(party), "Picnic", 7)
    invented = invent.party(7)
    expect run_command("--title Picnic --seed 7").stdout
      == picture.draw(invented, settle.repayments(invented), "Picnic", 7)
  })
}

const currency_header = "what,amount,currency,paid by,shared by\n"

test "a currency column may have blanks, and doesn't change the sign" with scenarios {
  rows = "Taxi,30,GBP,Ann,everyone\nTea,4,,Bob,everyone\nCake,6, gbp ,Bob,everyone\n"
  with_tool(() => {
    expect run_command("- -o trip.svg", input: currency_header + rows)
      == CommandResult { stderr: "Bob pays Ann 10.00\n" }
  })
}

test "a second currency leaves no picture" with scenarios {
  with_tool(() => {
    expect_refused(
      currency_header + "Taxi,30,GBP,Ann,everyone\nRamen,3000,JPY,Bob,everyone\n",
      "line 3: this bill is in 'JPY', but an earlier one is in 'GBP'",
    )
  })
}

test "uneven bills are repaid" with scenarios {
  (options, sheet, repayments) = each(
    (
      "",
      header + "Villa,£1700,Ann,Ann x7; Bob ×7; Cy X 3\n",
      "Bob pays Ann £700.00\nCy pays Ann £300.00\n",
    ),
    (
      "",
      header + "Dinner,£100,Ann,everyone; Bob = £40; Cy x0; Dev x0.5\n",
      "Bob pays Ann £40.00\nDev pays Ann £20.00\n",
    ),
    (
      "",
      header + "Cake,£1.00,Dev,Cy x4; Bob x2; Ann\nSweet,£0.01,Dev,Bob; Ann\n",
      "Cy pays Dev £0.57\nBob pays Dev £0.29\nAnn pays Dev £0.15\n",
    ),
    (
      "--guests 'Ann; The Smiths x2; Kit x0.5'",
      header
        + "Villa,£700,Ann,everyone\nTaxi,£30,Ann,Ann; The Smiths\nWine,£20,Ann,Ann; the smiths x1\n",
      "The Smiths pays Ann £430.00\nKit pays Ann £100.00\n",
    ),
    (
      "",
      "what;amount;paid by;shared by\nDinner;50,00 €;Ann;Bob = 18,50 €, Ann, Cy*0,5\n",
      "Bob pays Ann €18.50\nCy pays Ann €10.50\n",
    ),
  )
  with_tool(() => {
    expect run_command("- -o trip.svg {options}", input: sheet)
      == CommandResult { stderr: repayments }
  })
}

test "a bill that can't be split leaves no picture" with scenarios {
  (rows, message) = each(
    (
      "Dinner,£50,Ann,Ann = £20; Bob = £26.25\n",
      "line 2: the exact amounts are £3.75 less than the bill, and nobody takes the rest",
    ),
    (
      "Tea,£4,Bob,everyone\nDinner,£50,Ann,Ann; Bob = €20\n",
      "line 3: this share is in €, but an earlier amount is in £",
    ),
    (
      "Taxi,£12,Max 2,Max 2; Malcolm X\nHotel,£90,Ann,Ann; Bob 60%\n",
      "line 3: 'Bob 60%' can't be a name; write portions as in 'Bob x2', or an exact amount as in 'Bob = £40'",
    ),
  )
  with_tool(() => expect_refused(header + rows, message))
}

pub const villa = header + "Villa,£1700,Ann,Ann x7; Bob x7; Cy x3\nTea,£3,Bob,Bob\n"
pub const villa_repayments = "Bob pays Ann £700.00\nCy pays Ann £300.00\n"

pub const villa_statement = """
  what,amount,paid by,Ann,Bob,Cy
  Villa,1700.00,Ann,700.00,700.00,300.00
  Tea,3.00,Bob,,3.00,
  Had,1703.00,,700.00,703.00,300.00
  Paid,1703.00,,1700.00,3.00,0.00
  Balance,0.00,,1000.00,-700.00,-300.00

  """

test "a statement is printed in place of the picture" with scenarios {
  (options, sheet, stdout, stderr) = each(
    ("", villa, villa_statement, villa_repayments),
    (
      "--guests 'Kit x0.5; The Smiths x2; Ann; Bob'",
      header + "Dinner,£100,ann,everyone; Bob = £40; Kit x0\nCake,£9,Bob,Bob = 0; Ann; Kit\n",
      """
        what,amount,paid by,Kit,The Smiths,Ann,Bob
        Dinner,100.00,Ann,,40.00,20.00,40.00
        Cake,9.00,Bob,3.00,,6.00,0.00
        Had,109.00,,3.00,40.00,26.00,40.00
        Paid,109.00,,0.00,0.00,100.00,9.00
        Balance,0.00,,-3.00,-40.00,74.00,-31.00

        """,
      "The Smiths pays Ann £40.00\nBob pays Ann £31.00\nKit pays Ann £3.00\n",
    ),
    (
      "",
      "shared by,paid by,what,amount\nBob; Ann; Cy,Cy,Gum,1.00\neveryone,Ann,Mints,1.00\n",
      """
        what,amount,paid by,Cy,Bob,Ann
        Gum,1.00,Cy,0.33,0.34,0.33
        Mints,1.00,Ann,0.34,0.33,0.33
        Had,2.00,,0.67,0.67,0.66
        Paid,2.00,,1.00,0.00,1.00
        Balance,0.00,,0.33,-0.67,0.34

        """,
      "Bob pays Ann 0.34\nBob pays Cy 0.33\n",
    ),
    (
      "--title Lyon",
      "what;amount;paid by;shared by\nCheese,  blue;€1250,50;Chloé;Chloé, Tom\n"
        + "\"A 12\"\" pizza\";€1251,00;Tom;\n",
      """
        what,amount,paid by,Chloé,Tom
        "Cheese, blue",1250.50,Chloé,625.25,625.25
        "A 12"" pizza",1251.00,Tom,625.50,625.50
        Had,2501.50,,1250.75,1250.75
        Paid,2501.50,,1250.50,1251.00
        Balance,0.00,,-0.25,0.25

        """,
      "Chloé pays Tom €0.25\n",
    ),
    (
      "--guests 'Ann; Dev'",
      header + "Bus,$2,Ann,Ann\n",
      """
        what,amount,paid by,Ann,Dev
        Bus,2.00,Ann,2.00,
        Had,2.00,,2.00,0.00
        Paid,2.00,,2.00,0.00
        Balance,0.00,,0.00,0.00

        """,
      "Everyone is square already.\n",
    ),
  )
  with_tool(() => {
    scenarios.write_file("trip.csv", sheet)
    expect run_command("trip.csv --statement {options}") == CommandResult { stdout, stderr }
    expect run_command("- --statement -o owed.csv {options}", input: sheet)
      == CommandResult { stderr }
    expect scenarios.read_file("owed.csv") == stdout
  })
}

test "an invented party has a statement, and the same repayments as its picture" with scenarios {
  with_tool(() => {
    expect run_command("--statement --seed 7") == CommandResult {
      stdout: statement.write(invent.party(7)),
      stderr: run_command("--seed 7").stderr,
    }
  })
}

test "a mistake leaves no statement" with scenarios {
  sheet = header + "Tea,£3,Bob,Bob\nCake,lots,Ann,everyone\n"
  with_tool(() => expect_refused(sheet, "line 3: 'lots' isn't an amount such as 12.50"))
}

test "sharers who are typed one to a cell aren't dropped" with scenarios {
  with_tool(
    () => expect_refused(
      "what,amount,paid by,shared by,,\nTea,3,Bob,Ann, ,\nDinner,90,Ann,Ann,Bob,Cy\n",
      "line 3: there's no heading over 'Bob', 'Cy'; put sharers in one cell, or give the column a heading",
    )
  )
}

test "row numbers, notes and cells of several lines are read" with scenarios {
  sheet = """
    ,what,amount,paid by,shared by,note,
    1,Dinner,£90,Ann,"Ann
    Mary-Jo
    Bob (Jr)","cash,
    with a tip",
    2,Tea,£3,Mary-Jo,Ann,", she says",\u{20}

    """
  with_tool(() => {
    expect run_command("- --statement", input: sheet) == CommandResult {
      stdout: """
        what,amount,paid by,Ann,Mary-Jo,Bob (Jr)
        Dinner,90.00,Ann,30.00,30.00,30.00
        Tea,3.00,Mary-Jo,3.00,,
        Had,93.00,,33.00,30.00,30.00
        Paid,93.00,,90.00,3.00,0.00
        Balance,0.00,,57.00,-27.00,-30.00

        """,
      stderr: "Bob (Jr) pays Ann £30.00\nMary-Jo pays Ann £27.00\n",
    }
  })
}

test "ditto marks don't hide a bill" with scenarios {
  (line, sheet) = each(
    (
      2,
      "what,amount,paid by,shared by,note\nLunch,£20,Ann,Ann; Bob,\"\nDinner,£50,Bob,Ann; Bob,\"\n",
    ),
    (3, header + "Taxi,£10,Ann,Ann; Bob\n\",£20,Ann,Ann; Bob\n\",£50,Bob,Ann; Bob\n"),
  )
  with_tool(() => {
    expect_refused(sheet, "line {line}: a \" looks like a ditto mark; write out what it stands for")
  })
}

test "an invisible character doesn't hide the currency column" with scenarios {
  heading = "{each("\u{feff}", "\u{200b}", "\u{200e}")}currency"
  with_tool(() => {
    expect_refused(
      "what,amount,paid by,shared by,{heading}\nTaxi,30,Ann,everyone,GBP\nRamen,3000,Bob,everyone,JPY\n",
      "line 3: this bill is in 'JPY', but an earlier one is in 'GBP'",
    )
  })
}

test "headings with invisible characters are read, and the statement keeps =1+1 and @Ann"
    with scenarios {
  sheet = "what,amo\u{200b}unt,\u{200e}paid by,shared by,\u{feff}currency\n"
    + "=1+1,30,@Ann,@Ann; Bob,GBP\nTea,4,Bob,everyone,gbp\n"
  with_tool(() => {
    expect run_command("- --statement", input: sheet) == CommandResult {
      stdout: """
        what,amount,paid by,@Ann,Bob
        =1+1,30.00,@Ann,15.00,15.00
        Tea,4.00,Bob,2.00,2.00
        Had,34.00,,17.00,17.00
        Paid,34.00,,30.00,4.00
        Balance,0.00,,13.00,-13.00

        """,
      stderr: "Bob pays @Ann 13.00\n",
    }
  })
}

test "a seed's invented party has this statement" with scenarios {
  with_tool(() => {
    outcome = run_command("--seed 7 --statement")
    expect outcome.exit_code == 0 and outcome.stderr.contains("Wren pays Gus £49.30\n")
    expect outcome.stdout == """
      what,amount,paid by,Gus,Teo,Zoë,Clem,Wren,Ada
      A wheel of cheese,115.35,Gus,19.23,19.23,19.23,19.22,19.22,19.22
      Lanterns,25.05,Wren,5.01,5.01,5.01,5.01,5.01,
      Plum cake,25.70,Clem,,,,,12.85,12.85
      Rowing boat,55.45,Teo,13.86,,13.87,,13.86,13.86
      Oysters,44.25,Gus,,14.75,,14.75,14.75,
      Crêpes,18.15,Ada,3.63,3.63,3.63,,3.63,3.63
      Taxi home,30.20,Gus,5.03,5.03,5.03,5.04,5.03,5.04
      Had,314.15,,46.76,47.65,46.77,44.02,74.35,54.60
      Paid,314.15,,189.80,55.45,0.00,25.70,25.05,18.15
      Balance,0.00,,143.04,7.80,-46.77,-18.32,-49.30,-36.45

      """
  })
}

test "a ditto mark is reported after a mistake above it, and before bad quotes below it"
    with scenarios {
  start = "what,amount,paid by,shared by,note\n"
  dittos = "Lunch,£20,Ann,Bob,\"\nDinner,£50,Bob,Ann,\"\n"
  with_tool(() => {
    expect_refused(
      start + "Tea,lots,Ann,Bob,\n" + dittos,
      "line 2: 'lots' isn't an amount such as 12.50",
    )
    expect_refused(
      start + dittos + "Tea,£3,Bob,Ann,\"\n",
      "line 2: a \" looks like a ditto mark; write out what it stands for",
    )
  })
}
