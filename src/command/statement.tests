// The option --statement.
import server/scenarios { CommandResult, run_command }
import ../invent
import ../main { expect_refused, villa, villa_repayments, villa_statement, with_tool }
import ../sheets { header }
import ../statement

test "a statement is printed in place of the picture" with scenarios {
  (options, sheet, stdout, stderr) = each(
    ("", villa, villa_statement, villa_repayments),
    (
      "--guests 'Kit x0.5; The Smiths x2; Ann; Bob'",
      header + "Dinner,£100,ann,everyone; Bob = £40; Kit x0\nCake,£9,Bob,Bob = 0; Ann; Kit\n",
      """
        what,amount,paid by,Kit,The Smiths,Ann,Bob
        Dinner,100.00,Ann,,40.00,20.00,40.00
        Cake,9.00,Bob,3.00,,6.00,0.00
        Had,109.00,,3.00,40.00,26.00,40.00
        Paid,109.00,,0.00,0.00,100.00,9.00
        Balance,0.00,,-3.00,-40.00,74.00,-31.00

        """,
      "The Smiths pays Ann £40.00\nBob pays Ann £31.00\nKit pays Ann £3.00\n",
    ),
    (
      "",
      "shared by,paid by,what,amount\nBob; Ann; Cy,Cy,Gum,1.00\neveryone,Ann,Mints,1.00\n",
      """
        what,amount,paid by,Cy,Bob,Ann
        Gum,1.00,Cy,0.33,0.34,0.33
        Mints,1.00,Ann,0.34,0.33,0.33
        Had,2.00,,0.67,0.67,0.66
        Paid,2.00,,1.00,0.00,1.00
        Balance,0.00,,0.33,-0.67,0.34

        """,
      "Bob pays Ann 0.34\nBob pays Cy 0.33\n",
    ),
    (
      "--title Lyon",
      "what;amount;paid by;shared by\nCheese,  blue;€1250,50;Chloé;Chloé, Tom\n"
        + "\"A 12\"\" pizza\";€1251,00;Tom;\n",
      """
        what,amount,paid by,Chloé,Tom
        "Cheese, blue",1250.50,Chloé,625.25,625.25
        "A 12"" pizza",1251.00,Tom,625.50,625.50
        Had,2501.50,,1250.75,1250.75
        Paid,2501.50,,1250.50,1251.00
        Balance,0.00,,-0.25,0.25

        """,
      "Chloé pays Tom €0.25\n",
    ),
    (
      "--guests 'Ann; Dev'",
      header + "Bus,$2,Ann,Ann\n",
      """
        what,amount,paid by,Ann,Dev
        Bus,2.00,Ann,2.00,
        Had,2.00,,2.00,0.00
        Paid,2.00,,2.00,0.00
        Balance,0.00,,0.00,0.00

        """,
      "Everyone is square already.\n",
    ),
  )
  with_tool(() => {
    scenarios.write_file("trip.csv", sheet)
    expect run_command("trip.csv --statement {options}") == CommandResult { stdout, stderr }
    expect run_command("- --statement -o owed.csv {options}", input: sheet)
      == CommandResult { stderr }
    expect scenarios.read_file("owed.csv") == stdout
  })
}

test "an invented party has a statement, and the same repayments as its picture" with scenarios {
  with_tool(() => {
    expect run_command("--statement --seed 7") == CommandResult {
      stdout: statement.write(invent.party(7)),
      stderr: run_command("--seed 7").stderr,
    }
  })
}

test "a seed's invented party has this statement" with scenarios {
  with_tool(() => {
    outcome = run_command("--seed 7 --statement")
    expect outcome.exit_code == 0 and outcome.stderr.contains("Wren pays Gus £49.30\n")
    expect outcome.stdout == """
      what,amount,paid by,Gus,Teo,Zoë,Clem,Wren,Ada
      A wheel of cheese,115.35,Gus,19.23,19.23,19.23,19.22,19.22,19.22
      Lanterns,25.05,Wren,5.01,5.01,5.01,5.01,5.01,
      Plum cake,25.70,Clem,,,,,12.85,12.85
      Rowing boat,55.45,Teo,13.86,,13.87,,13.86,13.86
      Oysters,44.25,Gus,,14.75,,14.75,14.75,
      Crêpes,18.15,Ada,3.63,3.63,3.63,,3.63,3.63
      Taxi home,30.20,Gus,5.03,5.03,5.03,5.04,5.03,5.04
      Had,314.15,,46.76,47.65,46.77,44.02,74.35,54.60
      Paid,314.15,,189.80,55.45,0.00,25.70,25.05,18.15
      Balance,0.00,,143.04,7.80,-46.77,-18.32,-49.30,-36.45

      """
  })
}

test "a mistake leaves no statement" with scenarios {
  sheet = header + "Tea,£3,Bob,Bob\nCake,lots,Ann,everyone\n"
  with_tool(() => expect_refused(sheet, "line 3: 'lots' isn't an amount such as 12.50"))
}
