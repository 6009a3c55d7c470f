// These tests run the real main on a simulated machine. So do those in command/, by subject.
import server/scenarios { CommandResult, run_command }
import ./sheets { header }

// --- Helpers, which the tests in command/ share ---

pub const picnic = header + "Cheese,£30,Ann,everyone\nCider,£5,Bob,Cy\n"
pub const picnic_repayments = "Cy pays Ann £15.00\nBob pays Ann £5.00\n"

pub const villa = header + "Villa,£1700,Ann,Ann x7; Bob x7; Cy x3\nTea,£3,Bob,Bob\n"
pub const villa_repayments = "Bob pays Ann £700.00\nCy pays Ann £300.00\n"

pub const villa_statement = """
  what,amount,paid by,Ann,Bob,Cy
  Villa,1700.00,Ann,700.00,700.00,300.00
  Tea,3.00,Bob,,3.00,
  Had,1703.00,,700.00,703.00,300.00
  Paid,1703.00,,1700.00,3.00,0.00
  Balance,0.00,,1000.00,-700.00,-300.00

  """

pub fn with_tool(scene: fn()) {
  scenarios.run(main, autostart: false, files: [("picnic.csv", picnic)], scene)
}

// The sheet is refused with this message, and no picture or statement is printed or saved.
pub fn expect_refused(sheet: Str, message: Str, options: Str = "") {
  for output in ["", "-o out", "--statement", "--statement -o out"] {
    expect run_command("- {options} {output}", input: sheet)
      == CommandResult { exit_code: 1, stderr: "underground: {message}\n" }
    expect scenarios.read_file("out") is none
  }
}

// --- The repayments ---

test "the repayments are listed" with scenarios {
  with_tool(() => {
    expect run_command("picnic.csv").stderr == picnic_repayments
    expect run_command("-", input: picnic).stderr == picnic_repayments
    expect run_command("-", input: header + "Tea,2,Ann,Ann").stderr
      == "Everyone is square already.\n"
  })
}

test "uneven bills are repaid" with scenarios {
  (options, sheet, repayments) = each(
    (
      "",
      header + "Villa,£1700,Ann,Ann x7; Bob ×7; Cy X 3\n",
      "Bob pays Ann £700.00\nCy pays Ann £300.00\n",
    ),
    (
      "",
      header + "Dinner,£100,Ann,everyone; Bob = £40; Cy x0; Dev x0.5\n",
      "Bob pays Ann £40.00\nDev pays Ann £20.00\n",
    ),
    (
      "",
      header + "Cake,£1.00,Dev,Cy x4; Bob x2; Ann\nSweet,£0.01,Dev,Bob; Ann\n",
      "Cy pays Dev £0.57\nBob pays Dev £0.29\nAnn pays Dev £0.15\n",
    ),
    (
      "--guests 'Ann; The Smiths x2; Kit x0.5'",
      header
        + "Villa,£700,Ann,everyone\nTaxi,£30,Ann,Ann; The Smiths\nWine,£20,Ann,Ann; the smiths x1\n",
      "The Smiths pays Ann £430.00\nKit pays Ann £100.00\n",
    ),
    (
      "",
      "what;amount;paid by;shared by\nDinner;50,00 €;Ann;Bob = 18,50 €, Ann, Cy*0,5\n",
      "Bob pays Ann €18.50\nCy pays Ann €10.50\n",
    ),
  )
  with_tool(() => {
    expect run_command("- -o trip.svg {options}", input: sheet)
      == CommandResult { stderr: repayments }
  })
}

// --- Mistakes ---

test "a mistake is reported, with an exit code" with scenarios {
  with_tool(() => {
    expect_refused(header + "Tea,lots,Ann,Bob", "line 2: 'lots' isn't an amount such as 12.50")
    scenarios.write_file("latin.csv", concat([header, "Tea,", [0xa3], "1,Ann,Bob\n"]))
    expect run_command("latin.csv")
      == CommandResult { exit_code: 1, stderr: "underground: line 2: the file isn't UTF-8 text\n" }
    expect run_command("x")
      == CommandResult { exit_code: 2, stderr: "underground: \"x\": no such file or folder\n" }
  })
}

test "a bill that can't be split leaves no picture" with scenarios {
  (rows, message) = each(
    (
      "Dinner,£50,Ann,Ann = £20; Bob = £26.25\n",
      "line 2: the exact amounts are £3.75 less than the bill, and nobody takes the rest",
    ),
    (
      "Tea,£4,Bob,everyone\nDinner,£50,Ann,Ann; Bob = €20\n",
      "line 3: this share is in €, but an earlier amount is in £",
    ),
    (
      "Taxi,£12,Max 2,Max 2; Malcolm X\nHotel,£90,Ann,Ann; Bob 60%\n",
      "line 3: 'Bob 60%' can't be a name; write portions as in 'Bob x2', or an exact amount as in 'Bob = £40'",
    ),
  )
  with_tool(() => expect_refused(header + rows, message))
}

// --- The picture ---

test "with no file it invents a party, which its seed brings back" with scenarios {
  with_tool(() => {
    first = run_command("")
    expect first.exit_code == 0 and first.stderr.contains(" pays ")
    seed = first.stderr.lines()[0].cut_last(' ').1 else panic("the first line ends with the seed")
    expect run_command("--seed {seed}") == first
  })
}

test "the picture is printed or saved, and is the same each time" with scenarios {
  with_tool(() => {
    printed = run_command("picnic.csv --title Picnic").stdout
    expect printed.starts_with("<svg ") and printed.ends_with("</svg>\n")
    expect printed.contains("aria-label='Picnic 3 friends, 2 bills, £35.00 in all'")
    expect run_command("picnic.csv --title Picnic -o picnic.svg")
      == CommandResult { stderr: picnic_repayments }
    expect scenarios.read_file("picnic.svg") == printed
  })
}

test "the picture is that of the file's party and its repayments, or of the invented one"
    with scenarios {
  with_tool(() => {
    party = expenses.read(picnic)
    expect run_command("picnic.csv --title Picnic --seed 7").stdout
      == picture.draw(party, settle.repayments(party), "Picnic", 7)
    invented = invent.party(7)
    expect run_command("--title Picnic --seed 7").stdout
      == picture.draw(invented, settle.repayments(invented), "Picnic", 7)
  })
}
