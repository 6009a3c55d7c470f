// These tests run the real main on a simulated machine.
import server/scenarios { CommandResult, run_command }

const header = "what,amount,paid by,shared by\n"
const picnic = header + "Cheese,£30,Ann,everyone\nCider,£5,Bob,Cy\n"
const picnic_repayments = "Cy pays Ann £15.00\nBob pays Ann £5.00\n"

fn with_tool(scene: fn()) {
  scenarios.run(main, autostart: false, files: [("picnic.csv", picnic)], scene)
}

test "the repayments are listed" with scenarios {
  with_tool(() => {
    expect run_command("picnic.csv").stderr == picnic_repayments
    expect run_command("-", input: picnic).stderr == picnic_repayments
    expect run_command("-", input: header + "Tea,2,Ann,Ann").stderr
      == "Everyone is square already.\n"
  })
}

test "a mistake is reported, with an exit code" with scenarios {
  with_tool(() => {
    expect run_command("-", input: header + "Tea,lots,Ann,Bob") == CommandResult {
      exit_code: 1,
      stderr: "underground: line 2: 'lots' isn't an amount such as 12.50\n",
    }

    scenarios.write_file("latin.csv", concat([header, "Tea,", [0xa3], "1,Ann,Bob\n"]))
    expect run_command("latin.csv")
      == CommandResult { exit_code: 1, stderr: "underground: line 2: the file isn't UTF-8 text\n" }
    expect run_command("x")
      == CommandResult { exit_code: 2, stderr: "underground: \"x\": no such file or folder\n" }
  })
}

test "with no file it invents a party, which its seed brings back" with scenarios {
  with_tool(() => {
    first = run_command("")
    expect first.exit_code == 0 and first.stderr.contains(" pays ")
    seed = first.stderr.lines()[0].cut_last(' ').1 else panic("the first line ends with the seed")
    expect run_command("--seed {seed}") == first
  })
}

test "the picture is printed or saved, and is the same each time" with scenarios {
  with_tool(() => {
    printed = run_command("picnic.csv --title Picnic").stdout
    expect printed.starts_with("<svg ") and printed.ends_with("</svg>\n")
    expect printed.contains("aria-label='Picnic 3 friends, 2 bills, £35.00 in all'")
    expect run_command("picnic.csv --title Picnic -o picnic.svg")
      == CommandResult { stderr: picnic_repayments }
    expect scenarios.read_file("picnic.svg") == printed
  })
}

test "the picture is that of the file's party and its repayments, or of the invented one"
    with scenarios {
  with_tool(() => {
    party = expenses.read(picnic)
    expect run_command("picnic.csv --title Picnic --seed 7").stdout
      == picture.draw(party, settle.repayments(party), "Picnic", 7)
    invented = invent.party(7)
    expect run_command("--title Picnic --seed 7").stdout
      == picture.draw(invented, settle.repayments(invented), "Picnic", 7)
  })
}

test "the picture never replaces the expenses, and a failed save is reported" with scenarios {
  with_tool(() => {
    expect run_command("picnic.csv -o ./picnic.csv").exit_code == 2
    expect scenarios.read_file("picnic.csv") == picnic
    expect run_command("picnic.csv -o nowhere/picnic.svg").exit_code == 3
  })
}

test "no sheet is lost to a picture, whatever is in it and wherever the party comes from" (
  rest: List<u8>,
) with scenarios {
  sheet = concat([each(picnic, "\u{feff}{header}", "Our holiday\n"), rest])
  source = each("trip.csv", "-", "picnic.csv", "--seed 7")
  with_tool(() => {
    scenarios.write_file("trip.csv", sheet)
    outcome = run_command("{source} -o trip.csv", input: sheet)
    expect outcome.exit_code == 2
    expect scenarios.read_file_bytes("trip.csv") == sheet
  })
}

test "an earlier picture, or an empty file, is replaced" with scenarios {
  with_tool(() => {
    earlier = run_command("--seed 7").stdout
    scenarios.write_file("out", each("", earlier, "<?xml version='1.0'?>\n{earlier}"))
    expect run_command("picnic.csv -o out") == CommandResult { stderr: picnic_repayments }
    expect scenarios.read_file("out") == run_command("picnic.csv").stdout
  })
}

test "a name can't hide the repayments in a terminal" with scenarios {
  with_tool(() => {
    expect run_command("-", input: header + "Tea,3,Ann\u{1b}[8m,Bob").stderr
      == "Bob pays Ann[8m 3.00\n"
  })
}

test "with a guest list, a typo doesn't become a guest" with scenarios {
  with_tool(() => {
    sheet = header + "Villa,£900,Ann,everyone\nTea,£12,Chloé,Chloe; Bob\n"
    expect run_command("- --guests 'Ann; Bob; Chloé'", input: sheet) == CommandResult {
      exit_code: 1,
      stderr: "underground: line 3: 'Chloe' isn't on the guest list\n",
    }
  })
}
