// What -o replaces, and what it never does.
import server/scenarios { CommandResult, run_command, start_command }
import ../main { picnic, picnic_repayments, villa, villa_statement, with_tool }
import ../sheets { header }

// The option that asks for each, and what it says of a file that it won't replace.
table Product | option: Str   | refusal: Str {
  picture     | ""            | "the picture would overwrite a file that isn't an SVG"
  statement   | "--statement" | "the statement would overwrite a file that isn't a statement or an SVG"
}

// --- A file that would be lost ---

test "the picture never replaces the expenses, and a failed save is reported" with scenarios {
  with_tool(() => {
    expect run_command("picnic.csv -o ./picnic.csv").exit_code == 2
    expect scenarios.read_file("picnic.csv") == picnic
    expect run_command("picnic.csv -o nowhere/picnic.svg").exit_code == 3
  })
}

test "a file that would be lost is reported ahead of a mistake in the expenses" with scenarios {
  with_tool(() => {
    scenarios.write_file("trip.csv", header + "Tea,lots,Ann,Bob\n")
    expect run_command("trip.csv -o trip.csv") == CommandResult {
      exit_code: 2,
      stderr: "underground: the picture would overwrite a file that isn't an SVG\n",
    }
  })
}

// The sheet is kept wherever the party comes from.
fn expect_kept(sheet: [u8], product: Product) {
  source = each("trip.csv", "-", "picnic.csv", "--seed 7")
  with_tool(() => {
    scenarios.write_file("trip.csv", sheet)
    expect run_command("{source} {product.option} -o trip.csv", input: sheet)
      == CommandResult { exit_code: 2, stderr: "underground: {product.refusal}\n" }
    expect scenarios.read_file_bytes("trip.csv") == sheet
  })
}

test "no sheet is lost to a picture, whatever is in it" (rest: List<u8>) with scenarios {
  expect_kept(concat([each(picnic, "\u{feff}{header}", "Our holiday\n"), rest]), :picture)
}

test "no sheet is lost to a statement, whatever is in it" (rest: List<u8>) with scenarios {
  start = each(picnic, "\u{feff}{header}", "what,amount,paid by,Ann,Bob\n")
  expect_kept(concat([start, rest]), :statement)
}

test "an earlier statement isn't lost to a picture, or to a mistake" with scenarios {
  (arguments, exit_code, message) = each(
    ("picnic.csv", u8(2), "the picture would overwrite a file that isn't an SVG"),
    ("- --statement", 1, "line 2: 'lots' isn't an amount such as 12.50"),
    ("owed.csv --statement", 1, "line 1: the header needs exactly one 'shared by' column"),
  )
  with_tool(() => {
    scenarios.write_file("owed.csv", villa_statement)
    expect run_command("{arguments} -o owed.csv", input: header + "Tea,lots,Ann,Bob")
      == CommandResult { exit_code, stderr: "underground: {message}\n" }
    expect scenarios.read_file("owed.csv") == villa_statement
  })
}

// --- A sheet that arrives while the program is reading ---

test "expenses that are pasted through tee aren't replaced" with scenarios {
  product = each(Product.all)
  with_tool(() => {
    tool = start_command("- {product.option} -o new.csv")
    expect tool.wait_for_exit(1s) is none
    tool.type_text(picnic)
    scenarios.write_file("new.csv", picnic)
    tool.close_input()
    expect tool.wait_for_exit(1m) == 2 and tool.stderr() == "underground: {product.refusal}\n"
    expect scenarios.read_file("new.csv") == picnic
  })
}

// How much of the input the program has been sent when the sheet reaches the file.
type Sent = Int where 0 <= it <= picnic.size

test "no sheet is lost, whenever it reaches the file and whatever was there before" (
  sent: Sent,
  rest: List<u8>,
) with scenarios {
  set_time_limit(120s)
  sheet = concat([picnic, rest])
  (option, earlier) = each(
    ("", none),
    ("", some("")),
    ("", some("<svg/>")),
    ("--statement", none),
    ("--statement", some(villa_statement)),
  )
  with_tool(() => {
    if earlier is some(text) { scenarios.write_file("out", text) }
    tool = start_command("- {option} -o out")
    tool.type_bytes(picnic.bytes[..sent])
    expect tool.wait_for_exit(1s) is none
    scenarios.write_file("out", sheet)
    tool.type_bytes(picnic.bytes[sent..])
    tool.close_input()
    expect tool.wait_for_exit(1m) == 2
    expect scenarios.read_file_bytes("out") == sheet
  })
}

// --- A file that may be replaced ---

test "an earlier picture, or an empty file, is replaced" with scenarios {
  with_tool(() => {
    earlier = run_command("--seed 7").stdout
    scenarios.write_file("out", each("", earlier, "<?xml version='1.0'?>\n{earlier}"))
    expect run_command("picnic.csv -o out") == CommandResult { stderr: picnic_repayments }
    expect scenarios.read_file("out") == run_command("picnic.csv").stdout
  })
}

test "a late receipt's statement replaces the earlier one, though it has other people"
    with scenarios {
  late = villa + "Taxi,£20,Cy,Cy; Dev\n"
  with_tool(() => {
    scenarios.write_file(
      "owed.csv",
      each(
        villa_statement,
        run_command("--statement --seed 7").stdout,
        run_command("- --statement", input: header + "Tea,3,Ann,Bob\n".repeat(400)).stdout,
        run_command("picnic.csv").stdout,
        "",
      ),
    )
    expect run_command("- --statement -o owed.csv", input: late) == CommandResult {
      stderr: "Bob pays Ann £700.00\nCy pays Ann £290.00\nDev pays Ann £10.00\n",
    }

    expect scenarios.read_file("owed.csv") == run_command("- --statement", input: late).stdout
  })
}

// --- A save that fails ---

test "a statement that can't be saved is reported" with scenarios {
  with_tool(() => {
    unsaved = run_command("picnic.csv --statement -o nowhere/owed.csv")
    expect unsaved.exit_code == 3
    expect unsaved.stderr.starts_with("underground: the statement wasn't written: ")
  })
}
