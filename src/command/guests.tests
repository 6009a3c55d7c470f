// The option --guests.
import unicode
import server/scenarios { CommandResult, run_command }
import ../main { expect_refused, picnic, with_tool }
import ../money
import ../sheets { header }

test "with a guest list, neither a stranger nor a typo becomes a guest" with scenarios {
  (list, sheet, name) = each(
    ("Ann; Bob", picnic, "Cy"),
    ("Ann; Bob; Chloé", header + "Villa,£900,Ann,everyone\nTea,£12,Chloé,Chloe; Bob\n", "Chloe"),
  )
  with_tool(() => {
    expect_refused(sheet, "line 3: '{name}' isn't on the guest list", "--guests '{list}'")
  })
}

test "a guest list is tidied like a cell, and gives the spelling and the order" with scenarios {
  list = each("Dev; Bob; Ann", " Dev ,Bob|\nAnn\u{202e};")
  with_tool(() => {
    expect run_command("- --guests '{list}' -o trip.svg", input: header + "Villa,£100,ann,everyone")
      == CommandResult { stderr: "Dev pays Ann £33.34\nBob pays Ann £33.33\n" }
  })
}

test "a bad guest list, or one with no file, is a wrong option" with scenarios {
  (arguments, message) = each(
    ("picnic.csv --guests ''", ": the list has no names"),
    ("picnic.csv --guests ' ; '", ": the list has no names"),
    ("picnic.csv --guests 'Ann; Bob; ann'", ": 'ann' is on the list twice"),
    ("picnic.csv --guests 'Ann; Everyone'", ": 'Everyone' isn't plainly one person"),
    ("picnic.csv --guests 'all'", ": 'all' isn't plainly one person"),
    ("picnic.csv --guests 'Ann; Bob & Cy'", ": 'Bob & Cy' isn't plainly one person"),
    ("picnic.csv --guests 'Ann; Bob; not Cy: £4'", ": 'not Cy: £4' isn't plainly one person"),
    ("picnic.csv --guests 'Ann; 7'", ": '7' is an amount, and can't be a name"),
    (
      "picnic.csv --guests 'Ann; Bob = 4'",
      ": 'Bob' can only have portions above 0 here, as in 'Kit x0.5'",
    ),
    (
      "picnic.csv --guests 'Ann; Bob x0.00'",
      ": 'Bob' can only have portions above 0 here, as in 'Kit x0.5'",
    ),
    (
      "picnic.csv --guests 'Ann; Bob x.5'",
      ": 'Bob' can't have '.5' portions; write 0 to 10000, with up to two decimals",
    ),
    ("picnic.csv --guests 'Ann; Bob x2 x2'", ": 'Bob' has two marks"),
    ("picnic.csv --guests 'Ann; x2'", ": a mark needs a name before it, as in 'Bob x2'"),
    ("picnic.csv --guests 'Ann; all x2'", ": 'all' isn't plainly one person"),
    ("picnic.csv --guests 'Ann x2; ann x3'", ": 'ann' is on the list twice"),
    ("--guests 'Ann; Bob'", " needs a file of expenses"),
  )
  with_tool(() => {
    expect run_command(arguments)
      == CommandResult { exit_code: 2, stderr: "underground: --guests{message}\n" }
  })
}

const friends: List<Text> = ["Ann", "Mary Jo", "Chloé", "Chloe", "MaryJo"]

type Friend = Int where 0 <= it <= 4
type Friends = List<Friend> where it.size <= 6
data Treat { pence: u16, payer: Friend, sharers: Friends, is_for_everyone: Bool }
type Treats = List<Treat> where 1 <= it.size <= 3

fn names_of(people: [Friend]) -> Text { people.map(each => friends[each]).join("; ") }

test "the guests are billed for their shares, and the first stranger is refused" (
  host: Friend,
  others: Friends,
  treats: Treats,
) with scenarios {
  set_time_limit(120s)
  named = treats.flat_map(treat => [treat.payer] + treat.sharers)
  guests = Set.of([host] + others + named[..each(0, named.size - 1, named.size)]).keys()
  var sheet: Text = header, refusal: Text? = none, owed = [0; 5], odd_pennies = [0; 5]
  for at, treat in treats {
    (pence, listed) = (Int(treat.pence), Set.of(treat.sharers).keys())
    cells = unicode.upper("{friends[treat.payer]},{names_of(listed)}")
    everyone = if treat.is_for_everyone { "; everyone" } else { "" }
    sheet.add("Tea,{pence / 100}.{(pence % 100).zero_pad(2)},{cells}{everyone}\n")
    for each in [treat.payer] + listed {
      if refusal is none and not guests.has(each) {
        refusal = "line {at + 2}: '{unicode.upper(friends[each])}' isn't on the guest list"
      }
    }

    sharers = if treat.is_for_everyone or listed.is_empty() { guests } else { listed }
    owed[treat.payer] += pence
    for turn, each in sharers.sorted_by(each => odd_pennies[each]) {
      odd_penny = if turn < pence % sharers.size { 1 } else { 0 }
      owed[each] -= pence / sharers.size + odd_penny
      odd_pennies[each] += odd_penny
    }
  }

  with_tool(() => {
    list = "--guests '{names_of(guests)}'"
    if refusal is some(message) {
      expect_refused(sheet, message, list)
      return
    }

    outcome = run_command("- {list}", input: sheet)
    expect outcome.exit_code == 0
    for each, name in friends {
      expect pence_repaid_to(name, outcome.stderr) == owed[each]
      expect outcome.stdout.contains("aria-label='{name} paid ") == guests.has(each)
    }
  })
}

// What the listed repayments give to someone, less what they take.
fn pence_repaid_to(name: Str, repayments: Str) -> Int {
  repayments.lines().sum(line => {
    (who, some(amount)) = line.cut_last(' ') else panic("a line has several words")
    sign = if who.ends_with(" pays {name}") {
      1
    } else if who.starts_with("{name} pays ") {
      -1
    } else {
      return 0
    }

    sign * (money.parse(amount) else panic("a repayment ends with its amount")).0
  })
}
