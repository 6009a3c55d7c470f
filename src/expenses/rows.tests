// Headings, and the cells under them.
import ../sheets { header }

// --- Finding the columns ---

// The proof takes this from the code, so it's pinned down here.
test "every heading that the notes list finds its own column" {
  what = each("what", "Item", "DESCRIPTION", "bill")
  amount = each("amount", "Cost", "price")
  payer = each("paid by", "Paid_By", "payer", "who  paid")
  sharers = each("shared by", "sharers", "Who shared", "split_between")
  expect Columns.find([sharers, "paid", payer, what, "shared", amount])
    == Columns { what: 3, amount: 5, payer: 2, sharers: 0 }
}

expect problem("") == "1: the header needs exactly one 'what' column"
expect problem("what,cost,price,payer,sharers") == "1: the header needs exactly one 'amount' column"
expect problem(header) == "1: no bills follow the header"

expect problem("\n\nwhat,amount,paid by\n") == "3: the header needs exactly one 'shared by' column"

expect problem("what,amount,paid by,shared by,note,note\nTea,3,Ann,Bob,a,b") == "accepted"

// --- Blank headings ---

// A column that's put among the usual four, with something or nothing in each of two rows.
data Spare { before: u8, has_heading: Bool, spaces: Choice, is_filled: [Bool; 2] }
type Spares = List<Spare> where it.size <= 4

test "text with no heading is refused and shown, unless it's before the first heading" (
  spares: Spares,
) {
  separator = each(",", ";", "\t", "|")
  plain: List<Text> = ["what,amount,paid by,shared by", "Tea,3,Ann,Bob", "Wine,9,Bob,"]
  var table = plain.map(row => row.split(',').map(cell => "{cell}"))
  for number, spare in spares {
    (at, blank) = (Int(spare.before) % (table[0].size + 1), ["", " ", "\u{a0} "][spare.spaces])
    table[0].insert(at, if spare.has_heading { "note" } else { blank })
    for row, is_filled in spare.is_filled {
      table[row + 1].insert(at, if is_filled { "{blank}Cy {number}" } else { blank })
    }
  }

  text = table.map(cells => cells.join(separator)).join("\n")
  for row in 1..3 {
    var strays = List<Text>(), has_begun = false
    for at, heading in table[0] {
      cell = unicode.trim(table[row][at])
      if unicode.trim(heading) != "" {
        has_begun = true
      } else if has_begun and cell != "" {
        strays.push("'{cell}'")
      }
    }

    if not strays.is_empty() {
      expect problem(text).starts_with("{row + 1}: there's no heading over {strays.join(", ")};")
      return
    }
  }

  expect read(text) == read(plain.join("\n"))
}

// --- Invisible characters ---

// What Unicode says to ignore, its control and format characters, and three symbols drawn as
// nothing.
fn unseen_chars() -> List<Char> {
  chars = ["Default_Ignorable_Code_Point", "Cc", "Cf"].flat_map(property => chars_with(property))
  Set.of(chars.filter(char => not char.is_space()) + ['\u{2800}', '\u{fffc}', '\u{1d159}']).keys()
}

// Only the header can show what separates these cells. The first and last columns have no heading.
fn expect_unseen_in_header(unseen: Str, at: Size) {
  plain = ";what;amount;paid by;shared by;currency;"
  start = "{plain[..at]}{unseen}{plain[at..]}\n1;Taxi;30;Ann;all;GBP;\n2;Ramen;3000;Bob;all;"
  expect read(start + "gbp;") == read(header + "Taxi,30,Ann,all\nRamen,3000,Bob,all")
  expect problem(start + "JPY;") == "3: this bill is in 'JPY', but an earlier one is in 'GBP'"
  expect problem(start + "GBP;Cy").starts_with("3: there's no heading over 'Cy';")
}

test "no invisible character makes a difference to a heading" {
  set_time_limit(120s)
  for char in unseen_chars() {
    for at in [0, 12, 35, 40] { expect_unseen_in_header("{char}", at) }
  }
}

test "invisible characters make no difference anywhere in the header" {
  expect_unseen_in_header(each(invisible, "\u{feff}\u{feff}", "\u{0}\u{200b}"), each(0..=40))
}

expect problem("\u{200b},,{header}1,2,Tea,3,Ann,Bob") == "accepted"

expect problem("what,amount,\u{200b}amount,paid by,shared by")
  == "1: the header needs exactly one 'amount' column"
