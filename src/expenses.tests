// Turning rows into bills. Each part in expenses/ has the tests of its own subject beside it.
import ./sheets { header, party_from }

// --- Helpers, which the tests in expenses/ share ---

fn problem(text: Str) -> Text {
  _ = read(text) catch e { return "{e.line}: {e.message}" }
  "accepted"
}

fn shares(party: Party, bill: Int) -> List<Text> {
  party.bills[bill].shares.map(share => "{party.names[share.person]} {share.amount}")
}

// What each sharer of the last bill is charged.
fn charges(rows: Str, guests: Guests = Guests.new()) -> List<Text> {
  party = party_from(rows, guests)
  shares(party, party.bills.size - 1).sorted()
}

fn names_read(payer: Str, sharers: Str) -> List<Text> {
  party_from("Wine,30,\"{payer}\",\"{sharers}\"").names
}

const invisible = "\u{ad}\u{61c}\u{200b}\u{200c}\u{200d}\u{200e}\u{200f}\u{202a}\u{202c}\u{2060}\u{2068}\u{fe0f}\u{feff}"

fn chars_with(property: Str) -> List<Char> {
  ranges = unicode.property_ranges(property) else panic("Unicode has that property")
  var chars = List<Char>()
  for range in ranges.chunks(2) {
    for code in range[0]..=range[1] {
      chars.push(Char.of(u32(code)) else panic("it's no surrogate"))
    }
  }

  chars
}

type Choice = Int where 0 <= it <= 2

// --- Rows and bills ---

test "a bill is split between those who are named" {
  party = read(header + "Cheese,£10,Ann,Bob; Cy\nCider,3,Cy,\"Ann, Mary Jo\"\n")
  expect party.names == ["Ann", "Bob", "Cy", "Mary Jo"] and party.currency == :pound
  expect party.bills.map(bill => (bill.what, bill.amount, bill.payer))
    == [("Cheese", 1000, 0), ("Cider", 300, 2)]
  expect shares(party, 0) == ["Bob 500", "Cy 500"]
  expect shares(party, 1) == ["Ann 150", "Mary Jo 150"]
}

test "everyone includes those who are only named later" {
  party =
    read(header + "Cheese,9,Ann,{each("", "Everyone", "all", "everybody; Bob")}\nTea,1,Bob,Cy")
  expect shares(party, 0) == ["Ann 300", "Bob 300", "Cy 300"]
}

test "odd pennies take turns" {
  party = read(header + "Tea,1,Ann,Ann;Bob;Cy\n".repeat(3))
  expect party.balances() == [200, -100, -100]
}

expect problem(header + ",1,Ann,") == "2: the bill doesn't say what it was"
expect problem(header + "Tea,1,Ann,\n\nRefund,-1,Ann,") == "4: '-1' isn't an amount such as 12.50"

expect problem(header + "Tea,1,Ann,Bob;bob") == "2: 'bob' shares this bill twice"

expect problem(header + "Moon,92233720368547758.07,Ann,Bob\nTea,0.01,Ann,Bob")
  == "3: the bills add up to more than can be counted"

test "a bill has one payer" {
  expect problem(header + "Tea,1,{each("", "Ann;Bob", "everyone")},Cy")
    == "2: a bill needs exactly one payer"
}

test "a row's mistakes are reported in order: its width, its headings, its currency, its bill" {
  (row, message) = each(
    ("Tea,lots,Ann,Bob,JPY,Cy,Dev", "a row has a different number of cells than the header"),
    ("Tea,lots,Ann,Bob,JPY,Cy", "there's no heading over 'Cy';"),
    ("Tea,lots,Ann,Bob,JPY,", "this bill is in 'JPY', but an earlier one is in 'GBP'"),
    ("Tea,lots,Ann,Bob,GBP,", "'lots' isn't an amount such as 12.50"),
  )
  expect problem("what,amount,paid by,shared by,currency,\nTea,3,Ann,Bob,GBP,\n{row}")
    .starts_with("3: {message}")
}

test "a damaged file is read or refused, and never crashes" (position: u16, new_byte: u8?) {
  var input = concat([header, "\"Cheese, blue\",£1.50,Ann,Bob;Cy\nTea,2,Bob,all\n"])
  index = Int(position) % input.size
  if new_byte is some(byte) { input[index] = byte } else { input.truncate(index) }
  party = read(input.utf8_lossy()) catch Problem(_) { return }
  expect party.balances().sum() == 0
}

// --- Uneven bills ---

expect charges("Villa,£1700,Ann,Ann x7; Bob ×7; Cy X 3") == ["Ann 70000", "Bob 70000", "Cy 30000"]

test "beside everyone, a mark changes only that person's share" {
  party = read(header + "Wine,35,Ann,Cy x0; everyone; Bob x1.5\nTea,3,Dev,")
  expect party.names == ["Ann", "Cy", "Bob", "Dev"]
  expect shares(party, 0) == ["Ann 1000", "Bob 1500", "Dev 1000"]
  expect shares(party, 1) == ["Ann 75", "Cy 75", "Bob 75", "Dev 75"]
}

test "a penny for the largest fraction counts as an odd penny for later bills" {
  cake = "Cake,£1.00,Dev,Cy x4; Bob x2; Ann\n"
  expect charges(cake) == ["Ann 14", "Bob 29", "Cy 57"]
  expect charges(cake + "Sweet,£0.01,Dev,Bob; Ann") == ["Ann 1", "Bob 0"]
  expect charges(cake + cake) == charges(cake)
}

test "someone who's only named later can be the one who shares a bill" {
  party = read(header + "Wine,9,Ann,everyone; Ann x0\nTea,1,Bob,Bob")
  expect shares(party, 0) == ["Bob 900"]
}

expect charges("Dinner,£100,Ann,everyone; Bob = £40; Cy x0; Dev x0.5")
  == ["Ann 4000", "Bob 4000", "Dev 2000"]

expect charges("Dinner,40,Ann,Ann; Bob=40; Cy = 0") == ["Ann 0", "Bob 4000", "Cy 0"]

test "an exact amount is read like any amount" {
  amount = each("1250", "£1,250", "£ 1,250.00", "1.250,0\u{a0}€", "1250,00  €")
  expect charges("Villa,2000,Ann,\"Bob = {amount},Ann\"") == ["Ann 75000", "Bob 125000"]
}

test "exact amounts that don't fit their bill are refused, with the difference" {
  short = "less than the bill, and nobody takes the rest"
  (sharers, difference) = each(
    ("Ann = £20; Bob = £26.25", "£3.75 {short}"),
    ("Ann = 49.99; Bob x0", "£0.01 {short}"),
    ("everyone; Ann = 20; Bob = 20", "£10.00 {short}"),
    ("Ann; Bob = 50.01", "£0.01 more than the bill"),
    ("everyone; Bob = 1050", "£1,000.00 more than the bill"),
  )
  expect problem(header + "Dinner,£50,Ann,{sharers}\nTea,1,Bob,")
    == "2: the exact amounts are {difference}"
}

test "a bill that can't be split is refused ahead of a later mistake" {
  rows = "Dinner,50,Ann,{each("Bob = 1", "Bob x0", "everyone; Bob = 51")}\nTea,lots,Bob,"
  expect read(header + rows) fails Problem { line: 2, .. }
  expect read(
    header + "Dinner,50,Ann,all; Ann = 1\nTea,lots,Bob,",
    read_guest_list("Ann"),
  ) fails Problem { line: 2, .. }
}

test "exact amounts aren't counted toward the total, and can't overflow" {
  most = "92233720368547758.07"
  expect charges("Moon,{most},Ann,Ann; Bob = {most}") == ["Ann 0", "Bob {Int.max_value()}"]
  expect problem(header + "Tea,0,Ann,Ann = {most}; Bob = {most}")
    == "2: the exact amounts are 184,467,440,737,095,516.14 more than the bill"
}

// --- A model ---

// A file is generated as values, written out in one of many styles, and read by a plain model.
table Guest | spellings: Str {
  ann       | "Ann/ANN/ann"
  bob       | "Bob/bob/BOB"
  mary_jo   | "Mary Jo/mary   jo/MARY\u{a0}JO"
  zoe       | "Zoë/ZOË/zoe\u{308}"
  allan     | "Allan/allan/ALLAN"
}

data Mention { guest: Guest, spelling: Choice }
type Mentions = List<Mention> where it.size <= 4

data Purchase { pence: u32, payer: Mention, sharers: Mentions, everyone: Choice? }
type Written = bill(Purchase) | blank_line | empty_cells
type Sheet = List<Written> where it.size <= 12

data Manner { cell_separator: Choice, name_separator: Choice, first_column: u8, is_windows: Bool }

fn Mention.text(self) -> Str { @guest.spellings.split('/').list()[@spelling] }

fn Manner.line(self, cells: [Text]) -> Text {
  turned = List.filled_by(5, at => "\"{cells[(at + Int(@first_column)) % 5]}\"")
  turned.join([",", ";", "\t"][@cell_separator]) + if @is_windows { "\r\n" } else { "\n" }
}

fn Manner.write(self, sheet: Sheet) -> Text {
  var text = @line(["what", "amount", "paid by", "shared by", "date"])
  for at, written in sheet {
    text.add(match written {
      :blank_line => "\n"
      :empty_cells => @line(["", " ", "", "", ""])
      :bill(Purchase { pence, payer, sharers, everyone }) => {
        var names = sharers.map(each => " {each.text()}")
        if everyone is some(word) {
          names.insert(at % (names.size + 1), ["everyone", "Everybody", "ALL"][word])
        }

        amount = "{pence / 100}.{(pence % 100).zero_pad(2)}"
        @line([
          " Bill  {at}",
          amount,
          payer.text(),
          names.join([";", ", ", "|"][@name_separator]),
          "1 May",
        ])
      }
    })
  }

  text
}

test "any sheet is read as a plain model reads it" (sheet: Sheet, manner: Manner) {
  var bills = List<(Size, Purchase)>(), first_mentions = Map<Guest, Text>()
  for at, written in sheet {
    :bill(bill) = written else continue
    if Set.of(bill.sharers.map(each => each.guest)).size < bill.sharers.size {
      expect read(manner.write(sheet)) fails Problem(refusal) and refusal.line == at + 2
      return
    }

    bills.push((at, bill))
    for each in [bill.payer] + bill.sharers {
      _ = first_mentions.get_or_insert(each.guest, unicode.words(each.text()).join(" "))
    }
  }

  if bills.is_empty() {
    expect read(manner.write(sheet)) fails Problem { line: 1, .. }
    return
  }

  party = read(manner.write(sheet))
  expect party.names == first_mentions.values() and party.bills.size == bills.size
  var odd_pennies = Map.of(Guest.all, guest => (guest, 0))
  for number, (at, bill) in bills {
    is_for_all = bill.everyone is not none or bill.sharers.is_empty()
    sharers = if is_for_all { first_mentions.keys() } else { bill.sharers.map(each => each.guest) }
    var owed = Map.of(sharers, guest => (guest, Int(bill.pence) / sharers.size))
    var waiting = copy sharers
    for _ in 0..Int(bill.pence) % sharers.size {
      guest =
        waiting.remove(waiting.find_min_by(guest => odd_pennies[guest]) else panic("one is left"))
      owed[guest] += 1
      odd_pennies[guest] += 1
    }

    got = party.bills[number]
    expect (got.what, got.amount) == ("Bill {at}", Int(bill.pence))
    expect party.names[got.payer] == first_mentions[bill.payer.guest]
    expect shares(party, number).sorted()
      == owed.map((guest, pence) => "{first_mentions[guest]} {pence}").sorted()
  }
}
