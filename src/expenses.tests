const header = "what,amount,paid by,shared by\n"

fn shares(party: Party, bill: Int) -> List<Text> {
  party.bills[bill].shares.map(share => "{party.names[share.person]} {share.amount}")
}

test "a bill is split between those who are named" {
  party = read(header + "Cheese,£10,Ann,Bob; Cy\nCider,3,Cy,\"Ann, Mary Jo\"\n")
  expect party.names == ["Ann", "Bob", "Cy", "Mary Jo"] and party.currency == :pound
  expect party.bills.map(bill => (bill.what, bill.amount, bill.payer))
    == [("Cheese", 1000, 0), ("Cider", 300, 2)]
  expect shares(party, 0) == ["Bob 500", "Cy 500"]
  expect shares(party, 1) == ["Ann 150", "Mary Jo 150"]
}

test "everyone includes those who are only named later" {
  party =
    read(header + "Cheese,9,Ann,{each("", "Everyone", "all", "everybody; Bob")}\nTea,1,Bob,Cy")
  expect shares(party, 0) == ["Ann 300", "Bob 300", "Cy 300"]
}

test "a name is the same person in any case or spacing" {
  party = read(header + "Tea,1,Zoë  Ng, ZOË NG \nTea,1,zoe\u{308} ng,\n")
  expect party.names == ["Zoë Ng"]
}

test "odd pennies take turns" {
  party = read(header + "Tea,1,Ann,Ann;Bob;Cy\n".repeat(3))
  expect party.balances() == [200, -100, -100]
}

test "a spreadsheet's export is understood" {
  party =
    read("\u{feff}Date;Paid_By;Item;Who shared;Cost\r\n1 May;Ann;Käse;Ann, Bob;12,50 €\r\n;;;;\r\n")
  expect party.bills.size == 1 and party.currency == :euro
  expect shares(party, 0) == ["Ann 625", "Bob 625"]
}

fn problem(text: Str) -> Text {
  _ = read(text) catch e { return "{e.line}: {e.message}" }
  "accepted"
}

expect problem("") == "1: the header needs exactly one 'what' column"
expect problem("what,cost,price,payer,sharers") == "1: the header needs exactly one 'amount' column"
expect problem(header) == "1: no bills follow the header"
expect problem(header + ",1,Ann,") == "2: the bill doesn't say what it was"
expect problem(header + "Tea,1,Ann,\n\nRefund,-1,Ann,") == "4: '-1' isn't an amount such as 12.50"

expect problem(header + "Tea,£1,Ann,\nTea,$1,Ann,")
  == "3: this bill is in $, but an earlier one is in £"

expect problem(header + "Tea,1,Ann,Bob;bob") == "2: 'bob' shares this bill twice"
expect problem(header + "Tea,1,Ann,Bob,Cy").starts_with("2: ")

expect problem(header + "Moon,92233720368547758.07,Ann,Bob\nTea,0.01,Ann,Bob")
  == "3: the bills add up to more than can be counted"

test "a bill has one payer" {
  expect problem(header + "Tea,1,{each("", "Ann;Bob", "everyone")},Cy")
    == "2: a bill needs exactly one payer"
}

test "a damaged file is read or refused, and never crashes" (position: u16, new_byte: u8?) {
  var input = concat([header, "\"Cheese, blue\",£1.50,Ann,Bob;Cy\nTea,2,Bob,all\n"])
  index = Int(position) % input.size
  if new_byte is some(byte) { input[index] = byte } else { input.truncate(index) }
  party = read(input.utf8_lossy()) catch Problem(_) { return }
  expect party.balances().sum() == 0
}
