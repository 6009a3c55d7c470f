import ./party { Bill }

fn triples(balances: [Int]) -> List<(Int, Int, Int)> {
  square(balances).map(each => (each.from, each.to, each.amount))
}

expect triples([]) == []
expect triples([0, 0]) == []
expect triples([2000, -500, -1500]) == [(2, 0, 1500), (1, 0, 500)]
expect triples([1, 1, -2]) == [(2, 0, 1), (2, 1, 1)]

test "a debt that matches a credit is paid in one go" {
  expect triples([500, 400, -400, -300, -200]) == [(2, 1, 400), (3, 0, 300), (4, 0, 200)]
}

test "friends who bought each other the same round owe nothing" {
  var party = Party.new(["Ann", "Bob"], :pound)
  party.add(Bill.split("First round", 900, 0, [0, 1]))
  party.add(Bill.split("Second round", 900, 1, [0, 1]))
  expect repayments(party) == []
}
