fn amounts(bill: Bill) -> List<Int> { bill.shares.map(share => share.amount) }

expect amounts(Bill.split("Cheese", 1000, 0, [0, 1, 2])) == [334, 333, 333]
expect amounts(Bill.split("A sweet", 2, 0, [2, 1, 0])) == [1, 1, 0]
expect amounts(Bill.split("The moon", Int.max_value(), 0, [1])) == [Int.max_value()]

test "a balance is what someone paid, less what they had" {
  var party = Party.new(["Ann", "Bob", "Cy"], :pound)
  party.add(Bill.split("Cheese", 3000, 0, [0, 1, 2]))
  party.add(Bill.split("Cider", 500, 1, [2]))
  expect party.balances() == [2000, -500, -1500]
  expect party.total() == 3500
  expect [party.paid(0), party.paid(1), party.paid(2)] == [3000, 500, 0]
}

fn is_uneven(amount: Pence, stakes: [division.Stake]) -> Bool {
  sharers = List.filled_by(stakes.size, person => Sharer { person, stake: stakes[person] })
  Bill.divide("Dinner", amount, 0, sharers).is_uneven()
}

test "a bill is uneven by its shares, whatever the stakes were" {
  expect is_uneven(100, [:exact(51), :portions(100)])
  expect is_uneven(100, [:exact(100), :portions(100)])
  expect not is_uneven(101, [:exact(51), :portions(100)])
  expect not is_uneven(100, [:portions(0), :portions(200), :portions(200)])
}
