test "the host buys everyone cheese" (seed: Int) {
  invented = party(seed)
  expect 5 <= invented.names.size <= 6 and Set.of(invented.names).size == invented.names.size
  expect invented.bills.size == 8
  expect invented.bills[0].payer == 0 and invented.bills[0].shares.size == invented.names.size
}

expect party(1) == party(1)
expect party(1) != party(2)
