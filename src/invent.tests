test "the host buys everyone cheese, and spends the most" (seed: Int) {
  invented = party(seed)
  expect 5 <= invented.names.size <= 6 and Set.of(invented.names).size == invented.names.size
  expect invented.bills.size == 7
  expect List
      .filled_by(invented.names.size, person => invented.paid(person))
      .find_max_by(paid => paid)
    == 0
  expect invented.bills[0].payer == 0 and invented.bills[0].shares.size == invented.names.size
}

expect party(1) == party(1)
expect party(1) != party(2)
