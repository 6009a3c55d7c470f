import ./party { Bill }

fn spenders(amounts: [u32]) -> Party {
  var party = Party.new(List.filled_by(amounts.size, person => "Guest {person}"), :pound)
  for person, amount in amounts { party.add(Bill.split("Tea", amount, person, [0])) }
  party
}

test "whoever spent more wears the bigger crown, whatever its species" (amounts: List<u32>) {
  trees = plant(spenders(amounts))
  expect trees.map(tree => tree.person).sorted()
    == List.filled_by(amounts.size, person => Person(person))
  for a in trees {
    for b in trees {
      if amounts[a.person] > amounts[b.person] { expect area_of(a.crown) > area_of(b.crown) }
    }
  }
}

test "the biggest spender is the one oak, in the middle" {
  trees = plant(spenders([5, 900, 0, 40, 70]))
  expect trees.map(tree => tree.person) == [2, 3, 1, 4, 0]
  expect trees.filter(tree => tree.species is :oak).map(tree => tree.person) == [1]
}

expect Set.of(List.filled_by(1000, rank => colour(rank))).size == 1000
