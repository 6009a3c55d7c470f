import colors { Color }
import ./chalk
import ./party { Bill }
import ./sight

fn spenders(amounts: [u32]) -> Party {
  var party = Party.new(List.filled_by(amounts.size, person => "Guest {person}"), :pound)
  for person, amount in amounts { party.add(Bill.split("Tea", amount, person, [0])) }
  party
}

test "whoever spent more wears the bigger crown, whatever its species" (amounts: List<u32>) {
  trees = plant(spenders(amounts))
  expect trees.map(tree => tree.person).sorted()
    == List.filled_by(amounts.size, person => Person(person))
  for a in trees {
    for b in trees {
      if amounts[a.person] > amounts[b.person] { expect area_of(a.crown) > area_of(b.crown) }
    }
  }
}

test "the biggest spender is the one oak, in the middle" {
  trees = plant(spenders([5, 900, 0, 40, 70]))
  expect trees.map(tree => tree.person) == [2, 3, 1, 4, 0]
  expect trees.filter(tree => tree.species is :oak).map(tree => tree.person) == [1]
}

expect Set.of(List.filled_by(1000, rank => colour(rank))).size == 1000

fn parsed(text: Str) -> Color { colors.parse(text) else panic("it's a colour") }

test "every chalk stands out from the slate" {
  for rank in 0..1000 {
    expect sight.contrast_between(parsed(colour(rank)), parsed(chalk.slate)) >= sight.least_contrast
  }
}

// In Oklab, two colours that are 0.02 apart can just be told apart.
test "the first ten chalks are easy to tell from each other, and from a cord" {
  chalks = (List.filled_by(10, rank => colour(rank)) + ["{chalk.gold}"]).map(
    each => parsed(each).to_oklab()
  )
  for at, (l, a, b) in chalks {
    for other in chalks[..at] {
      expect ((l - other.0).powi(2) + (a - other.1).powi(2) + (b - other.2).powi(2)).sqrt() > 0.06
    }
  }
}
