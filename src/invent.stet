// Invents a party, for when there's no file.
import random
import ./party { Bill, Party, Person }

const guests: List<Text> = [
  "Ada", "Basil", "Clem", "Dot", "Ezra", "Fern", "Gus", "Hazel", "Idris", "Juno", "Kofi", "Lark",
  "Mabel", "Noor", "Otto", "Priya", "Quill", "Rosa", "Sunny", "Teo", "Wren", "Yuki", "Zoë",
]

const cheeses: List<Text> = ["A wheel of cheese", "Far too much cheese", "Cheese", "Fondue"]

// Each has its usual price in pounds.
const treats: List<(Text, Int)> = [
  ("Cider", 42),
  ("Firewood", 24),
  ("Lanterns", 30),
  ("Plum cake", 22),
  ("Rowing boat", 48),
  ("Sausages", 34),
  ("Fiddler", 60),
  ("Pickles", 12),
  ("Taxi home", 36),
  ("Sloe gin", 28),
  ("Bread", 14),
  ("Sparklers", 16),
  ("Oysters", 54),
  ("Crêpes", 20),
  ("Broken teapot", 18),
  ("Cocoa", 11),
  ("Owl tour", 45),
  ("Midnight chips", 17),
]

// The host starts by buying everyone cheese, and goes on to buy more than their turn.
pub fn party(seed: Int) -> Party {
  var rng = random.new(seed)
  people = rng.between(5, 6)
  everyone = List.filled_by(people, person => Person(person))
  host = 0
  var invented = Party.new(rng.sample(guests, people), :pound)
  cheese = cheeses[rng.below(cheeses.size)]

  // allow(slow-guard): it checks at most six shares.
  invented.add(Bill.split(cheese, price_near(edit rng, 120), host, everyone))

  var payers: List<Person> = rng.sample(everyone[1..], 4) + [host, host]
  rng.shuffle(edit payers)
  for at, (what, pounds) in rng.sample(treats, payers.size) {
    sharers = rng.sample(everyone, rng.between(2, people))

    // allow(slow-guard): it checks at most six shares.
    invented.add(Bill.split(what, price_near(edit rng, pounds), payers[at], sharers))
  }

  invented
}

fn price_near(edit rng: random.Rng, pounds: Int) -> Int {
  rng.between(pounds * 16, pounds * 24) * 5
}
