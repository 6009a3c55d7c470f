// Parties for tests to generate.
import ./division { Sharer, one_portion }
import ./party { Bill, Party, Person }

pub table Wording | text: Str {
  short           | "I"
  usual           | "Plum cake"
  long            | "That enormous wheel of cheese which nobody could finish, and some crackers to go with it"
  unbroken        | "WWWWWWWWWWWWWWWWWWWWWWWWWWWWWWWWWWWWWWWW"
  typeset         | "寿司と天ぷら 🍣"
}

pub type Headcount = Int where 1 <= it <= 8

// An exact amount is given in 256ths of what earlier ones have left.
pub type Appetite = exact(u8) | portions(u16)
pub type Appetites = List<Appetite> where it.size <= 7

// Each bit of `sharers` is one person. If it names nobody, everyone shares. `appetites` are those
// of the sharers after the first, and anyone else has one portion.
pub data Purchase {
  what: Wording,
  amount: u32,
  payer: u8,
  sharers: u8,
  appetites: Appetites? = none,
}

pub type Purchases = List<Purchase> where 1 <= it.size <= 18

pub fn party_named(names: [Text], purchases: [Purchase]) -> Party {
  people = names.size
  everyone = List.filled_by(people, person => Person(person))
  var party = Party.new(names, :pound)
  for each in purchases {
    named = everyone.filter(person => ((Int(each.sharers) >> (person % 8)) & 1) == 1)
    sharers = each.stakes_for(if named.is_empty() { everyone } else { named })
    party.add(Bill.divide(each.what.text, each.amount, Int(each.payer) % people, sharers))
  }

  party
}

fn Purchase.stakes_for(self, people: [Person]) -> List<Sharer> {
  var sharers = List<Sharer>(), left = Int(@amount)
  for at, person in people {
    sharers.push(match @appetites?.get(at - 1) {
      none => Sharer { person, stake: :portions(one_portion) }
      some(:portions(portions)) => Sharer { person, stake: :portions(portions) }
      some(:exact(part)) => {
        pence = left * Int(part) / 256
        left -= pence
        Sharer { person, stake: :exact(pence) }
      }
    })
  }

  sharers
}
