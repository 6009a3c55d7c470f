// Parties for tests to generate.
import ./party { Bill, Party, Person }

pub table Wording | text: Str {
  short           | "I"
  usual           | "Plum cake"
  long            | "That enormous wheel of cheese which nobody could finish, and some crackers to go with it"
  unbroken        | "WWWWWWWWWWWWWWWWWWWWWWWWWWWWWWWWWWWWWWWW"
  typeset         | "寿司と天ぷら 🍣"
}

pub type Headcount = Int where 1 <= it <= 8

// Each bit of `sharers` is one person. If it names nobody, everyone shares.
pub data Purchase { what: Wording, amount: u32, payer: u8, sharers: u8 }
pub type Purchases = List<Purchase> where 1 <= it.size <= 18

pub fn party_named(names: [Text], purchases: [Purchase]) -> Party {
  people = names.size
  everyone = List.filled_by(people, person => Person(person))
  var party = Party.new(names, :pound)
  for each in purchases {
    named = everyone.filter(person => ((Int(each.sharers) >> (person % 8)) & 1) == 1)
    party.add(
      Bill.split(
        each.what.text,
        each.amount,
        Int(each.payer) % people,
        if named.is_empty() { everyone } else { named },
      )
    )
  }

  party
}
