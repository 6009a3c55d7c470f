// Who was there, what they bought, and where that leaves each of them.
import ./money { Currency, Pence }

// A position in a party's list of names.
pub type Person = Size

pub data Share { person: Person, amount: Pence }

pub type Bill {
  pub readonly what: Text,
  pub readonly amount: Pence,
  pub readonly payer: Person,
  pub readonly shares: List<Share>,
}
  // Whatever enters a truffle leaves it.
  claim @shares.sum(share => share.amount) == @amount
  // Nobody's share is more than a penny above anyone else's.
  claim every a in @shares {
    every b in @shares { a.amount <= b.amount + 1 }
  }

// Splits a bill evenly. Any odd pennies go to those who come first in `sharers`.
pub fn Bill.split(what: Str, amount: Pence, payer: Person, sharers: [Person]) -> Bill {
  require sharers.size > 0
  claim result.what == what and result.amount == amount and result.payer == payer
  claim result.shares.size == sharers.size
  claim every at, share in result.shares { share.person == sharers[at] }
  claim every person: Person { result.helpings(person) == sharers.count_of(person) }

  even = amount / sharers.size
  odd_pennies = amount % sharers.size
  var shares = List<Share>()
  for at, person in sharers {
    invariant shares.sum(share => share.amount) == at * even + min(at, odd_pennies)

    shares.push(Share { person, amount: if at < odd_pennies { even + 1 } else { even } })
  }

  Bill { what, amount, payer, shares }
}

// How many of a bill's shares are this person's.
pub spec fn Bill.helpings(self, person: Int) -> Int {
  @shares.count(share => share.person == person)
}

pub spec fn Bill.is_among(self, people: Int) -> Bool {
  @payer < people and every share in @shares { share.person < people }
}

pub type Party {
  pub readonly names: List<Text>,
  pub readonly currency: Currency,
  pub readonly bills: List<Bill>,
}
  claim every bill in @bills { bill.is_among(@names.size) }

pub fn Party.new(take names: List<Text>, currency: Currency) -> Party {
  Party { names, currency, bills: [] }
}

pub fn Party.add(edit self, take bill: Bill) {
  require bill.payer < @names.size, bill.shares.all(share => share.person < @names.size)
  claim @bills == old @bills + [old bill] and @names == old @names

  @bills.push(bill)
}

pub fn Party.total(self) -> Pence { @bills.sum(bill => bill.amount) }

pub fn Party.paid(self, person: Person) -> Pence {
  @bills.sum(bill => if bill.payer == person { bill.amount } else { 0 })
}

pub spec fn consumed(shares: [Share], person: Int) -> Int {
  shares.sum(share => if share.person == person { share.amount } else { 0 })
}

// What a person paid for these bills, less their own shares of them.
pub spec fn out_of_pocket(bills: [Bill], person: Int) -> Int {
  bills.sum(
    bill => (if bill.payer == person { bill.amount } else { 0 }) - consumed(bill.shares, person)
  )
}

// Returns what each person is owed, which is negative if they owe.
pub fn Party.balances(self) -> List<Int> {
  claim result.size == @names.size and result.sum() == 0
  claim every person, balance in result { balance == out_of_pocket(@bills, person) }

  var balances = List.filled(@names.size, 0)
  for bill in @bills { post(edit balances, bill) }

  balances
}

fn post(edit balances: [Int], bill: Bill) {
  proved require bill.is_among(balances.size)
  claim balances.sum() == (old balances).sum()
  claim every person, balance in balances {
    balance
      == (old balances)[person]
        + (if bill.payer == person { bill.amount } else { 0 })
        - consumed(bill.shares, person)
  }

  balances[bill.payer] += bill.amount
  spec credited = balances
  for done, share in bill.shares {
    invariant balances.sum() == credited.sum() - bill.shares[..done].sum(each => each.amount)

    balances[share.person] -= share.amount
  }
}
