// Who was there, what they bought, and where that leaves each of them.
import ./division { Share, Sharer, are_fair, are_those_of, divide, misfit, one_portion }
import ./money { Currency, Pence }

// A position in a party's list of names.
pub type Person = Size

pub type Bill {
  pub readonly what: Text,
  pub readonly amount: Pence,
  pub readonly payer: Person,
  pub readonly shares: List<Share>,
}
  // Whatever enters a truffle leaves it.
  claim @shares.sum(share => share.amount) == @amount
  // Each share is what its stake calls for.
  claim are_fair(@shares, @amount)
  // No share is more than a penny above another with the same stake.
  claim every a in @shares {
    every b in @shares { a.stake != b.stake or a.amount <= b.amount + 1 }
  }

pub fn Bill.divide(what: Str, amount: Pence, payer: Person, sharers: [Sharer]) -> Bill {
  require misfit(amount, sharers) is none
  claim result.what == what and result.amount == amount and result.payer == payer
  claim are_those_of(result.shares, sharers)

  Bill { what, amount, payer, shares: divide(amount, sharers) }
}

// Splits a bill evenly. Any odd pennies go to those who come first in `sharers`.
pub fn Bill.split(what: Str, amount: Pence, payer: Person, sharers: [Person]) -> Bill {
  require sharers.size > 0
  claim result.what == what and result.amount == amount and result.payer == payer
  claim result.shares.size == sharers.size
  claim every at, share in result.shares { share.person == sharers[at] }
  claim every person: Person { result.helpings(person) == sharers.count_of(person) }
  claim every share in result.shares { share.stake == :portions(one_portion) }

  Bill.divide(what, amount, payer, sharers.map(person => Sharer {
    person,
    stake: :portions(one_portion),
  }))
}

// Whether any two shares differ by more than an odd penny.
pub fn Bill.is_uneven(self) -> Bool {
  smallest = @shares.map(share => share.amount).min() else return false
  @shares.any(share => share.amount - smallest > 1)
}

// How many of a bill's shares are this person's.
pub spec fn Bill.helpings(self, person: Int) -> Int {
  @shares.count(share => share.person == person)
}

pub spec fn Bill.is_among(self, people: Int) -> Bool {
  @payer < people and every share in @shares { share.person < people }
}

pub type Party {
  pub readonly names: List<Text>,
  pub readonly currency: Currency,
  pub readonly bills: List<Bill>,
}
  claim every bill in @bills { bill.is_among(@names.size) }

pub fn Party.new(take names: List<Text>, currency: Currency) -> Party {
  Party { names, currency, bills: [] }
}

pub fn Party.add(edit self, take bill: Bill) {
  require bill.payer < @names.size, bill.shares.all(share => share.person < @names.size)
  claim @bills == old @bills + [old bill] and @names == old @names

  @bills.push(bill)
}

pub fn Party.total(self) -> Pence { @bills.sum(bill => bill.amount) }

pub fn Party.paid(self, person: Person) -> Pence {
  @bills.sum(bill => if bill.payer == person { bill.amount } else { 0 })
}

pub spec fn consumed(shares: [Share], person: Int) -> Int {
  shares.sum(share => if share.person == person { share.amount } else { 0 })
}

// What a person paid for these bills, less their own shares of them.
pub spec fn out_of_pocket(bills: [Bill], person: Int) -> Int {
  bills.sum(
    bill => (if bill.payer == person { bill.amount } else { 0 }) - consumed(bill.shares, person)
  )
}

// Returns what each person is owed, which is negative if they owe.
pub fn Party.balances(self) -> List<Int> {
  claim result.size == @names.size and result.sum() == 0
  claim every person, balance in result { balance == out_of_pocket(@bills, person) }

  var balances = List.filled(@names.size, 0)
  for bill in @bills { post(edit balances, bill) }

  balances
}

fn post(edit balances: [Int], bill: Bill) {
  proved require bill.is_among(balances.size)
  claim balances.sum() == (old balances).sum()
  claim every person, balance in balances {
    balance
      == (old balances)[person]
        + (if bill.payer == person { bill.amount } else { 0 })
        - consumed(bill.shares, person)
  }

  balances[bill.payer] += bill.amount
  spec credited = balances
  for done, share in bill.shares {
    invariant balances.sum() == credited.sum() - bill.shares[..done].sum(each => each.amount)

    balances[share.person] -= share.amount
  }
}
