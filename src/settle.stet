// The repayments that make everyone even.
import ./money { Pence }
import ./party { Party, Person, out_of_pocket }

pub data Repayment { from: Person, to: Person, amount: Pence }

// What a person hands over in these repayments, less what they're handed.
pub spec fn repaid(repayments: [Repayment], person: Int) -> Int {
  repayments.sum(
    each => (if each.from == person { each.amount } else { 0 })
      - (if each.to == person { each.amount } else { 0 })
  )
}

pub fn repayments(party: Party) -> List<Repayment> {
  // Making the repayments squares everybody to the penny.
  claim every person in 0..party.names.size {
    out_of_pocket(party.bills, person) + repaid(result, person) == 0
  }

  // Money only goes from someone who owes to someone who's owed, so nobody passes it along.
  claim every each in result {
    each.from < party.names.size
      and each.to < party.names.size
      and each.amount > 0
      and out_of_pocket(party.bills, each.from) < 0
      and out_of_pocket(party.bills, each.to) > 0
  }

  // There are fewer repayments than people.
  claim result.is_empty() or result.size < party.names.size

  square(party.balances())
}

fn square(balances: [Int]) -> List<Repayment> {
  proved require balances.sum() == 0
  claim every person, balance in balances { balance + repaid(result, person) == 0 }
  claim every each in result {
    each.from < balances.size
      and each.to < balances.size
      and each.amount > 0
      and balances[each.from] < 0
      and balances[each.to] > 0
  }

  claim result.is_empty() or result.size < balances.size
  claim terminates

  var left = copy balances, made = List<Repayment>()
  while next_pair(left) is some((from, to)) {
    invariant every person, balance in left { balance == balances[person] + repaid(made, person) }
    invariant every person, balance in left {
      min(balances[person], 0) <= balance <= max(balances[person], 0)
    }

    invariant made.is_empty()
      or made.size + max(left.count(balance => balance != 0), 1) <= left.size
    decreases left.count(balance => balance != 0)

    amount = min(-left[from], left[to])
    left[from] += amount
    left[to] -= amount
    made.push(Repayment { from, to, amount })
  }

  made
}

// Chooses who pays whom next. A debt that exactly matches a credit goes first, as one repayment
// then squares two people. Otherwise the deepest in debt pays whoever is owed most.
fn next_pair(balances: [Int]) -> (Person, Person)? {
  proved require balances.sum() == 0
  claim if result is some((from, to)) {
    from < balances.size and to < balances.size and balances[from] < 0 and balances[to] > 0
  } else {
    every balance in balances { balance == 0 }
  }

  for to, credit in balances {
    if credit > 0 and balances.find(-credit) is some(from) { return (from, to) }
  }

  from = try balances.find_min_by(balance => balance)
  to = try balances.find_max_by(balance => balance)
  if balances[from] < 0 and balances[to] > 0 { (from, to) } else { none }
}
