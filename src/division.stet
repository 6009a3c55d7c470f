// Divides an amount among its sharers, to the penny.
import ./money { Pence }
import ./party { Person }

// Portions are counted in hundredths.
pub const one_portion = 100
pub type Portions = Int where 0 <= it <= 10_000 * one_portion

// What someone takes of a bill: an exact amount, or some portions of what the exact amounts leave.
pub type Stake = exact(Pence) | portions(Portions)

pub data Sharer { person: Person, stake: Stake }
pub data Share { person: Person, stake: Stake, amount: Pence, has_odd_penny: Bool }

pub fn Stake.takes_part(self) -> Bool { self != :portions(0) }

fn Stake.fixed(self) -> Pence {
  if self is :exact(amount) { amount } else { 0 }
}

fn Stake.weight(self) -> Portions {
  if self is :portions(portions) { portions } else { 0 }
}

// Several exact amounts may add up to more than an Int holds.
pub type Misfit = nobody | over(i128) | short(i128)

// Says why an amount can't be divided among these sharers, if it can't.
pub fn misfit(amount: Pence, sharers: [Sharer]) -> Misfit? {
  if not sharers.any(each => each.stake.takes_part()) { return :nobody }
  rest = rest_of(amount, sharers)
  if rest < 0 { return :over(-rest) }
  if rest > 0 and portions_of(sharers) == 0 { return :short(rest) }
  none
}

fn rest_of(amount: Pence, sharers: [Sharer]) -> i128 {
  i128(amount) - sharers.sum(each => i128(each.stake.fixed()))
}

fn portions_of(sharers: [Sharer]) -> Int { sharers.sum(each => each.stake.weight()) }

// What the exact amounts leave, and the portions that it's cut into.
data Pot { rest: Pence, portions: Int } where portions > 0

fn Pot.rounded_down(self, stake: Stake) -> Pence {
  stake.fixed() + Int(i128(@rest) * stake.weight() / @portions)
}

// The fraction of a penny that rounding down loses, as its numerator over `portions`.
fn Pot.lost(self, stake: Stake) -> Int { Int(i128(@rest) * stake.weight() % @portions) }

// Odd pennies go to those who lost the largest fraction, and in a tie to the first in `sharers`.
pub fn divide(amount: Pence, sharers: [Sharer]) -> List<Share> {
  require misfit(amount, sharers) is none
  claim result.sum(share => share.amount) == amount
  claim are_fair(result, amount)

  // If nobody has portions, there's no rest, and it doesn't matter how that's cut.
  pot = Pot { rest: Int(rest_of(amount, sharers)), portions: max(portions_of(sharers), 1) }
  queue = sharers.filter(each => each.stake.takes_part()).sorted_by(each => -pot.lost(each.stake))
  odd_pennies = amount - queue.sum(each => pot.rounded_down(each.stake))
  var shares = List<Share>()
  for at, Sharer { person, stake } in queue {
    has_odd_penny = at < odd_pennies
    owed = pot.rounded_down(stake) + if has_odd_penny { 1 } else { 0 }
    shares.push(Share { person, stake, amount: owed, has_odd_penny })
  }

  shares
}

// An exact amount is charged exactly. Any other share is less than a penny from its true proportion
// of the rest, and nobody has a share with no portions.
pub spec fn are_fair(shares: [Share], amount: Int) -> Bool {
  rest = amount - shares.sum(share => if share.stake is :exact(pence) { pence } else { 0 })
  whole = shares.sum(share => if share.stake is :portions(portions) { portions } else { 0 })
  every share in shares {
    match share.stake {
      :exact(pence) => share.amount == pence
      :portions(portions) =>
        portions > 0 and (share.amount - 1) * whole < rest * portions < (share.amount + 1) * whole
    }
  }
}
