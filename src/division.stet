// Divides an amount among its sharers, to the penny.
import ./money { Pence }
import ./party { Person }

// Portions are counted in hundredths.
pub const one_portion = 100
pub type Portions = Int where 0 <= it <= 10_000 * one_portion

// What someone takes of a bill: an exact amount, or some portions of what the exact amounts leave.
pub type Stake = exact(Pence) | portions(Portions)

pub data Sharer { person: Person, stake: Stake }
pub data Share { person: Person, stake: Stake, amount: Pence, has_odd_penny: Bool }

pub fn Stake.takes_part(self) -> Bool { self != :portions(0) }

fn Stake.fixed(self) -> Pence {
  if self is :exact(amount) { amount } else { 0 }
}

fn Stake.weight(self) -> Portions {
  if self is :portions(portions) { portions } else { 0 }
}

// Several exact amounts may add up to more than an Int holds.
pub type Misfit = nobody | over(i128) | short(i128)

// Says why an amount can't be divided among these sharers, if it can't.
pub fn misfit(amount: Pence, sharers: [Sharer]) -> Misfit? {
  if not sharers.any(each => each.stake.takes_part()) { return :nobody }
  rest = rest_of(amount, sharers)
  if rest < 0 { return :over(-rest) }
  if rest > 0 and portions_of(sharers) == 0 { return :short(rest) }
  none
}

fn rest_of(amount: Pence, sharers: [Sharer]) -> i128 {
  i128(amount) - sharers.sum(each => i128(each.stake.fixed()))
}

fn portions_of(sharers: [Sharer]) -> Int { sharers.sum(each => each.stake.weight()) }

// What the exact amounts leave, and the portions that it's cut into.
data Pot { rest: Pence, portions: Int } where portions > 0

fn Pot.rounded_down(self, stake: Stake) -> i128 {
  stake.fixed() + i128(@rest) * stake.weight() / @portions
}

// The fraction of a penny that rounding down loses, as its numerator over `portions`.
fn Pot.lost(self, stake: Stake) -> Int { Int(i128(@rest) * stake.weight() % @portions) }

// Odd pennies go to those who lost the largest fraction, and in a tie to the first in `sharers`.
pub fn divide(amount: Pence, sharers: [Sharer]) -> List<Share> {
  require misfit(amount, sharers) is none
  claim result.sum(share => share.amount) == amount
  claim are_fair(result, amount)
  claim are_those_of(result, sharers)

  // If nobody has portions, there's no rest, and it doesn't matter how that's cut.
  pot = Pot { rest: Int(rest_of(amount, sharers)), portions: max(portions_of(sharers), 1) }
  queue = pot.line_up(sharers)
  proof rounding_loses_whole_pennies(pot, queue)
  shares = pot.hand_out(amount, queue)
  proof rounding_is_fair(pot, shares, amount)
  shares
}

// Those who take part, with whoever lost the largest fraction first.
fn Pot.line_up(self, sharers: [Sharer]) -> List<Sharer> {
  claim @is_lined_up(result)
  claim every each in result { each.stake.takes_part() and sharers.has(each) }
  claim result.sum(each => each.stake.fixed()) == sharers.sum(each => each.stake.fixed())
  claim result.sum(each => each.stake.weight()) == sharers.sum(each => each.stake.weight())
  claim every person: Int {
    result.count(each => each.person == person)
      == sharers.count(each => each.person == person and each.stake.takes_part())
  }

  sharers.filter(each => each.stake.takes_part()).sorted_by(each => -@lost(each.stake))
}

// Rounds each share down, and gives what that leaves to the front of the queue, a penny each.
fn Pot.hand_out(self, amount: Pence, queue: [Sharer]) -> List<Share> {
  proved require @is_lined_up(queue)
  proved require (amount - queue.sum(each => @rounded_down(each.stake))) * @portions
    == queue.sum(each => @lost(each.stake))
  claim result.sum(share => share.amount) == amount
  claim every share in result { @is_rounded(share) }
  claim result.map(share => Sharer { person: share.person, stake: share.stake }) == queue

  var shares = List<Share>(), left = amount - queue.sum(each => @rounded_down(each.stake))
  for at, Sharer { person, stake } in queue {
    // The fractions that are still to come cover the pennies that are left.
    invariant left >= 0 and left * @portions <= queue[at..].sum(each => @lost(each.stake))
    invariant shares.sum(share => share.amount)
        + queue[at..].sum(each => @rounded_down(each.stake))
        + left
      == amount
    invariant every share in shares { @is_rounded(share) }

    has_odd_penny = left > 0
    penny = if has_odd_penny { 1 } else { 0 }
    shares.push(Share { person, stake, amount: Int(@rounded_down(stake) + penny), has_odd_penny })
    left -= penny
  }

  shares
}

// An exact amount is charged exactly. Any other share is less than a penny from its true proportion
// of the rest, and nobody has a share with no portions.
pub spec fn are_fair(shares: [Share], amount: Int) -> Bool {
  rest = amount - shares.sum(share => if share.stake is :exact(pence) { pence } else { 0 })
  whole = shares.sum(share => if share.stake is :portions(portions) { portions } else { 0 })
  every share in shares {
    match share.stake {
      :exact(pence) => share.amount == pence
      :portions(portions) =>
        portions > 0 and (share.amount - 1) * whole < rest * portions < (share.amount + 1) * whole
    }
  }
}

// Each sharer has one share, with their stake, unless they take no part. There are no other shares.
pub spec fn are_those_of(shares: [Share], sharers: [Sharer]) -> Bool {
  (every share in shares {
    sharers.has(Sharer { person: share.person, stake: share.stake })
  })
    and every person: Int {
      shares.count(share => share.person == person)
        == sharers.count(each => each.person == person and each.stake.takes_part())
    }
}

spec fn Pot.is_lined_up(self, queue: [Sharer]) -> Bool {
  every a in 0..queue.size {
    every b in a..queue.size { @lost(queue[a].stake) >= @lost(queue[b].stake) }
  }
}

// Only a share that lost something by being rounded down can have an odd penny.
spec fn Pot.is_rounded(self, share: Share) -> Bool {
  if share.has_odd_penny {
    share.amount == @rounded_down(share.stake) + 1 and @lost(share.stake) > 0
  } else {
    share.amount == @rounded_down(share.stake)
  }
}

proof fn rounding_loses_whole_pennies(pot: Pot, queue: [Sharer]) {
  claim queue.sum(each => pot.rounded_down(each.stake)) * pot.portions
      + queue.sum(each => pot.lost(each.stake))
    == queue.sum(each => each.stake.fixed()) * pot.portions
      + pot.rest * queue.sum(each => each.stake.weight())

  if queue.size > 0 { rounding_loses_whole_pennies(pot, queue[..queue.size - 1]) }
}

proof fn rounding_is_fair(pot: Pot, shares: [Share], amount: Int) {
  require pot.rest == amount - shares.sum(share => share.stake.fixed())
  require pot.portions == max(shares.sum(share => share.stake.weight()), 1)
  require every share in shares { share.stake.takes_part() and pot.is_rounded(share) }
  claim are_fair(shares, amount)
}
