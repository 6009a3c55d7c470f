// The one scale that turns money into thickness.
import ./money { Pence }
import ./party { Bill, Party }
import ./settle { Repayment }

// A penny is `units` / 10^`places` pixels thick. Whole numbers keep thicknesses exact in the SVG,
// so a truffle's threads add up there just as its shares do.
pub type Scale { units: Units, places: Size }
type Units = Int where 1 <= it <= 100

// Anything thinner than this, in pixels, is hard to see.
pub const faint = 1.5
const usual_bill = 44.0
const thickest = 88.0

// Gives the largest bill its usual thickness, or more if that helps to show the smallest share.
pub fn Scale.fitting(party: Party, repayments: [Repayment]) -> Scale {
  largest_bill = max(party.bills.map(bill => bill.amount).max() else 0, 1)
  largest = max(repayments.map(each => each.amount).max() else 0, largest_bill)
  shares = party.bills.flat_map(bill => bill.shares.map(share => share.amount))
  smallest = shares.filter(amount => amount > 0).min() else largest_bill
  wanted = max(usual_bill / F64(largest_bill), 1.1 * faint / F64(smallest))

  var per_penny = min(wanted, thickest / F64(largest)), places = 0
  while per_penny < 10.0 {
    per_penny *= 10.0
    places += 1
  }

  // The nudge stops a float's 43.999… from being rounded down.
  Scale {
    units: (per_penny + 1e-12).floor().to_int(1, 100) else panic("it has two digits"),
    places,
  }
}

fn Scale.thickness(self, amount: Pence) -> i128 {
  claim result == amount * @units

  i128(amount) * i128(@units)
}

// The threads that leave a truffle are together exactly as thick as the one that enters it.
pub proof fn thickness_is_conserved(scale: Scale, bill: Bill) {
  claim bill.shares.sum(share => scale.thickness(share.amount)) == scale.thickness(bill.amount)

  sum_scaled(
    bill.shares,
    scale.units,
    share => share.amount,
    share => scale.thickness(share.amount),
  )
}

pub fn Scale.pixels(self, amount: Pence) -> F64 { F64(@thickness(amount)) / 10.0.powi(@places) }

// The thickness in pixels, with every digit.
pub fn Scale.exact_pixels(self, amount: Pence) -> Text {
  digits = "{@thickness(amount)}".pad_start(@places + 1, '0')
  point = digits.size - @places
  if @places == 0 { digits } else { "{digits[..point]}.{digits[point..]}" }
}
