import ./settle

fn scale_for(amounts: [Pence]) -> Scale {
  var party = Party.new(["Ann", "Bob"], :pound)
  for amount in amounts { party.add(Bill.split("Tea", amount, 0, [1])) }
  Scale.fitting(party, settle.repayments(party))
}

expect scale_for([10_000]).exact_pixels(10_000) == "44.0000"
expect scale_for([10_000]).exact_pixels(1) == "0.0044"
expect scale_for([1]).exact_pixels(1) == "44"
expect scale_for([0]).exact_pixels(0) == "0"

test "the scale grows to show a small share, but only so far" {
  expect scale_for([10_000, 300]).pixels(300) >= faint
  expect 80.0 < scale_for([10_000, 1]).pixels(10_000) <= thickest
}

test "a repayment of many bills isn't too thick" {
  expect scale_for(List.filled(50, Pence(100))).pixels(5000) <= thickest
}

test "any amount has a sensible thickness, which is written as it is" (amount: Pence) {
  scale = scale_for([amount])
  if amount > 0 { expect 30.0 < scale.pixels(amount) <= thickest }
  written = scale.exact_pixels(amount).to_float() else panic("it's a number")
  expect (written - scale.pixels(amount)).abs() < 1e-9
}
