fn sharers_with(stakes: [Stake]) -> List<Sharer> {
  List.filled_by(stakes.size, person => Sharer { person, stake: stakes[person] })
}

// Each person's share, in their own order.
fn amounts(amount: Pence, stakes: [Stake]) -> List<Int> {
  divide(amount, sharers_with(stakes)).sorted_by(share => share.person).map(share => share.amount)
}

fn times(count: Int) -> Stake { :portions(count * one_portion) }

expect amounts(1700, [times(7), times(7), times(3)]) == [700, 700, 300]
expect amounts(100, [times(1), :exact(40), :portions(50)]) == [40, 40, 20]
expect amounts(50, [:exact(20), :exact(30)]) == [20, 30]

test "no portions is no share, but a rest of nothing is still divided" {
  expect amounts(50, [times(0), times(1)]) == [50]
  expect amounts(50, [:exact(50), times(1), :exact(0)]) == [50, 0, 0]
}

test "odd pennies go to the largest fractions, and then to the first" {
  expect amounts(100, [times(4), times(2), times(1)]) == [57, 29, 14]
  expect amounts(2, [times(1), times(3)]) == [1, 1]
  expect amounts(2, [times(3), times(1)]) == [2, 0]
  expect amounts(4, [:exact(1), times(2), times(1), times(1), times(2)]) == [1, 1, 1, 0, 1]
}

test "the largest bill is divided exactly" {
  expect amounts(Int.max_value(), [times(10_000), :portions(999_999), :portions(1), :exact(7)])
    == [4_611_686_018_427_387_900, 4_611_681_406_741_369_473, 4_611_686_018_427, 7]
}

test "stakes that don't fit the amount say by how much" {
  most = Int.max_value()
  expect misfit(50, sharers_with([:exact(20), :exact(31), times(1)])) == :over(1)
  expect misfit(50, sharers_with([:exact(20), :exact(26), times(0)])) == :short(4)
  expect misfit(0, sharers_with([:exact(most), :exact(most)])) == :over(i128(most) * 2)
  expect misfit(each(0, 50), sharers_with([times(0), times(0)])) == :nobody
}
