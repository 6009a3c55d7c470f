import ./invent
import ./settle

test "a decoration is never put on a label, a thread or a cord" {
  party = invent.party(each(0..3))
  layout = Layout.new(party, settle.repayments(party))
  paths = layout.truffles.flat_map(
    truffle => truffle.feed.path + truffle.shares.flat_map(each => each.path)
  ) + layout.cords.flat_map(cord => cord.path)
  var clearings = Clearings.around(layout), rng = random.new(0), found = 0
  for _ in 0..300 {
    at = clearings.find(edit rng, layout.bounds(), 20.0, 1) else continue
    found += 1
    box = Rect.around(at, 40.0, 40.0)
    expect not layout.labels().any(label => label.bounds().overlaps(box))
    expect not paths.any(spot => box.holds(spot))
  }

  expect found > 20
}
