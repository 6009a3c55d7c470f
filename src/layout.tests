// Checks the finished layout by plain geometry, knowing nothing of how it was routed.
import ./bands { Band }
import ./invent
import ./parties { Headcount, Purchase, Purchases, Wording, party_named }
import ./settle
import ./truffles { Thread }

fn band(layout: Layout, thread: Thread) -> Band {
  Band { path: thread.path, width: layout.scale.pixels(thread.amount) }
}

// A cord counts as being as wide as its sugar cubes.
fn bands_of(layout: Layout) -> List<Band> {
  layout.truffles.flat_map(
    truffle => ([truffle.feed] + truffle.shares).map(each => band(layout, each))
  )
    + layout.cords.map(cord => Band {
      path: cord.path,
      width: 2.0 * cords.cube_radius(layout.scale.pixels(cord.repayment.amount)),
    })
}

fn covers(truffle: Truffle, at: Point) -> Bool {
  offset = at.minus(truffle.label.centre)
  (offset.x / truffle.radii.x).abs().pow(truffles.squareness)
      + (offset.y / truffle.radii.y).abs().pow(truffles.squareness)
    <= 1.0
}

fn body(truffle: Truffle) -> Rect {
  Rect.around(truffle.label.centre, 2.0 * truffle.radii.x, 2.0 * truffle.radii.y)
}

fn expect_clear_labels(layout: Layout) {
  boxes = layout.labels().map(label => label.bounds())
  all = bands_of(layout)
  for at, box in boxes {
    expect not all.any(each => each.touches(box))
    expect not boxes[..at].any(other => other.overlaps(box))
  }
}

fn expect_no_tangles(layout: Layout) {
  all = bands_of(layout)
  for at, each in all {
    for other in all[..at] {
      expect each.tangle(other, spot => layout.truffles.any(truffle => covers(truffle, spot)))
        is none
    }
  }

  for at, truffle in layout.truffles {
    for other in layout.truffles[..at] + layout.truffles[at + 1..] {
      expect not ([other.feed] + other.shares).any(
        each => band(layout, each).touches(body(truffle))
      )
    }
  }
}

// Whether a root of this person's runs from their taproot to this point.
fn is_root_tip(layout: Layout, person: Person, at: Point) -> Bool {
  stand = layout.stands.first_where(stand => stand.tree.person == person) else return false
  layout.roots.any(root => {
    is_own = stand.taproot.any(spot => spot.distance(root.path[0]) < 40.0)
    is_own and root.path[root.path.size - 1].distance(at) < 1.0
  })
}

fn expect_right_ends(party: Party, layout: Layout) {
  expect layout.truffles.size == party.bills.size
  for at, bill in party.bills {
    truffle = layout.truffles[at]
    feed = truffle.feed
    expect (truffle.what, feed.person, feed.amount) == (bill.what, bill.payer, bill.amount)
    expect is_root_tip(layout, bill.payer, feed.path[0])
      and covers(truffle, feed.path[feed.path.size - 1])
    expect truffle.shares.map(each => (each.person, each.amount)).sorted()
      == bill.shares.map(each => (each.person, each.amount)).sorted()
    for share in truffle.shares {
      expect covers(truffle, share.path[0])
        and is_root_tip(layout, share.person, share.path[share.path.size - 1])
    }
  }
}

fn expect_right_cords(repayments: [Repayment], layout: Layout) {
  expect layout.cords.size == repayments.size
  for repayment in repayments {
    cord = layout.cords.first_where(cord => cord.repayment == repayment) else panic("it has a cord")
    expect is_root_tip(layout, repayment.from, cord.path[0])
    expect is_root_tip(layout, repayment.to, cord.path[cord.path.size - 1])
    top = geometry.bounds_of(cord.path).top
    expect layout.truffles.all(truffle => body(truffle).bottom < top)
  }
}

fn expect_readable(party: Party) {
  layout = Layout.new(party, settle.repayments(party))
  expect_right_ends(party, layout)
  expect_right_cords(settle.repayments(party), layout)
  expect_clear_labels(layout)
  expect_no_tangles(layout)
}

// Everyone has the same name, since the layout tells people apart by their place in the party.
fn namesakes(people: Int, name: Wording, purchases: [Purchase]) -> Party {
  party_named(List.filled(people, "{name.text}"), purchases)
}

test "any party is readable" (people: Headcount, name: Wording, purchases: Purchases) {
  set_time_limit(120s)
  expect_readable(namesakes(people, name, purchases))
}

test "an invented party is readable" { expect_readable(invent.party(each(0..30))) }

test "a cord keeps clear of a very tall label" {
  expect_readable(namesakes(7, :long, [
    Purchase { what: :unbroken, amount: 2, payer: 0, sharers: 48 },
  ]))
}

test "the thickest cord keeps clear of its label" {
  // Each extra bill moves the cord to a different part of the sway.
  free = List.filled(each(0..24), Purchase { what: :short, amount: 0, payer: 0, sharers: 0 })
  expect_readable(
    namesakes(
      4,
      :short,
      free + [
        Purchase { what: :short, amount: 2, payer: 3, sharers: 4 },
        Purchase { what: :long, amount: 2, payer: 3, sharers: 4 },
      ],
    )
  )
}

test "the thickest feed doesn't turn along a thread that has just crossed it" {
  expect_readable(namesakes(7, :usual, [
    Purchase { what: :typeset, amount: 0, payer: 0, sharers: 8 },
    Purchase { what: :typeset, amount: 1, payer: 0, sharers: 0 },
    Purchase { what: :short, amount: 86, payer: 3, sharers: 2 },
  ]))
}

test "the thickest feed reaches a wide truffle" {
  expect_readable(namesakes(2, :usual, [
    Purchase { what: :usual, amount: 1, payer: 0, sharers: 0 },
    Purchase { what: :typeset, amount: 2_588_235_295, payer: 21, sharers: 89 },
  ]))
}

test "the thickest feed keeps clear of the payer's own share, wherever it lies in the sway" {
  // The penny makes the scale as large as it gets.
  above =
    List.filled(each(1..8), Purchase { what: each(:short, :long), amount: 1, payer: 0, sharers: 1 })
  own = Purchase { what: each(:short, :typeset), amount: 86, payer: 1, sharers: 2 }
  expect_readable(namesakes(2, each(:short, :unbroken), above + [own]))
}

test "a crowd is readable" {
  set_time_limit(120s)
  purchases =
    List.filled_by(3, at => Purchase { what: :usual, amount: 9000, payer: u8(at * 7), sharers: 0 })
  expect_readable(namesakes(40, :usual, purchases))
}

test "a long holiday is laid in beds, so that no thread is very long" {
  party = namesakes(5, :usual, List.filled_by(41, at => Purchase {
    what: :usual,
    amount: u32(500 + 90 * at),
    payer: u8(at),
    sharers: u8(at * 5),
  }))

  expect_readable(party)
  layout = Layout.new(party, settle.repayments(party))
  expect layout.knots.count(knot => knot.person == 0) >= 5
  expect bands_of(layout).all(each => geometry.bounds_of(each.path).height() < 2200.0)
}
