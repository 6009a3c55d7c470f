// Checks the finished layout by plain geometry, knowing nothing of how it was routed.
import ./geometry { heading }
import ./invent
import ./party { Bill }
import ./settle
import ./truffles { Thread }

// A stretch of thread, as thick as it's drawn.
data Band { path: List<Point>, width: F64 }

fn band(layout: Layout, thread: Thread) -> Band {
  Band { path: thread.path, width: layout.scale.pixels(thread.amount) }
}

// A cord counts as being as wide as its sugar cubes.
fn bands(layout: Layout) -> List<Band> {
  layout.truffles.flat_map(
    truffle => ([truffle.feed] + truffle.shares).map(each => band(layout, each))
  )
    + layout.cords.map(cord => Band {
      path: cord.path,
      width: 2.0 * cords.cube_radius(layout.scale.pixels(cord.repayment.amount)),
    })
}

// Two convex shapes are apart if their shadows are apart along one of their edges' directions.
fn Band.touches(self, box: Rect) -> Bool {
  box_corners = [
    point(box.left, box.top),
    point(box.right, box.top),
    point(box.right, box.bottom),
    point(box.left, box.bottom),
  ]
  reach = box.grown(@width + 30.0)
  for at in 1..@path.size {
    (a, b) = (@path[at - 1], @path[at])
    if not reach.holds(a) { continue }
    along = heading(a, b)
    half = along.across().times(@width / 2.0 + 1.0)
    corners = [a.plus(half), a.minus(half), b.plus(half), b.minus(half)]
    is_apart = [point(1.0, 0.0), point(0.0, 1.0), along, along.across()].any(axis => {
      (ours, theirs) = (shadow(corners, axis), shadow(box_corners, axis))
      ours.right < theirs.left or theirs.right < ours.left
    })

    if not is_apart { return true }
  }

  false
}

fn shadow(corners: [Point], axis: Point) -> Rect {
  geometry.bounds_of(corners.map(at => point(at.x * axis.x + at.y * axis.y, 0.0)))
}

fn distance_to_segment(at: Point, a: Point, b: Point) -> F64 {
  (along, offset) = (heading(a, b), at.minus(a))
  at.distance(
    a.plus(along.times((offset.x * along.x + offset.y * along.y).clamp(0.0, a.distance(b))))
  )
}

// The eye loses a thread where another touches it while going nearly the same way. Returns such a
// place, unless it's hidden in a truffle's body.
fn Band.tangle(self, other: Band, hidden: [Truffle]) -> Point? {
  clearance = (@width + other.width) / 2.0 + 2.0
  reach = geometry.bounds_of(other.path).grown(clearance)
  for i in 1..@path.size {
    at = @path[i]
    if not reach.holds(at) { continue }
    for j in 1..other.path.size {
      (a, b) = (other.path[j - 1], other.path[j])
      if (a.x - at.x).abs() > clearance + 30.0 or (a.y - at.y).abs() > clearance + 30.0 { continue }
      if distance_to_segment(at, a, b) >= clearance { continue }
      (ours, theirs) = (heading(@path[i - 1], at), heading(a, b))
      is_square = (ours.x * theirs.x + ours.y * theirs.y).abs() < 0.71  // 45 degrees or more
      if not is_square and not hidden.any(truffle => covers(truffle, at)) { return at }
    }
  }

  none
}

fn covers(truffle: Truffle, at: Point) -> Bool {
  offset = at.minus(truffle.label.centre)
  (offset.x / truffle.radii.x).abs().pow(truffles.squareness)
      + (offset.y / truffle.radii.y).abs().pow(truffles.squareness)
    <= 1.0
}

fn body(truffle: Truffle) -> Rect {
  Rect.around(truffle.label.centre, 2.0 * truffle.radii.x, 2.0 * truffle.radii.y)
}

fn expect_clear_labels(layout: Layout) {
  boxes = layout.labels().map(label => label.bounds())
  all = bands(layout)
  for at, box in boxes {
    expect not all.any(each => each.touches(box))
    expect not boxes[..at].any(other => other.overlaps(box))
  }
}

fn expect_no_tangles(layout: Layout) {
  all = bands(layout)
  for at, each in all {
    for other in all[..at] { expect each.tangle(other, layout.truffles) is none }
  }

  for at, truffle in layout.truffles {
    for other in layout.truffles[..at] + layout.truffles[at + 1..] {
      expect not ([other.feed] + other.shares).any(
        each => band(layout, each).touches(body(truffle))
      )
    }
  }
}

// Whether a root of this person's runs from their taproot to this point.
fn is_root_tip(layout: Layout, person: Person, at: Point) -> Bool {
  stand = layout.stands.first_where(stand => stand.tree.person == person) else return false
  layout.roots.any(root => {
    is_own = stand.taproot.any(spot => spot.distance(root.path[0]) < 40.0)
    is_own and root.path[root.path.size - 1].distance(at) < 1.0
  })
}

fn expect_right_ends(party: Party, layout: Layout) {
  expect layout.truffles.size == party.bills.size
  for at, bill in party.bills {
    truffle = layout.truffles[at]
    feed = truffle.feed
    expect (truffle.what, feed.person, feed.amount) == (bill.what, bill.payer, bill.amount)
    expect is_root_tip(layout, bill.payer, feed.path[0])
      and covers(truffle, feed.path[feed.path.size - 1])
    expect truffle.shares.map(each => (each.person, each.amount)).sorted()
      == bill.shares.map(each => (each.person, each.amount)).sorted()
    for share in truffle.shares {
      expect covers(truffle, share.path[0])
        and is_root_tip(layout, share.person, share.path[share.path.size - 1])
    }
  }
}

fn expect_right_cords(repayments: [Repayment], layout: Layout) {
  expect layout.cords.size == repayments.size
  for repayment in repayments {
    cord = layout.cords.first_where(cord => cord.repayment == repayment) else panic("it has a cord")
    expect is_root_tip(layout, repayment.from, cord.path[0])
    expect is_root_tip(layout, repayment.to, cord.path[cord.path.size - 1])
    top = geometry.bounds_of(cord.path).top
    expect layout.truffles.all(truffle => body(truffle).bottom < top)
  }
}

fn expect_readable(party: Party) {
  layout = Layout.new(party, settle.repayments(party))
  expect_right_ends(party, layout)
  expect_right_cords(settle.repayments(party), layout)
  expect_clear_labels(layout)
  expect_no_tangles(layout)
}

table Wording | text: Str {
  short       | "I"
  usual       | "Plum cake"
  long        | "That enormous wheel of cheese which nobody could finish, and some crackers to go with it"
  unbroken    | "WWWWWWWWWWWWWWWWWWWWWWWWWWWWWWWWWWWWWWWW"
  typeset     | "寿司と天ぷら 🍣"
}

type Headcount = Int where 1 <= it <= 8

// Each bit of `sharers` is one person. If it names nobody, everyone shares.
data Purchase { what: Wording, amount: u32, payer: u8, sharers: u8 }
type Purchases = List<Purchase> where 1 <= it.size <= 18

fn party_of(people: Int, name: Wording, purchases: [Purchase]) -> Party {
  everyone = List.filled_by(people, person => Person(person))
  var party = Party.new(List.filled(people, "{name.text}"), :pound)
  for each in purchases {
    named = everyone.filter(person => ((Int(each.sharers) >> (person % 8)) & 1) == 1)
    party.add(
      Bill.split(
        each.what.text,
        each.amount,
        Int(each.payer) % people,
        if named.is_empty() { everyone } else { named },
      )
    )
  }

  party
}

test "any party is readable" (people: Headcount, name: Wording, purchases: Purchases) {
  set_time_limit(120s)
  expect_readable(party_of(people, name, purchases))
}

test "an invented party is readable" { expect_readable(invent.party(each(0..30))) }

test "a cord keeps clear of a very tall label" {
  expect_readable(party_of(7, :long, [
    Purchase { what: :unbroken, amount: 2, payer: 0, sharers: 48 },
  ]))
}

test "the thickest cord keeps clear of its label" {
  // Each extra bill moves the cord to a different part of the sway.
  free = List.filled(each(0..24), Purchase { what: :short, amount: 0, payer: 0, sharers: 0 })
  expect_readable(
    party_of(
      4,
      :short,
      free + [
        Purchase { what: :short, amount: 2, payer: 3, sharers: 4 },
        Purchase { what: :long, amount: 2, payer: 3, sharers: 4 },
      ],
    )
  )
}

test "the thickest feed doesn't turn along a thread that has just crossed it" {
  expect_readable(party_of(7, :usual, [
    Purchase { what: :typeset, amount: 0, payer: 0, sharers: 8 },
    Purchase { what: :typeset, amount: 1, payer: 0, sharers: 0 },
    Purchase { what: :short, amount: 86, payer: 3, sharers: 2 },
  ]))
}

test "the thickest feed reaches a wide truffle" {
  expect_readable(party_of(2, :usual, [
    Purchase { what: :usual, amount: 1, payer: 0, sharers: 0 },
    Purchase { what: :typeset, amount: 2_588_235_295, payer: 21, sharers: 89 },
  ]))
}

test "the thickest feed keeps clear of the payer's own share, wherever it lies in the sway" {
  // The penny makes the scale as large as it gets.
  above =
    List.filled(each(1..8), Purchase { what: each(:short, :long), amount: 1, payer: 0, sharers: 1 })
  own = Purchase { what: each(:short, :typeset), amount: 86, payer: 1, sharers: 2 }
  expect_readable(party_of(2, each(:short, :unbroken), above + [own]))
}

test "a crowd is readable" {
  set_time_limit(120s)
  purchases =
    List.filled_by(3, at => Purchase { what: :usual, amount: 9000, payer: u8(at * 7), sharers: 0 })
  expect_readable(party_of(40, :usual, purchases))
}

test "a long holiday is laid in beds, so that no thread is very long" {
  party = party_of(5, :usual, List.filled_by(41, at => Purchase {
    what: :usual,
    amount: u32(500 + 90 * at),
    payer: u8(at),
    sharers: u8(at * 5),
  }))

  expect_readable(party)
  layout = Layout.new(party, settle.repayments(party))
  expect layout.knots.count(knot => knot.person == 0) >= 5
  expect bands(layout).all(each => geometry.bounds_of(each.path).height() < 2200.0)
}

test "the checks notice a crossed label and a tangle" {
  level = Band { path: straight(point(0.0, 0.0), point(200.0, 0.0)), width: 10.0 }
  expect level.touches(Rect.around(point(100.0, 14.0), 4.0, 20.0))
  expect not level.touches(Rect.around(point(100.0, 17.0), 4.0, 20.0))
  expect level.tangle(
    Band { path: straight(point(0.0, -20.0), point(200.0, 20.0)), width: 1.0 },
    [],
  ) is not none
  expect level.tangle(
    Band { path: straight(point(99.0, -90.0), point(99.0, 90.0)), width: 1.0 },
    [],
  ) is none
}
