// Lays out bills as truffles, with the threads that feed them and that they feed.
import ./geometry { Point, chain, curve, heading, point, sample, steps_in, straight }
import ./lettering { Label, Line, PlacedLabel, wrap }
import ./money { Currency, Pence }
import ./party { Bill, Person }
import ./scale { Scale }
import ./tracks { Bed, Bundles, Track, pitch, slack, sway, swayed, turning_height, turning_room }

// A path runs the way that the money goes.
pub data Thread { person: Person, amount: Pence, path: List<Point> }

pub data Truffle {
  what: Text,
  label: PlacedLabel,
  radii: Point,
  feed: Thread,
  shares: List<Thread>,
}

// A truffle is a superellipse, squarer than an ellipse so that its label fits snugly.
pub const squareness = 2.6

// A thread that has a track, but no path yet.
data Strand { person: Person, amount: Pence, track: Track }

// A truffle lies in a gap beside its payer's column. `fans` has the shares that leave on its left
// and those on its right, nearest first.
data Seat {
  what: Text,
  label: Label,
  radii: Point,
  gap: Size,
  feed: Strand,
  fans: List<List<Strand>>,
  taken_left: F64,
  taken_right: F64,
}

// Which tracks some bills need. That decides how far apart the trees stand.
pub type Plan { pub readonly bundles: Bundles, seats: List<Seat> }

// `column_of` gives each person's column.
pub fn Plan.new(
  bills: [Bill],
  column_of: [Size],
  columns: Size,
  currency: Currency,
  scale: Scale,
) -> Plan {
  var bundles = Bundles.new(columns), seats = List<Seat>()
  for bill in reverse bills {
    gap = choose_gap(bill, column_of, columns, seats.last()?.gap)
    var fans: List<List<Strand>> = [[], []]
    for share in bill.shares.sorted_by(share => (column_of[share.person] - gap).abs()) {
      width = scale.pixels(share.amount)
      track = bundles.add(column_of[share.person], gap, width, room: width)
      fans[if track.column <= gap { 0 } else { 1 }].push(Strand {
        person: share.person,
        amount: share.amount,
        track,
      })
    }

    feed_width = scale.pixels(bill.amount)
    track = bundles.add(column_of[bill.payer], gap, feed_width, room: feed_width)
    label = label_for(bill, currency)
    seats.push(Seat {
      what: bill.what,
      label,
      radii: radii(label, max(fan_height(fans[0]), fan_height(fans[1])), track.width),
      gap,
      feed: Strand { person: bill.payer, amount: bill.amount, track },
      fans,
      taken_left: bundles.right[gap],
      taken_right: bundles.left[gap + 1],
    })
  }

  Plan { bundles, seats: seats.reversed() }
}

fn label_for(bill: Bill, currency: Currency) -> Label {
  var lines = wrap(bill.what, 31.0, 156.0) + wrap(currency.format(bill.amount), 31.0, 300.0)

  // Thin threads look alike, so they can't be relied on to show this.
  if bill.is_uneven() { lines.push(Line { text: "split unevenly", size: 24.0 }) }
  Label.new(lines)
}

// Picks the side of the payer that the sharers are on. If they're on both, it avoids lying right
// over the next truffle down.
fn choose_gap(bill: Bill, column_of: [Size], columns: Size, next_gap: Size?) -> Size {
  payer = column_of[bill.payer]
  if payer == 0 { return 0 }
  if payer == columns - 1 { return payer - 1 }
  has_left = bill.shares.any(share => column_of[share.person] < payer)
  has_right = bill.shares.any(share => column_of[share.person] > payer)
  is_left = if has_left == has_right { next_gap != payer - 1 } else { has_left }
  if is_left { payer - 1 } else { payer }
}

fn fan_height(fan: [Strand]) -> F64 { fan.sum(strand => pitch(strand.track.width)) }

// Large enough to hold the label and the ends of its threads, and never much longer than it's tall.
fn radii(label: Label, fan_height: F64, feed_width: F64) -> Point {
  width = 0.62 * label.width + 18.0
  height = max(
    0.62 * label.height + max(14.0, 0.36 * feed_width),
    0.62 * fan_height + 0.25 * feed_width + 8.0,
  )
  point(max(width, 0.8 * height), max(height, 0.55 * width))
    .shifted(0.15 * feed_width, 0.2 * feed_width)
}

// How far from a truffle's centre the tracks have to stay.
fn Seat.half_room(self) -> F64 { @radii.x + 36.0 + slack(@radii).x }

// How far apart the columns on each side of a gap have to be.
pub fn Plan.spacing(self, gap: Size) -> F64 {
  var spacing = @bundles.taken(gap) + turning_room
  for seat in @seats {
    if seat.gap == gap {
      spacing = max(spacing, seat.taken_left + seat.taken_right + 2.0 * seat.half_room())
    }
  }

  spacing
}

// Buries each truffle as high in the bed as it fits.
pub fn Plan.bury(self, edit bed: Bed) -> List<Truffle> {
  var truffles = List<Truffle>()
  for seat in @seats {
    // A thick feed has to be well past the thread above before it turns, or it would graze it.
    bed.floor[seat.gap] += 0.4 * seat.feed.track.width
    var y = bed.top
    for (gap, above, _) in seat.footprint() { y = max(y, bed.floor[gap] + above) }
    truffles.push(seat.grow(bed, point(seat.x(bed), y)))
    for (gap, _, below) in seat.footprint() { bed.floor[gap] = y + below }
  }

  truffles
}

// A truffle keeps close to its payer, so that its feed comes down steeply.
fn Seat.x(self, bed: Bed) -> F64 {
  leftmost = bed.columns[@gap] + @taken_left + @half_room()
  rightmost = bed.columns[@gap + 1] - @taken_right - @half_room()
  if @feed.track.column == @gap { leftmost } else { rightmost }
}

// How much further a fan spreads once it has left its truffle.
const fan_spread = 34.0

// Each gap that the bill reaches into, with the room it needs above and below the truffle's centre.
fn Seat.footprint(self) -> List<(Int, F64, F64)> {
  var needs = List<(Int, F64, F64)>(), below = @radii.y + slack(@radii).y + 10.0
  for fan in @fans {
    farthest = fan.last() else continue
    half = fan_height(fan) / 2.0
    fan_below = half + spread(fan, fan.size - 1) + 10.0
    below = max(below, fan_below)
    for gap in min(farthest.track.gap(), @gap)..=max(farthest.track.gap(), @gap) {
      if gap != @gap { needs.push((gap, half + turning_height, fan_below)) }
    }
  }

  needs + [(@gap, @radii.y + slack(@radii).y + 54.0 + 0.85 * @feed.track.width, below)]
}

fn spread(fan: [Strand], position: Int) -> F64 {
  F64(position) * min(12.0, fan_spread / F64(fan.size))
}

fn Seat.grow(self, bed: Bed, centre: Point) -> Truffle {
  label = @label.at(sway(centre))
  var shares = List<Thread>()
  for fan in @fans {
    var y = centre.y - fan_height(fan) / 2.0
    for position, strand in fan {
      start = point(centre.x, y + pitch(strand.track.width) / 2.0)
      y += pitch(strand.track.width)
      shares.push(
        strand.thread(@share_path(bed, start, strand.track, spread(fan, position)), label)
      )
    }
  }

  feed = @feed.thread(@feed_path(bed, centre), label)
  Truffle {
    what: @what,
    label,
    radii: @radii,
    feed: Thread { ..feed, path: feed.path.reversed() },
    shares,
  }
}

// Leaves the truffle level, dips by `dip`, and runs on to its track.
fn Seat.share_path(self, bed: Bed, start: Point, track: Track, dip: F64) -> List<Point> {
  outward = -track.side()
  rind = start.shifted(outward * 0.75 * @radii.x, 0.0)
  inside = sample(steps_in(@radii.x, 4.0), t => start.towards(rind, t))
  if track.gap() == @gap { return chain([inside, bed.climb(rind, track)]) }

  dipped = point(bed.columns[if outward < 0.0 { @gap } else { @gap + 1 }], rind.y + dip)
  handle = 0.4 * (dipped.x - rind.x)
  turn = point(bed.turn_x(track), dipped.y)
  chain([
    inside,
    curve(rind, rind.shifted(handle, 0.0), dipped.shifted(-handle, 0.0), dipped),
    straight(dipped, turn),
    bed.climb(turn, track),
  ])
}

// Leaves by the truffle's shoulder, above any share, and climbs to the payer's root.
fn Seat.feed_path(self, bed: Bed, centre: Point) -> List<Point> {
  track = @feed.track
  shoulder = centre.shifted(-track.side() * 0.3 * @radii.x, -0.9 * @radii.y)
  end = bed.turn_end(track, centre.y - @radii.y)
  rise = shoulder.y - end.y
  chain([
    sample(steps_in(@radii.y, 2.0), t => centre.towards(shoulder, t)),
    curve(
      shoulder,
      shoulder.plus(heading(centre, shoulder).times(0.55 * rise)),
      end.shifted(0.0, 0.55 * rise),
      end,
    ),
    straight(end, bed.tip(track)),
  ])
}

// Takes a path from the middle of a truffle, and cuts off the part that would touch the label. The
// truffle's body hides the cut.
fn Strand.thread(self, from_middle: [Point], label: PlacedLabel) -> Thread {
  path = swayed(from_middle)
  keep_out = label.bounds().grown(3.0)
  half = @track.width / 2.0
  var start = 0
  for at in 0..path.size - 1 {
    if not keep_out.grown(half).holds(path[at]) { continue }
    across = heading(path[at], path[at + 1]).across().times(half)
    edge = sample(steps_in(@track.width, 2.0), t => path[at].plus(across.times(2.0 * t - 1.0)))
    if edge.any(spot => keep_out.holds(spot)) { start = at + 1 }
  }

  Thread { person: @person, amount: @amount, path: path[start..] }
}
