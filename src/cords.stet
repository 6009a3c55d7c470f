// Lays out repayments as cords, slung from the roots of one tree to those of another.
import ./geometry { Point, chain, point, straight }
import ./lettering { Label, PlacedLabel, wrap }
import ./party { Party }
import ./scale { Scale }
import ./settle { Repayment }
import ./tracks { Bed, Bundles, Track, pitch, slack, sway, swayed, turning_height, turning_room }

// The path runs from the one who pays, and the label hangs under it.
pub data Cord { repayment: Repayment, path: List<Point>, label: PlacedLabel }

// A sugar cube is a little wider than its cord.
pub fn cube_radius(cord_width: F64) -> F64 { 12.0 + 0.56 * cord_width }

// A cord that has its tracks, but no path yet.
data Sling { repayment: Repayment, from: Track, to: Track, label: Label }

fn Sling.first_gap(self) -> Int { min(@from.gap(), @to.gap()) }
fn Sling.last_gap(self) -> Int { max(@from.gap(), @to.gap()) }
fn Sling.label_gap(self) -> Int { (@first_gap() + @last_gap()) / 2 }

pub type Plan { pub readonly bundles: Bundles, slings: List<Sling> }

// Longer cords hang lower, so that they nest around shorter ones where they can.
pub fn Plan.new(
  party: Party,
  repayments: [Repayment],
  column_of: [Size],
  columns: Size,
  scale: Scale,
) -> Plan {
  var bundles = Bundles.new(columns), slings = List<Sling>()
  for repayment in repayments.sorted_by(
    each => -(column_of[each.from] - column_of[each.to]).abs()
  ) {
    (from, to) = (column_of[repayment.from], column_of[repayment.to])
    width = scale.pixels(repayment.amount)
    room = 2.0 * cube_radius(width)
    words = "{party.names[repayment.from]} pays {party.names[repayment.to]}"
    slings.push(Sling {
      repayment,
      from: bundles.add(from, min(from, to), width, room),
      to: bundles.add(to, min(from, to), width, room),
      label: Label.new(
        wrap(words, 31.0, 230.0) + wrap(party.currency.format(repayment.amount), 40.0, 300.0)
      ),
    })
  }

  Plan { bundles, slings: slings.reversed() }
}

// How far apart the columns on each side of a gap have to be.
pub fn Plan.spacing(self, gap: Size) -> F64 {
  var room = turning_room
  for sling in @slings {
    if sling.label_gap() == gap {
      room = max(room, sling.label.width + 2.0 * (10.0 + slack(sling.label.radii()).x))
    }
  }

  @bundles.taken(gap) + room
}

// Hangs each cord as high in the bed as it fits.
pub fn Plan.hang(self, edit bed: Bed) -> List<Cord> {
  var cords = List<Cord>()
  for sling in @slings {
    half = pitch(2.0 * cube_radius(sling.from.width)) / 2.0 + 4.0
    var y = bed.top
    for gap in sling.first_gap()..=sling.last_gap() {
      is_end = gap == sling.first_gap() or gap == sling.last_gap()
      y = max(y, bed.floor[gap] + half + if is_end { turning_height + half } else { 8.0 })
    }

    path = swayed(sling.path(bed, y))
    for gap in sling.first_gap()..=sling.last_gap() { bed.floor[gap] = y + half }

    gap = sling.label_gap()
    reach = sling.label.height / 2.0 + slack(sling.label.radii()).y
    centre = point(bed.middle(gap), y + half + reach)
    bed.floor[gap] = centre.y + reach
    cords.push(Cord { repayment: sling.repayment, path, label: sling.label.at(sway(centre)) })
  }

  cords
}

fn Sling.path(self, bed: Bed, y: F64) -> List<Point> {
  // Between neighbours there's no level stretch, and the two turns meet.
  middle = (bed.tip(@from).x + bed.tip(@to).x) / 2.0
  [start, end] = [@from, @to].map(
    track => point(if @from.gap() == @to.gap() { middle } else { bed.turn_x(track) }, y)
  ) else panic("a cord has two ends")
  chain([bed.climb(start, @from).reversed(), straight(start, end), bed.climb(end, @to)])
}
