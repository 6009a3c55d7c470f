// Decides where everything that carries meaning goes. The ground is at y = 0.
import ./cords { Cord }
import ./geometry { Point, Rect, point, straight }
import ./grove { Tree }
import ./lettering { Label, PlacedLabel, wrap }
import ./party { Party, Person }
import ./scale { Scale }
import ./settle { Repayment }
import ./tracks { Bed, slack, sway, swayed }
import ./truffles { Truffle }

// A tree in its place.
pub data Stand { tree: Tree, foot: Point, name: PlacedLabel, taproot: List<Point> }

// A root runs from a tree to the end of one thread, which is `width` thick.
pub data Root { person: Person, path: List<Point>, width: F64 }

// A swelling on a taproot, which says whose it is. A new fan of roots grows from under it.
pub data Knot { person: Person, label: PlacedLabel }

pub data Layout {
  scale: Scale,
  stands: List<Stand>,    // from left to right
  column_of: List<Size>,  // each person's place in `stands`
  roots: List<Root> = [],
  knots: List<Knot> = [],
  truffles: List<Truffle> = [],  // one for each bill, in order
  cords: List<Cord> = [],
}

// With more bills than this in one bed, its bundles of threads would be too wide and long to
// follow.
const bills_per_bed = 8

pub fn Layout.new(party: Party, repayments: [Repayment]) -> Layout {
  trees = grove.plant(party)
  scale = Scale.fitting(party, repayments)
  var column_of = List.filled(trees.size, Size(0))
  for column, tree in trees { column_of[tree.person] = column }

  // A lone tree gets an empty column beside it, so that its truffles have a gap to lie in.
  column_count = max(trees.size, 2)
  beds = max(party.bills.size.ceil_div(bills_per_bed), 1)
  plans = List.filled_by(beds, bed => {
    bills = party.bills[party.bills.size * bed / beds..party.bills.size * (bed + 1) / beds]
    truffles.Plan.new(bills, column_of, column_count, party.currency, scale)
  })

  names = trees.map(tree => Label.new(wrap(party.names[tree.person], 34.0, 170.0)))
  cord_plan = cords.Plan.new(party, repayments, column_of, column_count, scale)
  balances = party.balances()
  verdicts = List.filled_by(trees.size, column => {
    Label.new(
      names[column].lines + wrap(verdict(party, balances[trees[column].person]), 26.0, 230.0)
    )
  })

  var columns: List<F64> = [0.0]
  for gap in 0..column_count - 1 {
    var spacing = trees[gap..].first_items(2).sum(tree => tree.half_width()) + 90.0
    for plan in plans { spacing = max(spacing, plan.spacing(gap)) }
    knots = verdicts[gap..].first_items(2).sum(label => label.width / 2.0 + knot_padding) + 40.0
    columns.push(columns[gap] + max(max(spacing, knots), cord_plan.spacing(gap)))
  }

  var layout = Layout { scale, stands: [], column_of }, depth = 0.0
  for at, plan in plans {
    if at > 0 { depth = layout.tie_knots(trees, names, columns, depth) }
    var bed = Bed.new(columns, plan.bundles, depth)
    layout.truffles.append(plan.bury(edit bed))
    layout.roots.append(roots_of(bed, trees))
    depth = bed.bottom()
  }

  depth = layout.tie_knots(trees, verdicts, columns, depth)
  var deepest = Bed.new(columns, cord_plan.bundles, depth)
  layout.cords = cord_plan.hang(edit deepest)
  layout.roots.append(roots_of(deepest, trees))

  for column, tree in trees {
    taproot = swayed(straight(point(columns[column], 0.0), point(columns[column], depth)))
    name = tree.label.at(tree.label_centre(taproot[0]))
    layout.stands.push(Stand { tree, foot: taproot[0], name, taproot })
  }

  layout
}

fn verdict(party: Party, balance: Int) -> Text {
  amount = party.currency.format(balance.abs())
  if balance == 0 {
    "is square"
  } else if balance < 0 {
    "owes {amount}"
  } else {
    "is owed {amount}"
  }
}

const knot_padding = 14.0

pub fn Knot.bounds(self) -> Rect { @label.bounds().grown(knot_padding) }

// Adds a row of knots below `depth`, and returns the depth at which their roots start.
fn Layout.tie_knots(edit self, trees: [Tree], labels: [Label], columns: [F64], depth: F64) -> F64 {
  var height = 0.0, width = 0.0
  for label in labels {
    height = max(height, label.height)
    width = max(width, label.width)
  }

  bottom = depth + slack(point(width / 2.0, height / 2.0)).y + height + 2.0 * knot_padding + 10.0
  for column, label in labels {
    centre = point(columns[column], bottom - knot_padding - label.height / 2.0)
    @knots.push(Knot { person: trees[column].person, label: label.at(sway(centre)) })
  }

  bottom - knot_padding / 2.0
}

fn roots_of(bed: Bed, trees: [Tree]) -> List<Root> {
  bed.bundles.tracks.map(track => Root {
    person: trees[track.column].person,
    path: swayed(bed.root(track)),
    width: track.width,
  })
}

pub fn Layout.colour(self, person: Person) -> Str { @stands[@column_of[person]].tree.colour }

pub fn Layout.labels(self) -> List<PlacedLabel> {
  @stands.map(stand => stand.name)
    + @truffles.map(truffle => truffle.label)
    + @knots.map(knot => knot.label)
    + @cords.map(cord => cord.label)
}

// The smallest box around it all.
pub fn Layout.bounds(self) -> Rect {
  var points = List<Point>()
  for stand in @stands {
    points.extend(stand.tree.crown.map(at => at.plus(stand.foot)) + stand.taproot)
  }

  for truffle in @truffles {
    points.extend([
      truffle.label.centre.plus(truffle.radii),
      truffle.label.centre.minus(truffle.radii),
    ])
  }

  for cord in @cords { points.extend(cord.path) }
  for label in @labels() {
    bounds = label.bounds()
    points.extend([point(bounds.left, bounds.top), point(bounds.right, bounds.bottom)])
  }

  geometry.bounds_of(points)
}
