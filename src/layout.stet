// Decides where everything that carries meaning goes. The ground is at y = 0.
import ./geometry { Point, Rect, point, straight }
import ./grove { Tree }
import ./lettering { PlacedLabel }
import ./party { Party, Person }
import ./scale { Scale }
import ./settle { Repayment }
import ./tracks { Bed, swayed }
import ./truffles { Truffle }

// A tree in its place.
pub data Stand { tree: Tree, foot: Point, name: PlacedLabel, taproot: List<Point> }

// A root runs from a tree to the end of one thread, which is `width` thick.
pub data Root { person: Person, path: List<Point>, width: F64 }

pub data Layout {
  scale: Scale,
  stands: List<Stand>,    // from left to right
  column_of: List<Size>,  // each person's place in `stands`
  roots: List<Root> = [],
  truffles: List<Truffle> = [],  // one for each bill, in order
}

pub fn Layout.new(party: Party, repayments: [Repayment]) -> Layout {
  trees = grove.plant(party)
  scale = Scale.fitting(party, repayments)
  var column_of = List.filled(trees.size, Size(0))
  for column, tree in trees { column_of[tree.person] = column }

  // A lone tree gets an empty column beside it, so that its truffles have a gap to lie in.
  column_count = max(trees.size, 2)
  plan = truffles.Plan.new(party.bills, column_of, column_count, party.currency, scale)
  var columns: List<F64> = [0.0]
  for gap in 0..column_count - 1 {
    crowns = trees[gap..].first_items(2).sum(tree => tree.half_width()) + 70.0
    columns.push(columns[gap] + max(crowns, plan.spacing(gap)))
  }

  var layout = Layout { scale, stands: [], column_of }
  var bed = Bed.new(columns, plan.bundles, 0.0)
  layout.truffles.append(plan.bury(edit bed))
  layout.roots.append(roots_of(bed, trees))

  for column, tree in trees {
    taproot = swayed(straight(point(columns[column], 0.0), point(columns[column], bed.bottom())))
    name = tree.label.at(tree.label_centre(taproot[0]))
    layout.stands.push(Stand { tree, foot: taproot[0], name, taproot })
  }

  layout
}

fn roots_of(bed: Bed, trees: [Tree]) -> List<Root> {
  bed.bundles.tracks.map(track => Root {
    person: trees[track.column].person,
    path: swayed(bed.root(track)),
    width: track.width,
  })
}

pub fn Layout.colour(self, person: Person) -> Str { @stands[@column_of[person]].tree.colour }

pub fn Layout.labels(self) -> List<PlacedLabel> {
  @stands.map(stand => stand.name) + @truffles.map(truffle => truffle.label)
}

// The smallest box around it all.
pub fn Layout.bounds(self) -> Rect {
  var points = List<Point>()
  for stand in @stands {
    points.extend(stand.tree.crown.map(at => at.plus(stand.foot)) + stand.taproot)
  }

  for truffle in @truffles {
    points.extend([
      truffle.label.centre.plus(truffle.radii),
      truffle.label.centre.minus(truffle.radii),
    ])
  }

  for label in @labels() {
    bounds = label.bounds()
    points.extend([point(bounds.left, bounds.top), point(bounds.right, bounds.bottom)])
  }

  geometry.bounds_of(points)
}
