// Gives each person a tree: its place in the row, its colour, and the shape and size of its crown.
import math { pi, tau }
import ./geometry { Point, area_of, bounds_of, point, sample }
import ./lettering { Label, wrap }
import ./party { Party, Person }

pub type Species = oak | birch | pine | apple | willow | maple

pub data Tree {
  person: Person,
  colour: Text,
  species: Species,
  crown: List<Point>,  // an outline, measured from the foot of the trunk
  label: Label,
}

const smallest_crown = pi * 62.0 * 62.0
const largest_crown = pi * 180.0 * 180.0

// Returns the trees from left to right. The biggest spenders stand in the middle, which keeps the
// thickest threads short.
pub fn plant(party: Party) -> List<Tree> {
  paid = List.filled_by(party.names.size, person => party.paid(person))
  most = max(paid.max() else 0, 1)
  ranked = List.filled_by(paid.size, person => Person(person)).sorted_by(person => -paid[person])
  var trees = List<Tree>()
  for rank, person in ranked {
    species = if rank == 0 { :oak } else { Species.all[1 + (rank - 1) % (Species.all.size - 1)] }
    area = smallest_crown + (largest_crown - smallest_crown) * F64(paid[person]) / F64(most)
    spending = "paid {party.currency.format(paid[person])}"
    label = Label.new(wrap(party.names[person], 46.0, 230.0) + wrap(spending, 28.0, 230.0))
    tree = Tree { person, colour: colour(rank), species, crown: crown(species, area), label }
    trees.insert(if rank % 2 == 0 { 0 } else { trees.size }, tree)
  }

  trees
}

pub fn Tree.half_width(self) -> F64 { max(bounds_of(@crown).width(), @label.width) / 2.0 }

pub fn Tree.label_centre(self, foot: Point) -> Point {
  foot.shifted(0.0, bounds_of(@crown).top - 12.0 - @label.height / 2.0)
}

pub fn Tree.trunk_width(self) -> F64 { 8.0 + area_of(@crown).sqrt() * 0.12 }

const chalk_box: List<Text> = [
  "#ffab4d", "#6ec6ff", "#7fdc8b", "#ff8fb8", "#b79bff", "#e4e85c", "#ff6b5e", "#4fe0d2", "#e879f0",
  "#c2cbd6",
]

// When the box runs out, hues step by the golden angle, which keeps them as far apart as it can.
// Any darker, and the blues would be lost on the slate.
fn colour(rank: Size) -> Text {
  if rank < chalk_box.size { return chalk_box[rank] }
  "hsl({(F64(rank) * 137.508 % 360.0).to_fixed(1)},70%,{[66, 82, 74][rank % 3]}%)"
}

// Every species is scaled to cover exactly `area`, so a wide one can't outdo a bigger spender's.
fn crown(species: Species, area: F64) -> List<Point> {
  shape = silhouette(species)
  factor = (area / area_of(shape)).sqrt()
  trunk_height = 58.0 + area.sqrt() * 0.16
  bottom = bounds_of(shape).bottom
  shape.map(at => point(at.x * factor, (at.y - bottom) * factor - trunk_height))
}

fn silhouette(species: Species) -> List<Point> {
  match species {
    :oak => cloud(13, 0.15, 1.3)
    :birch => cloud(11, 0.12, 0.8)
    :apple => cloud(9, 0.13, 1.08)
    :maple => closed(
      sample(120, t => geometry.polar(1.0 - 0.2 * (t * pi * 15.0).sin().abs(), t * tau - pi / 2.0))
    )
    :pine => mirrored([
      (0.0, -1.25),
      (0.36, -0.62),
      (0.2, -0.65),
      (0.6, -0.08),
      (0.36, -0.13),
      (0.84, 0.48),
      (0.55, 0.42),
      (1.02, 0.98),
      (0.0, 0.9),
    ])
    :willow => {
      dome = sample(40, t => point(-(t * pi).cos(), 0.5 - 1.45 * (t * pi).sin().abs().pow(0.55)))
      hem = sample(
        18,
        t => point(1.0 - 2.0 * t, 0.5 + 0.3 * (t * pi * 9.0).sin().abs() - 0.3 * (t * pi).sin()),
      )
      closed(dome + hem)
    }
  }
}

// A billowing outline, a little flatter underneath.
fn cloud(lobes: Int, depth: F64, stretch: F64) -> List<Point> {
  closed(sample(lobes * 10, t => {
    swell = 1.0 + depth * (t * pi * F64(lobes)).sin().abs() + 0.04 * (t * tau * 3.0 + 1.0).sin()
    at = geometry.polar(swell, t * tau)
    point(at.x * stretch, if at.y > 0.0 { at.y * 0.72 } else { at.y })
  }))
}

fn mirrored(right_half: [(F64, F64)]) -> List<Point> {
  right_half.map(((x, y)) => point(x, y)) + right_half.reversed().map(((x, y)) => point(-x, y))
}

fn closed(outline: [Point]) -> List<Point> { outline + [outline[0]] }
