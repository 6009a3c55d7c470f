// Chalks a tree above the ground.
import markup
import random { Rng }
import ./chalk { between }
import ./geometry { Point, Rect, bounds_of, curve, point }
import ./grove { Species, Tree }

pub const bark = "#d8c6a5"

pub fn draw(edit rng: Rng, tree: Tree, foot: Point) -> List<Html> {
  crown = tree.crown.map(at => at.plus(foot))
  bounds = bounds_of(crown)
  var shapes: List<Html> = [chalk.part("trunk", trunk(edit rng, tree, foot, bounds.centre().y))]
  shapes.push(chalk.fill(crown, chalk.slate))
  shapes.push(chalk.fill(crown, tree.colour, 0.16))
  shapes.push(chalk.hatch(edit rng, crown, tree.colour, 10.0, 0.36))
  if tree.species is not :pine | :willow { shapes.append(boughs(edit rng, tree, foot, bounds)) }
  shapes.append(foliage(edit rng, tree, crown))
  shapes.push(chalk.part("crown", [chalk.sketch(edit rng, crown, tree.colour, 3.6)]))
  shapes
}

fn trunk(edit rng: Rng, tree: Tree, foot: Point, top: F64) -> List<Html> {
  half = tree.trunk_width() / 2.0
  sides = [-1.0, 1.0].map(
    side => curve(
      foot.shifted(side * half * 1.8, 0.0),
      foot.shifted(side * half * 0.6, -16.0),
      point(foot.x + side * half * 0.9, (foot.y + top) / 2.0),
      point(foot.x + side * half * 0.7, top),
    )
  )
  outline = sides[0] + sides[1].reversed() + [sides[0][0]]
  colour = if tree.species is :birch { chalk.white } else { bark }
  [
    chalk.fill(outline, chalk.slate),
    chalk.hatch(edit rng, outline, colour, 7.0, 0.55),
    chalk.sketch(edit rng, sides[0], colour, 3.0),
    chalk.sketch(edit rng, sides[1], colour, 3.0),
  ]
}

fn boughs(edit rng: Rng, tree: Tree, foot: Point, crown: Rect) -> List<Html> {
  fork = point(foot.x, crown.bottom - crown.height() * 0.04)
  var shapes = List<Html>()
  for spread in [-0.33, -0.19, 0.0, 0.19, 0.33] {
    rise = crown.height() * (0.74 - 3.4 * spread * spread + between(edit rng, -0.05, 0.05))
    start = fork.shifted(spread * tree.trunk_width(), 0.0)
    tip = fork.shifted(spread * crown.width(), -rise)
    bough = curve(
      start,
      start.shifted(0.0, -rise * 0.5),
      tip.shifted(-spread * crown.width() * 0.4 + 8.0, rise * 0.4),
      tip,
    )
    for part in 1..=3 {
      width = tree.trunk_width() * 0.21 / F64(part)
      shapes.push(chalk.line(bough[..bough.size * part / 3], bark, width, 0.8))
    }
  }

  shapes
}

// Scatters leaves, needles or fruit between the middle of the crown and its edge.
fn foliage(edit rng: Rng, tree: Tree, crown: [Point]) -> List<Html> {
  middle = bounds_of(crown).centre()
  var shapes = List<Html>(), leaves = "", spots = List<Point>()
  for _ in 0..geometry.steps_in(geometry.area_of(crown), 200.0) {
    edge = rng.below(crown.size - 1)
    rim = crown[edge].towards(crown[edge + 1], rng.float())
    at = middle.towards(rim, 0.85 * rng.float().sqrt())
    if spots.any(spot => spot.distance(at) < 23.0) { continue }
    spots.push(at)
    if tree.species is :apple and spots.size % 3 == 0 {
      shapes.push(chalk.dot(at, 6.5, "#ffd9d0", 0.9))
    } else {
      leaves.add("M{chalk.number(at.x)},{chalk.number(at.y)}{leaf(tree.species)}")
    }
  }

  shapes.push(chalk.stroke(leaves, tree.colour, 2.2, 0.9))
  shapes
}

table leaf(species: Species) -> Str {
  :oak    => "m-9 0q4 8 9 1q5 7 9 -2"
  :birch  => "q-6 6 0 11q6 -5 0 -11"
  :pine   => "l-6 7m6 -7l6 7"
  :apple  => "m-5 0q5 7 10 0"
  :willow => "m0 -12q5 12 0 26"
  :maple  => "l-6 -4m6 4v-8m0 8l6 -4"
}
