// Chalks the repayments, as bright cords strung with sugar cubes.
import markup
import math { pi }
import random { Rng }
import ./chalk { between, gold }
import ./cords { Cord, cube_radius }
import ./geometry { Point, polar, stations }
import ./scale { Scale }
import ./thread_art { Flow }

pub fn draw(edit rng: Rng, cords: [Cord], scale: Scale) -> List<Html> {
  routes = Routes.new(cords)
  var shapes = List<Html>()
  for at, cord in reverse cords {
    tooltip = cord.label.label.text()
    flow = Flow { path: cord.path, amount: cord.repayment.amount, colour: gold, tooltip }
    radius = cube_radius(scale.pixels(flow.amount))
    step = 64.0 + 3.0 * radius
    shapes.append(flow.draw(scale))
    shapes.push(flow.arrows(scale, step))

    // The cubes go between the arrows. One mustn't hide the end of its cord, or look like a knot
    // where two cords cross.
    (room, end) = (radius + 16.0, cord.path[cord.path.size - 1])
    for quarter, each in stations(cord.path, step / 4.0) {
      if quarter % 4 == 3
          and each.at.distance(end) >= room
          and not routes.has_other_near(at, each.at, room) {
        shapes.push(chalk.part("sugar", sugar_cube(edit rng, each.at, radius)))
      }
    }
  }

  for cord in cords { shapes.push(cord.label.draw(gold)) }
  shapes
}

// Where every cord runs, filed by the squares of a grid so that a crowd's cords are quick to
// search.
type Routes { points_by_square: Map<(Int, Int), List<(Size, Point)>> }

fn square(position: F64) -> Int {
  (position / 100.0).floor().to_int() else panic("a position in the picture is finite")
}

fn Routes.new(cords: [Cord]) -> Routes {
  var routes = Routes { points_by_square: Map() }
  for cord, each in cords {
    for at in each.path {
      routes.points_by_square.get_or_insert((square(at.x), square(at.y)), []).push((cord, at))
    }
  }

  routes
}

fn Routes.has_other_near(self, own: Size, centre: Point, distance: F64) -> Bool {
  for x in square(centre.x - distance)..=square(centre.x + distance) {
    for y in square(centre.y - distance)..=square(centre.y + distance) {
      points = @points_by_square.get((x, y)) else continue
      if points.any(((cord, at)) => cord != own and at.distance(centre) < distance) { return true }
    }
  }

  false
}

fn sugar_cube(edit rng: Rng, centre: Point, radius: F64) -> List<Html> {
  tilt = between(edit rng, -0.35, 0.35) - 5.0 * pi / 6.0
  corners = List.filled_by(7, corner => centre.plus(polar(radius, tilt + F64(corner) * pi / 3.0)))
  var shapes: List<Html> = [chalk.glow(centre, radius * 1.6 + 24.0)]
  for face, shade in ["#ffffff", "#b9c6d2", "#e1e8ee"] {
    outline = [centre] + corners[2 * face..2 * face + 3] + [centre]
    shapes.push(chalk.fill(outline, shade))
    shapes.push(chalk.line(outline, chalk.slate, 1.4, 0.75))
  }

  shapes
}
