// Chalks the repayments, as bright cords strung with sugar cubes.
import markup
import math { pi }
import random { Rng }
import ./chalk { between, gold }
import ./cords { Cord, cube_radius }
import ./geometry { Point, polar, stations }
import ./scale { Scale }
import ./thread_art { Flow }

pub fn draw(edit rng: Rng, cords: [Cord], scale: Scale) -> List<Html> {
  var marks = List<Html>()
  for at, cord in reverse cords {
    tooltip = cord.label.label.text()
    flow = Flow { path: cord.path, amount: cord.repayment.amount, colour: gold, tooltip }
    radius = cube_radius(scale.pixels(flow.amount))
    step = 64.0 + 3.0 * radius
    marks.append(flow.draw(scale))
    marks.push(flow.arrows(scale, step))

    // The cubes go between the arrows.
    for quarter, each in stations(cord.path, step / 4.0) {
      if quarter % 4 == 3 and has_room(cords, at, each.at, radius + 16.0) {
        marks.append(sugar_cube(edit rng, each.at, radius))
      }
    }
  }

  for cord in cords { marks.push(cord.label.draw(gold)) }
  marks
}

// A cube mustn't hide the end of its cord, or look like a knot where two cords cross.
fn has_room(cords: [Cord], own: Size, centre: Point, room: F64) -> Bool {
  path = cords[own].path
  path[path.size - 1].distance(centre) >= room
    and [cords[..own], cords[own + 1..]].all(
      others => others.all(other => other.path.all(at => at.distance(centre) >= room))
    )
}

pub fn sugar_cube(edit rng: Rng, centre: Point, radius: F64) -> List<Html> {
  tilt = between(edit rng, -0.35, 0.35) - 5.0 * pi / 6.0
  corners = List.filled_by(7, corner => centre.plus(polar(radius, tilt + F64(corner) * pi / 3.0)))
  var marks: List<Html> = [chalk.glow(centre, radius * 1.6 + 24.0)]
  for face, shade in ["#ffffff", "#b9c6d2", "#e1e8ee"] {
    outline = [centre] + corners[2 * face..2 * face + 3] + [centre]
    marks.push(chalk.fill(outline, shade))
    marks.push(chalk.line(outline, chalk.slate, 1.4, 0.75))
  }

  marks
}
