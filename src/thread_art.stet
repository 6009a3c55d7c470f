// Chalks a flow of money, as thick as the scale says.
import markup
import random { Rng }
import ./chalk { between, path_data }
import ./geometry { Point, stations }
import ./money { Pence }
import ./scale { Scale, faint }

pub data Flow { path: [Point], amount: Pence, colour: Str, tooltip: Text }

// A margin is wiped clear on each side first, so that at a crossing this one plainly passes over.
pub fn Flow.draw(self, scale: Scale) -> List<Html> {
  (path, width) = (path_data(@path), scale.pixels(@amount))
  var shapes = List<Html>()
  shapes.push(
    "<path class='margin' d='{path}' stroke='{chalk.slate}' stroke-width='{chalk.number(max(width, 2.0) + 7.0)}' stroke-linecap='butt'/>\n"
  )
  shapes.push(
    "<path class='money' d='{path}' stroke='{@colour}' stroke-width='{scale.exact_pixels(@amount)}' stroke-linecap='butt'><title>{@tooltip}</title></path>\n"
  )

  // Dots show the way of a thread that's too thin to see, without passing for thickness.
  if width < faint {
    shapes.push(
      "<path class='trail' d='{path}' stroke='{@colour}' stroke-width='2.8' stroke-dasharray='0 5.5'/>\n"
    )
  }

  shapes
}

// Arrows that show which way the money goes. They're cut into a thick flow, and stand out from a
// thin one.
pub fn Flow.arrows(self, scale: Scale, step: F64) -> Html {
  width = scale.pixels(@amount)
  is_thick = width >= 9.0
  half = if is_thick { min(0.32 * width, 11.0) } else { width / 2.0 + 3.5 }
  arrows = stations(@path, step)
    .map(each => path_data([each.offset(-half, -half), each.at, each.offset(-half, half)]))
  colour = if is_thick { chalk.slate } else { @colour }
  chalk.part("arrows", [chalk.stroke(arrows.join(""), colour, 2.2, 0.85)])
}

// The fuzz and grain that make a thread look fungal. They would drown a faint one.
pub fn Flow.fuzz(self, edit rng: Rng, scale: Scale) -> Html {
  if scale.pixels(@amount) < faint { return "" }
  half = scale.pixels(@amount) / 2.0
  var hairs = "", fibres = ""
  for each in stations(@path, 21.0) {
    side = if rng.chance(0.5) { 1.0 } else { -1.0 }
    hairs.add(path_data([
      each.offset(0.0, side * half),
      each.offset(between(edit rng, 3.0, 9.0), side * (half + 3.6)),
    ]))
    for _ in 1..geometry.steps_in(half, 4.0) {
      (forward, sideways) = (between(edit rng, -8.0, 8.0), between(edit rng, -0.8, 0.8) * half)
      fibres.add(path_data([
        each.offset(forward - 7.0, sideways),
        each.offset(forward + 7.0, sideways),
      ]))
    }
  }

  chalk.part("fuzz", [
    chalk.stroke(hairs, @colour, 1.0, 0.65),
    chalk.stroke(fibres, chalk.white, 1.2, 0.3),
  ])
}
