// Chalks the roots, threads and truffles.
import markup
import math { pi, tau }
import random { Rng }
import ./chalk { between }
import ./geometry { Point, polar, sample, stations, tapered }
import ./layout { Knot, Layout, Stand }
import ./party { Party }
import ./thread_art { Flow }
import ./tree_art { bark }
import ./truffles { Truffle, squareness }

pub fn draw(edit rng: Rng, party: Party, layout: Layout) -> List<Html> {
  var shapes = List<Html>()
  for stand in layout.stands { shapes.push(chalk.part("taproot", taproot(edit rng, stand))) }
  for root in layout.roots {
    outline = tapered(root.path, 6.0 + 0.2 * root.width, 1.6 + 0.12 * root.width)
    shapes.push(chalk.part("root", [chalk.fill(outline, bark, 0.62)]))
  }

  // The deepest go first, so that a level thread always passes over an upright one.
  for truffle in reverse layout.truffles {
    shapes.append(threads(edit rng, party, layout, truffle))
    shapes.push(chalk.part("truffle", body(edit rng, truffle, layout.colour(truffle.feed.person))))
  }

  for root in layout.roots { shapes.push(root_tip(root.path, root.width)) }
  for each in layout.knots {
    shapes.push(chalk.part("knot", knot(edit rng, each, layout.colour(each.person))))
  }

  shapes
}

// A taproot is dull and hatched, so that it can't be mistaken for a thread.
fn taproot(edit rng: Rng, stand: Stand) -> List<Html> {
  outline = tapered(stand.taproot, 13.0, 4.0)
  var rings = ""
  for each in stations(stand.taproot, 13.0) {
    rings.add(chalk.path_data([
      each.offset(-1.5, -3.0),
      each.offset(1.5, between(edit rng, 1.0, 6.0)),
    ]))
  }

  [
    chalk.fill(outline, bark, 0.14),
    chalk.line(outline, bark, 1.3, 0.5),
    chalk.stroke(rings, bark, 1.2, 0.45),
  ]
}

// The corners don't grow with the knot, or they would cut into a large label.
const knot_corner = 26.0

fn knot(edit rng: Rng, each: Knot, colour: Str) -> List<Html> {
  var outline = List<Point>()
  for quarter, centre in each.bounds().grown(-knot_corner).corners() {
    outline.append(
      sample(8, t => centre.plus(polar(knot_corner, pi + (F64(quarter) + t) * pi / 2.0)))
    )
  }

  outline.push(outline[0])
  [
    chalk.fill(outline, chalk.slate),
    chalk.sketch(edit rng, outline, bark, 2.2),
    each.label.draw(colour),
  ]
}

// A pale collar where a root holds its thread.
fn root_tip(path: [Point], width: F64) -> Html {
  tip = path[path.size - 1]
  half = geometry.heading(path[path.size - 2], tip).across().times(width / 2.0)
  chalk.line([tip.minus(half), tip.plus(half)], bark, 6.0)
}

fn threads(edit rng: Rng, party: Party, layout: Layout, truffle: Truffle) -> List<Html> {
  colour = layout.colour(truffle.feed.person)
  var shapes = List<Html>()
  for at, thread in [truffle.feed] + truffle.shares {
    is_feed = at == 0
    tooltip = "{truffle.what}: {party.names[thread.person]} {if is_feed { "paid" } else { "had" }} {party.currency.format(thread.amount)}"
    flow = Flow { path: thread.path, amount: thread.amount, colour, tooltip }
    shapes.append(flow.draw(layout.scale))
    shapes.push(flow.fuzz(edit rng, layout.scale))
    if is_feed { shapes.push(flow.arrows(layout.scale, 64.0)) }
  }

  shapes
}

fn body(edit rng: Rng, truffle: Truffle, colour: Str) -> List<Html> {
  phase = between(edit rng, 0.0, tau)
  warts = geometry.steps_in(truffle.radii.length(), 5.0)
  outline = sample(warts * 6, t => {
    lumps = 2.6 * (2.0 + (3.0 * t * tau + phase).sin() + (5.0 * t * tau + 2.0 * phase).sin())
    rim(truffle, t * tau, lumps - 3.0 + 3.5 * (t * pi * F64(warts)).sin().abs())
  })

  var shapes: List<Html> = [
    chalk.fill(outline, "#2a211d"),
    chalk.fill(outline, colour, 0.13),
    chalk.sketch(edit rng, outline, colour, 3.0),
  ]
  for _ in 0..warts * 3 {
    at = rim(truffle, between(edit rng, 0.0, tau), between(edit rng, -13.0, -1.0))
    if truffle.label.bounds().grown(8.0).holds(at) { continue }
    shapes.push(chalk.dot(at, between(edit rng, 0.9, 2.5), colour, 0.65))
  }

  shapes.push(truffle.label.draw(chalk.white))
  shapes
}

// The point on a truffle's rim at this angle, moved outward by `swell`.
fn rim(truffle: Truffle, angle: F64, swell: F64) -> Point {
  unit = geometry.superellipse(angle, squareness)
  truffle.label.centre.shifted(
    unit.x * (truffle.radii.x + swell),
    unit.y * (truffle.radii.y + swell),
  )
}
