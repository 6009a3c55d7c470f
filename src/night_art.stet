// Decorates the grove: the ground, the lanterns and the night sky.
import markup
import math { pi, tau }
import random { Rng }
import ./chalk { between, gold, path_data, white }
import ./clearings { Clearings }
import ./geometry { Point, Rect, point, polar, sample, stations, steps_in, straight }
import ./layout { Stand }
import ./tracks { sway }

const grass = "#9fd18b"

// The line where the sky meets the soil. Every tree's foot is on it.
pub fn ground_line(area: Rect) -> List<Point> {
  straight(point(area.left - 24.0, 0.0), point(area.right + 24.0, 0.0)).map(at => sway(at))
}

pub fn ground(edit rng: Rng, area: Rect, stands: [Stand]) -> List<Html> {
  line = ground_line(area)
  var shapes: List<Html> = [chalk.sketch(edit rng, line, grass, 4.0)], blades = ""
  for each in stations(line, 15.0) {
    if stands.any(stand => stand.foot.distance(each.at) < stand.tree.trunk_width()) { continue }
    for _ in 0..rng.below(4) {
      (lean, height) = (between(edit rng, -9.0, 9.0), between(edit rng, 7.0, 22.0))
      blades.add(path_data([
        each.at,
        each.at.shifted(0.3 * lean, -0.6 * height),
        each.at.shifted(lean, -height),
      ]))
    }

    if rng.chance(0.075) {
      shapes.append(toadstool(each.at, between(edit rng, 10.0, 19.0)))
    }
  }

  [chalk.stroke(blades, grass, 1.8, 0.75)] + shapes
}

fn toadstool(foot: Point, size: F64) -> List<Html> {
  neck = foot.shifted(0.12 * size, -1.1 * size)
  cap = sample(12, t => neck.plus(polar(size, -t * pi)))
  spots = [(-0.5, -0.3), (0.05, -0.65), (0.5, -0.28)]
  [chalk.line([foot, neck], white, 0.42 * size, 0.9), chalk.fill(cap, "#e8756a")]
    + spots.map(((x, y)) => chalk.dot(neck.shifted(x * size, y * size), 0.14 * size, white))
}

// Strings lanterns from tree to tree, and from the outer trees off to the frame.
pub fn lanterns(
  edit rng: Rng,
  edit clearings: Clearings,
  area: Rect,
  stands: [Stand],
) -> List<Html> {
  var shapes = List<Html>(), start = point(area.left, -175.0)
  for stand in stands {
    shapes.append(lantern_string(edit rng, edit clearings, start, bough_end(stand, -1.0)))
    start = bough_end(stand, 1.0)
  }

  shapes + lantern_string(edit rng, edit clearings, start, point(area.right, -175.0))
}

// Where a string is tied, on one side of a crown. It's low enough to pass under any tree's name.
fn bough_end(stand: Stand, side: F64) -> Point {
  wanted = point(side * stand.tree.half_width(), -168.0)
  nearest = stand.tree.crown.min_by(at => at.distance(wanted)) else panic("a crown has an outline")
  stand.foot.plus(nearest)
}

fn lantern_string(
  edit rng: Rng,
  edit clearings: Clearings,
  start: Point,
  end: Point,
) -> List<Html> {
  span = end.x - start.x
  sag = min(0.16 * span, 44.0)
  string =
    sample(steps_in(span, 12.0), t => start.towards(end, t).shifted(0.0, 4.0 * sag * t * (1.0 - t)))
  clearings.occupy_path(string, 4.0)
  var shapes: List<Html> = [chalk.line(string, white, 1.6, 0.7)]
  for each in stations(string, span * 1.04 / F64(steps_in(span, 88.0))) {
    size = between(edit rng, 13.0, 18.0)
    centre = each.at.shifted(0.0, between(edit rng, 10.0, 22.0) + size)
    clearings.occupy(Rect.around(centre, 2.0 * size, 3.0 * size))
    shapes.push(chalk.line([each.at, centre], white, 1.4, 0.7))
    shapes.append(lantern(centre, size, [gold, "#ffc27a", "#ffb3a0"][rng.below(3)]))
  }

  shapes
}

fn lantern(centre: Point, size: F64, colour: Str) -> List<Html> {
  ovals = [0.92, 0.55, 0.18].map(
    width => sample(20, t => centre.shifted(width * size * (t * tau).cos(), size * (t * tau).sin()))
  )
  caps = [-size, size].map(y => path_data([
    centre.shifted(-0.35 * size, y),
    centre.shifted(0.35 * size, y),
  ]))
  [
    chalk.glow(centre, 4.6 * size),
    chalk.fill(ovals[0], colour, 0.95),
    chalk.stroke(path_data(ovals[1]) + path_data(ovals[2]), "#b8662a", 1.2, 0.7),
    chalk.stroke(caps.join(""), "#c98a4b", 4.0),
    chalk.line([centre.shifted(0.0, size), centre.shifted(0.0, 1.6 * size)], colour, 2.0),
  ]
}

pub fn sky(edit rng: Rng, edit clearings: Clearings, area: Rect) -> List<Html> {
  var shapes = List<Html>()
  moonlit = Rect { ..area.grown(-20.0), bottom: area.top + 280.0 }
  if clearings.find(edit rng, moonlit, 70.0, 200) is some(at) { shapes.append(moon(edit rng, at)) }

  starry = Rect { ..area, bottom: -230.0 }
  for _ in 0..steps_in(starry.width() * starry.height(), 7500.0) {
    at = clearings.find(edit rng, starry, 12.0, 1) else continue
    size = between(edit rng, 2.0, 11.0)
    star = sample(
      8,
      t => at.plus(polar(if (t * 8.0).round() % 2.0 == 0.0 { size } else { 0.26 * size }, t * tau)),
    )
    shapes.push(
      if size > 7.0 { chalk.fill(star, white, 0.85) } else { chalk.dot(at, 0.4 * size, white, 0.6) }
    )
  }

  undergrowth = Rect { ..area, top: -150.0, bottom: -40.0 }
  for _ in 0..steps_in(area.width(), 60.0) {
    firefly = clearings.find(edit rng, undergrowth, 6.0, 1) else continue
    shapes.extend([chalk.glow(firefly, 15.0), chalk.dot(firefly, 2.2, gold)])
  }

  shapes
}

fn moon(edit rng: Rng, centre: Point) -> List<Html> {
  back = sample(24, t => centre.plus(polar(54.0, 0.1 + 1.25 * pi * t)))
  face = geometry.curve(back[24], centre.shifted(-30.0, 8.0), centre.shifted(8.0, 34.0), back[0])
  crescent = back + face
  [
    chalk.glow(centre, 130.0),
    chalk.fill(crescent, "#fff6d6", 0.8),
    chalk.sketch(edit rng, crescent, white, 2.5),
  ]
}
