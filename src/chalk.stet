// The shapes that chalk can make, as SVG.
import markup
import random { Rng }
import ./geometry { Point, bounds_of, point }

pub const slate = "#1e2a2b"
pub const white = "#f2efe4"
pub const gold = "#ffe9a3"

pub fn between(edit rng: Rng, low: F64, high: F64) -> F64 { low + (high - low) * rng.float() }

pub fn number(value: F64) -> Text { value.to_fixed(1).trim_suffix(".0") }

pub fn path_data(points: [Point]) -> Text {
  "M" + points.map(at => "{number(at.x)},{number(at.y)}").join(" ")
}

pub fn line(points: [Point], colour: Str, width: F64, opacity: F64 = 1.0) -> Html {
  stroke(path_data(points), colour, width, opacity)
}

pub fn stroke(path: Str, colour: Str, width: F64, opacity: F64 = 1.0) -> Html {
  "<path d='{path}' stroke='{colour}' stroke-width='{number(width)}' stroke-opacity='{opacity.to_fixed(2)}'/>\n"
}

pub fn fill(outline: [Point], colour: Str, opacity: F64 = 1.0) -> Html {
  "<path d='{path_data(outline)}z' fill='{colour}' fill-opacity='{opacity.to_fixed(2)}'/>\n"
}

pub fn dot(at: Point, radius: F64, colour: Str, opacity: F64 = 1.0) -> Html {
  "<circle cx='{number(at.x)}' cy='{number(at.y)}' r='{number(radius)}' fill='{colour}' fill-opacity='{opacity.to_fixed(2)}'/>\n"
}

pub fn glow(at: Point, radius: F64) -> Html {
  "<circle cx='{number(at.x)}' cy='{number(at.y)}' r='{number(radius)}' fill='url(#glow)'/>\n"
}

// Says what some shapes are. It changes nothing on the slate, but lets the tests find them.
pub fn part(class: Str, shapes: [Html]) -> Html { "<g class='{class}'>{shapes}</g>\n" }

// Goes over a line twice, as a hand does, without quite hitting it the second time.
pub fn sketch(edit rng: Rng, points: [Point], colour: Str, width: F64) -> Html {
  (dx, dy) = (between(edit rng, -3.0, 3.0), between(edit rng, -3.0, 3.0))
  "{line(points, colour, width, 0.95)}{line(points.map(at => at.shifted(dx, dy)), colour, width * 0.5, 0.45)}"
}

// Shades an outline, which ends where it starts, with slanting strokes.
pub fn hatch(edit rng: Rng, outline: [Point], colour: Str, spacing: F64, opacity: F64) -> Html {
  // Shearing makes the strokes upright, so that each is at one x.
  slant = 0.8
  sheared = outline.map(at => point(at.x + slant * at.y, at.y))
  bounds = bounds_of(sheared)
  var strokes = "", x = bounds.left + spacing / 2.0
  while x < bounds.right {
    var crossings = List<Point>()
    for at in 1..sheared.size {
      (a, b) = (sheared[at - 1], sheared[at])
      if (a.x < x) != (b.x < x) {
        crossings.push(outline[at - 1].towards(outline[at], (x - a.x) / (b.x - a.x)))
      }
    }

    for ends in crossings.sorted_by(at => at.y).chunks(2) {
      start = ends[0].towards(ends[1], between(edit rng, 0.0, 0.12))
      end = ends[1].towards(ends[0], between(edit rng, 0.0, 0.12))
      strokes.add(path_data([start, end.shifted(between(edit rng, -2.0, 2.0), 0.0)]))
    }

    x += spacing * between(edit rng, 0.7, 1.3)
  }

  stroke(strokes, colour, spacing * 0.38, opacity)
}
