// The marks that chalk can make, as SVG.
import markup
import random { Rng }
import ./geometry { Point }

pub const slate = "#1e2a2b"
pub const white = "#f2efe4"

pub fn between(edit rng: Rng, low: F64, high: F64) -> F64 { low + (high - low) * rng.float() }

pub fn number(value: F64) -> Text { value.to_fixed(1).trim_suffix(".0") }

pub fn path_data(points: [Point]) -> Text {
  "M" + points.map(at => "{number(at.x)},{number(at.y)}").join(" ")
}

pub fn line(points: [Point], colour: Str, width: F64, opacity: F64 = 1.0) -> Html {
  stroke(path_data(points), colour, width, opacity)
}

pub fn stroke(path: Str, colour: Str, width: F64, opacity: F64 = 1.0) -> Html {
  "<path d='{path}' stroke='{colour}' stroke-width='{number(width)}' stroke-opacity='{opacity.to_fixed(2)}'/>\n"
}
