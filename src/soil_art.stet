// Decorates the soil. It's all dim and none of it is long, so nothing here can pass for a thread.
import markup
import random { Rng }
import ./chalk { between, number }
import ./clearings { Clearings }
import ./geometry { Point, Rect, point, steps_in }
import ./night_art

// Each is drawn within 30 units of its centre. `rarity` is the area of soil that has one, in
// squares of 100 pixels, and `tilt` is how many degrees it may be turned.
table Find | size: F64 | rarity: F64 | tilt: Int | colour: Str | path: Str {
  mole     | 2.1       | 900.0       | 6         | "#d9cfc4"   | "M-28 14Q-30 -14 -4 -15Q12 -15 18 -4L28 1L18 7Q12 15 -4 15zM28 1h.5M11 -3q2 2 4 0M22 3l4 6M20 4l1 7M6 10l3 7m0 -4l4 3m-7 -1v3M-18 12l-2 6m3 -4v4M-28 10q-3 -2 -1 -7M-14 -6l-4 4M-6 -8l-4 4M-10 2l-4 4M12 -17h5l-5 5h5M20 -26h6l-6 6h6"
  ammonite | 1.5       | 330.0       | 180       | "#d8c6a5"   | "M0 0a3 3 0 0 1 5 2a6 6 0 0 1 -11 1a10 10 0 0 1 19 -5a16 16 0 0 1 -29 10a21 21 0 0 1 35 -22L9 -6M0 -9l-1 -12M-5 -5l-9 -9M-7 1l-11 -1M-4 6l-7 8M1 7l1 10M5 4l6 5"
  bottle   | 1.5       | 800.0       | 70        | "#9fd1b5"   | "M-3 -27h6v12q7 3 7 11v27q0 3 -3 3h-14q-3 0 -3 -3v-27q0 -8 7 -11zM-10 2h20M-10 16h20M-3 -23h6M-4 9h8"
  fish     | 1.7       | 800.0       | 30        | "#e4e0d2"   | "M-20 0H13M13 -9Q24 -8 28 0Q24 8 13 9zM19 -2h.5M7 -10q-4 10 0 20M-1 -9q-4 9 0 18M-9 -7q-3 7 0 14M-20 0l-8 -8l2 8l-2 8z"
  worm     | 1.2       | 130.0       | 50        | "#f0a9a0"   | "M-27 6q7 -18 16 -6t16 -2t15 -6q8 2 6 7q-2 3 -8 0q-4 -2 -9 6t-13 6q-6 -1 -11 -8t-7 5q-4 3 -5 -2M22 -4h.5M-16 -3l-2 5M-6 4l-3 4M4 0l3 5"
  acorn    | 0.75      | 200.0       | 60        | "#e0b980"   | "M-17 -4Q-16 -20 0 -20T17 -4zM-13 -4Q-14 18 0 24Q14 18 13 -4M0 -20q0 -6 5 -8M-9 -15l5 9M1 -17l6 11"
  pebbles  | 0.9       | 22.0        | 180       | "#aab3ac"   | "M-24 2q0 -14 15 -13t14 12t-15 11t-14 -10M9 10q2 -8 9 -6t6 8t-9 5t-6 -7M-16 4l7 -8M-9 6l6 -7"
  mould    | 0.7       | 16.0        | 180       | "#d8c6a5"   | "M0 24Q-3 8 0 0T-4 -22M0 8Q8 2 16 -10M-1 0Q-10 -2 -17 -13M9 0l11 1M-1 -9l8 -11"
  grit     | 0.5       | 2.2         | 180       | "#d8c6a5"   | "M-16 4h3M4 -14h2M14 12h4"
}

// Rare finds are looked for harder, and drawn brighter.
fn Find.is_rare(self) -> Bool { @rarity > 100.0 }

pub fn draw(edit rng: Rng, edit clearings: Clearings, area: Rect) -> List<Html> {
  earth =
    night_art.ground_line(area) + [point(area.right, area.bottom), point(area.left, area.bottom)]
  soil = Rect { ..area, top: 36.0 }
  var shapes: List<Html> = [chalk.fill(earth, "#3d2614", 0.22)]
  for find in Find.all {
    for _ in 0..steps_in(soil.width() * soil.height() / 10_000.0, find.rarity) {
      size = find.size * between(edit rng, 0.8, 1.15)
      at = clearings.find(edit rng, soil, 30.0 * size, if find.is_rare() { 40 } else { 2 })
        else continue
      shapes.push(find.draw(at, size, rng.between(-find.tilt, find.tilt)))
    }
  }

  shapes
}

fn Find.draw(self, at: Point, size: F64, degrees: Int) -> Html {
  place = "translate({number(at.x)} {number(at.y)}) rotate({degrees}) scale({size.to_fixed(2)})"
  "<g transform='{place}'>{chalk.stroke(@path, @colour, 2.1 / size, if @is_rare() { 0.62 } else { 0.3 })}</g>"
}
