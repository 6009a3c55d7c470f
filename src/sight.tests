// Checks that what's drawn can be seen: it's wide enough, it stands out, and nothing hides it.
import colors { Color }
import ./bands { Band }
import ./forest { Flow, Forest }
import ./geometry { Point, Rect, bounds_of, stations }
import ./svg { Drawing, Mark, Paint }

// These limits are the tests' own, so that a change to the drawing can't move them.
const thinnest_line = 1.5
pub const least_contrast = 3.0  // This is what WCAG asks of graphics and of large text.

fn channels(colour: Color) -> List<F64> {
  [colour.red(), colour.green(), colour.blue()].map(each => F64(each) / 255.0)
}

fn over(paint: Paint, ground: Color) -> Color {
  (top, under) = (channels(paint.colour), channels(ground))
  [red, green, blue] = List.filled_by(3, at => {
    u8((255.0 * (under[at] + paint.opacity * (top[at] - under[at]))).round().to_int_clamped(0, 255))
  }) else panic("there are three channels")

  colors.rgb(red, green, blue)
}

fn brightness(colour: Color) -> F64 {
  light = channels(colour).map(each => colors.srgb_to_linear(each))
  0.2126 * light[0] + 0.7152 * light[1] + 0.0722 * light[2] + 0.05
}

pub fn contrast_between(a: Color, b: Color) -> F64 {
  max(brightness(a), brightness(b)) / min(brightness(a), brightness(b))
}

fn contrast(mark: Mark, ground: Color) -> F64 {
  contrast_between(over(mark.stroke else mark.fill else panic("it has paint"), ground), ground)
}

fn slate_colour(drawing: Drawing) -> Color {
  drawing.marks[0].fill?.colour else panic("the slate comes first")
}

// Which marks may reach each square of a grid, in the order that they're painted.
type Layers { by_square: Map<(Int, Int), List<Size>> }

fn square(position: F64) -> Int { (position / 64.0).floor().to_int() else panic("it's finite") }

fn Layers.new(drawing: Drawing) -> Layers {
  var layers = Layers { by_square: Map() }
  for at, mark in drawing.marks {
    if mark.fill is not none { layers.add(at, mark.bounds) }
    if mark.stroke is none { continue }
    for path in mark.paths {
      for step in 0..path.size by 8 {
        layers.add(at, bounds_of(path[step..].first_items(9)).grown(mark.width / 2.0))
      }
    }
  }

  layers
}

fn Layers.add(edit self, mark: Size, box: Rect) {
  for x in square(box.left)..=square(box.right) {
    for y in square(box.top)..=square(box.bottom) {
      edit marks = @by_square.get_or_insert((x, y), [])
      if marks.last() != mark { marks.push(mark) }
    }
  }
}

fn Layers.near(self, at: Point) -> List<Size> {
  @by_square.get((square(at.x), square(at.y))) else []
}

fn covers(mark: Mark, at: Point) -> Bool {
  if not mark.bounds.holds(at) { return false }
  if mark.fill is not none and mark.encloses(at) { return true }
  mark.stroke is not none
    and mark.paths.any(path => bands.heading_near(path, at, mark.width / 2.0) is not none)
}

// The mark that a thread or a cord is seen by: itself, or if that's too thin, its trail of dots.
fn ink_of(drawing: Drawing, line: Size) -> Size {
  mark = drawing.marks[line]
  expect mark.dashes.is_empty() and not mark.is_round
  trail = drawing.marks.find_where(each => each.class == "trail" and each.source == mark.source)
  expect (trail is none) == (mark.width >= thinnest_line)
  some(at) = trail else return line
  dots = drawing.marks[at]
  expect dots.paths == mark.paths and dots.stroke == mark.stroke

  // The dots are close enough to follow, and too far apart to pass for thickness.
  [dash, gap] = dots.dashes else panic("a trail is dotted")
  expect dash == 0.0 and dots.is_round and 1.5 * dots.width <= gap <= 3.0 * dots.width
  expect 2.0 <= dots.width <= 4.0
  at
}

// All along its way, a thread is only hidden by its truffle, by what's strung on it, or by another
// that crosses it. That leaves a good part of it in plain view.
fn expect_in_view(drawing: Drawing, layers: Layers, ink: Size, truffle: Mark?) {
  line = drawing.marks[ink]
  var shown = 0, hidden = 0
  for each in stations(line.paths[0], 16.0) {
    expect drawing.slate().grown(-line.width / 2.0).holds(each.at)
    if truffle is some(body) and body.encloses(each.at) { continue }
    if line.paths[0][line.paths[0].size - 1].distance(each.at) < 5.0 { continue }
    var is_hidden = false
    for at in layers.near(each.at) {
      mark = drawing.marks[at]
      if at <= ink or mark.class == "fuzz" or not covers(mark, each.at) { continue }
      is_hidden = true
      is_crossing = mark.class is "margin" | "money" | "trail" and mark.source != line.source
      is_rim =
        truffle is some(body) and mark.class == "truffle" and body.bounds.grown(6.0).holds(each.at)
      if not (is_crossing or is_rim or mark.class is "arrows" | "sugar") {
        panic("a mark at {mark.bounds} hides the thread at {each.at}")
      }
    }

    if is_hidden { hidden += 1 } else { shown += 1 }
  }

  expect shown >= 2 and 3 * shown >= hidden
}

// A margin is bare slate, and narrow, so it neither adds to a thickness nor hides a neighbour.
fn expect_narrow_margin(drawing: Drawing, line: Size) {
  (margin, mark) = (drawing.marks[line - 1], drawing.marks[line])
  expect margin.class == "margin" and margin.paths == mark.paths
  expect margin.stroke?.colour == slate_colour(drawing)
  expect mark.width + 4.0 <= margin.width <= mark.width + 10.0
}

// An arrow has to stand out from its thread if it's within it, and otherwise from the slate.
fn expect_plain_arrows(drawing: Drawing, layers: Layers, flow: Flow) {
  at = flow.arrows else return
  (arrows, line) = (drawing.marks[at], drawing.marks[flow.mark])
  span = arrows.paths[0][0].distance(arrows.paths[0][2])
  expect arrows.width >= thinnest_line and span >= 5.0
  expect contrast(arrows, if span < line.width { flow.colour } else { slate_colour(drawing) })
    >= least_contrast
  expect at > flow.mark and arrows.paths.any(arrow => {
    not layers.near(arrow[1]).any(other => other > at and covers(drawing.marks[other], arrow[1]))
  })
}

fn expect_legible_labels(drawing: Drawing, layers: Layers) {
  for label in drawing.parts_of("label") {
    first = label.marks.first() else continue
    centre = drawing.bounds(label).centre()
    var ground = slate_colour(drawing)
    for at in layers.near(centre) {
      mark = drawing.marks[at]
      if at < first and mark.fill is some(paint) and mark.encloses(centre) {
        ground = over(paint, ground)
      }
    }

    for at in label.marks {
      letter = drawing.marks[at]
      expect contrast(letter, ground) >= least_contrast
      expect letter.stroke is none or letter.width >= thinnest_line
    }
  }
}

pub fn expect_visible(drawing: Drawing, seen: Forest) {
  expect drawing.washes.all(opacity => opacity < 0.5)
  layers = Layers.new(drawing)
  expect_legible_labels(drawing, layers)

  // This takes in the key's samples.
  for part in drawing.parts_of("money") {
    expect contrast(drawing.first_mark(part), slate_colour(drawing)) >= least_contrast
    expect_narrow_margin(drawing, part.marks[0])
  }

  var lines = List<Band>()
  for flow in seen.flows() {
    ink = ink_of(drawing, flow.mark)
    mark = drawing.marks[ink]
    expect_in_view(
      drawing,
      layers,
      ink,
      seen.truffles.first_where(truffle => truffle.threads.has(flow))?.body,
    )
    expect_plain_arrows(drawing, layers, flow)

    line = Band { path: mark.paths[0], width: mark.width }
    for other in lines {
      expect line.tangle(other, at => seen.truffles.any(truffle => truffle.body.encloses(at)))
        is none
    }

    lines.push(line)
  }
}

test "contrast runs from 1 to 21, and a faint stroke has less of it" {
  drawing = svg.read("""
    <svg viewBox='0 0 9 9' fill='none'><path d='M0 0h1' stroke='black'/><path d='M0 0h1' stroke='white'/>
    <path d='M0 0h1' stroke='white' stroke-opacity='.2'/></svg>
    """)
  expect drawing.marks.map(mark => contrast(mark, colors.rgb(0, 0, 0)).to_fixed(1))
    == ["1.0", "21.0", "1.7"]
}
