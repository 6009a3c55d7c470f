// Checks that what's drawn can be seen: it's wide enough, it stands out, and nothing hides it.
import colors { Color }
import ./bands { Band }
import ./forest { Flow, Forest }
import ./geometry { Point, Rect, bounds_of, stations }
import ./svg { Drawing, Shape, Paint }

// These limits are the tests' own, so that a change to the drawing can't move them.
const thinnest_line = 1.5
pub const least_contrast = 3.0  // This is what WCAG asks of graphics and of large text.

fn channels(colour: Color) -> List<F64> {
  [colour.red(), colour.green(), colour.blue()].map(each => F64(each) / 255.0)
}

fn over(paint: Paint, ground: Color) -> Color {
  (top, under) = (channels(paint.colour), channels(ground))
  [red, green, blue] = List.filled_by(3, at => {
    u8((255.0 * (under[at] + paint.opacity * (top[at] - under[at]))).round().to_int_clamped(0, 255))
  }) else panic("there are three channels")

  colors.rgb(red, green, blue)
}

fn brightness(colour: Color) -> F64 {
  light = channels(colour).map(each => colors.srgb_to_linear(each))
  0.2126 * light[0] + 0.7152 * light[1] + 0.0722 * light[2] + 0.05
}

pub fn contrast_between(a: Color, b: Color) -> F64 {
  max(brightness(a), brightness(b)) / min(brightness(a), brightness(b))
}

fn contrast(shape: Shape, ground: Color) -> F64 {
  contrast_between(over(shape.stroke else shape.fill else panic("it has paint"), ground), ground)
}

fn slate_colour(drawing: Drawing) -> Color {
  drawing.shapes[0].fill?.colour else panic("the slate comes first")
}

// Which shapes may reach each square of a grid, in the order that they're painted.
type Layers { by_square: Map<(Int, Int), List<Size>> }

fn square(position: F64) -> Int { (position / 64.0).floor().to_int() else panic("it's finite") }

fn Layers.new(drawing: Drawing) -> Layers {
  var layers = Layers { by_square: Map() }
  for at, shape in drawing.shapes {
    if shape.fill is not none { layers.add(at, shape.bounds) }
    if shape.stroke is none { continue }
    for path in shape.paths {
      for step in 0..path.size by 8 {
        layers.add(at, bounds_of(path[step..].first_items(9)).grown(shape.width / 2.0))
      }
    }
  }

  layers
}

fn Layers.add(edit self, shape: Size, box: Rect) {
  for x in square(box.left)..=square(box.right) {
    for y in square(box.top)..=square(box.bottom) {
      edit shapes = @by_square.get_or_insert((x, y), [])
      if shapes.last() != shape { shapes.push(shape) }
    }
  }
}

fn Layers.near(self, at: Point) -> List<Size> {
  @by_square.get((square(at.x), square(at.y))) else []
}

fn covers(shape: Shape, at: Point) -> Bool {
  if not shape.bounds.holds(at) { return false }
  if shape.fill is not none and shape.encloses(at) { return true }
  shape.stroke is not none
    and shape.paths.any(path => bands.heading_near(path, at, shape.width / 2.0) is not none)
}

// The shape that a thread or a cord is seen by: itself, or if that's too thin, its trail of dots.
fn ink_of(drawing: Drawing, line: Size) -> Size {
  shape = drawing.shapes[line]
  expect shape.dashes.is_empty() and not shape.is_round
  trail = drawing.shapes.find_where(each => each.class == "trail" and each.source == shape.source)
  expect (trail is none) == (shape.width >= thinnest_line)
  some(at) = trail else return line
  dots = drawing.shapes[at]
  expect dots.paths == shape.paths and dots.stroke == shape.stroke

  // The dots are close enough to follow, and too far apart to pass for thickness.
  [dash, gap] = dots.dashes else panic("a trail is dotted")
  expect dash == 0.0 and dots.is_round and 1.5 * dots.width <= gap <= 3.0 * dots.width
  expect 2.0 <= dots.width <= 4.0
  at
}

// All along its way, a thread is only hidden by its truffle, by what's strung on it, or by another
// that crosses it. That leaves a good part of it in plain view.
fn expect_in_view(drawing: Drawing, layers: Layers, ink: Size, truffle: Shape?) {
  line = drawing.shapes[ink]
  var shown = 0, hidden = 0
  for each in stations(line.paths[0], 16.0) {
    expect drawing.slate().grown(-line.width / 2.0).holds(each.at)
    if truffle is some(body) and body.encloses(each.at) { continue }
    if line.paths[0][line.paths[0].size - 1].distance(each.at) < 5.0 { continue }
    var is_hidden = false
    for at in layers.near(each.at) {
      shape = drawing.shapes[at]
      if at <= ink or shape.class == "fuzz" or not covers(shape, each.at) { continue }
      is_hidden = true
      is_crossing = shape.class is "margin" | "money" | "trail" and shape.source != line.source
      is_rim =
        truffle is some(body) and shape.class == "truffle" and body.bounds.grown(6.0).holds(each.at)
      if not (is_crossing or is_rim or shape.class is "arrows" | "sugar") {
        panic("a shape at {shape.bounds} hides the thread at {each.at}")
      }
    }

    if is_hidden { hidden += 1 } else { shown += 1 }
  }

  expect shown >= 2 and 3 * shown >= hidden
}

// A margin is bare slate, and narrow, so it neither adds to a thickness nor hides a neighbour.
fn expect_narrow_margin(drawing: Drawing, line: Size) {
  (margin, shape) = (drawing.shapes[line - 1], drawing.shapes[line])
  expect margin.class == "margin" and margin.paths == shape.paths
  expect margin.stroke?.colour == slate_colour(drawing)
  expect shape.width + 4.0 <= margin.width <= shape.width + 10.0
}

// An arrow has to stand out from its thread if it's within it, and otherwise from the slate.
fn expect_plain_arrows(drawing: Drawing, layers: Layers, flow: Flow) {
  at = flow.arrows else return
  (arrows, line) = (drawing.shapes[at], drawing.shapes[flow.shape])
  span = arrows.paths[0][0].distance(arrows.paths[0][2])
  expect arrows.width >= thinnest_line and span >= 5.0
  expect contrast(arrows, if span < line.width { flow.colour } else { slate_colour(drawing) })
    >= least_contrast
  expect at > flow.shape and arrows.paths.any(arrow => {
    not layers.near(arrow[1]).any(other => other > at and covers(drawing.shapes[other], arrow[1]))
  })
}

fn expect_legible_labels(drawing: Drawing, layers: Layers) {
  for label in drawing.parts_of("label") {
    first = label.shapes.first() else continue
    centre = drawing.bounds(label).centre()
    var ground = slate_colour(drawing)
    for at in layers.near(centre) {
      shape = drawing.shapes[at]
      if at < first and shape.fill is some(paint) and shape.encloses(centre) {
        ground = over(paint, ground)
      }
    }

    for at in label.shapes {
      letter = drawing.shapes[at]
      expect contrast(letter, ground) >= least_contrast
      expect letter.stroke is none or letter.width >= thinnest_line
    }
  }
}

pub fn expect_visible(drawing: Drawing, seen: Forest) {
  expect drawing.washes.all(opacity => opacity < 0.5)
  layers = Layers.new(drawing)
  expect_legible_labels(drawing, layers)

  // This takes in the key's samples.
  for part in drawing.parts_of("money") {
    expect contrast(drawing.first_shape(part), slate_colour(drawing)) >= least_contrast
    expect_narrow_margin(drawing, part.shapes[0])
  }

  var lines = List<Band>()
  for flow in seen.flows() {
    ink = ink_of(drawing, flow.shape)
    shape = drawing.shapes[ink]
    expect_in_view(
      drawing,
      layers,
      ink,
      seen.truffles.first_where(truffle => truffle.threads.has(flow))?.body,
    )
    expect_plain_arrows(drawing, layers, flow)

    line = Band { path: shape.paths[0], width: shape.width }
    for other in lines {
      expect line.tangle(other, at => seen.truffles.any(truffle => truffle.body.encloses(at)))
        is none
    }

    lines.push(line)
  }
}

test "contrast runs from 1 to 21, and a faint stroke has less of it" {
  drawing = svg.read("""
    <svg viewBox='0 0 9 9' fill='none'><path d='M0 0h1' stroke='black'/><path d='M0 0h1' stroke='white'/>
    <path d='M0 0h1' stroke='white' stroke-opacity='.2'/></svg>
    """)
  expect drawing.shapes.map(shape => contrast(shape, colors.rgb(0, 0, 0)).to_fixed(1))
    == ["1.0", "21.0", "1.7"]
}
