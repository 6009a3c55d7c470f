// Reads an SVG as a viewer would, so that tests can look at what's drawn and not at what was
// planned. It panics at anything that it doesn't know, since that could move or hide a shape.
import colors { Color }
import html { Tag }
import ./geometry { Point, Rect, bounds_of, point, polar, sample }

pub data Paint { colour: Color, opacity: F64 }

// A line, an outline or some typeset text, in the picture's own pixels. A gradient or a pattern
// counts as no paint.
pub data Shape {
  class: Text,   // that of the part that it's in, if any
  source: Text,  // its path data, or its text if it's typeset
  paths: List<List<Point>>,
  bounds: Rect,  // around all of its ink
  fill: Paint?,
  stroke: Paint?,
  width: F64,
  is_round: Bool,  // whether its ends are, which is what turns a dash of no length into a dot
  dashes: List<F64>,
}

// The shapes of an element that has a class, or of a label, whose class is "label".
pub data Part {
  class: Text,
  words: Text,  // its tooltip, or what the label says
  shapes: List<Size> = [],
}

// `shapes` are in the order that they're painted. Nothing shows outside `view`, and the chalk is
// cut off at `clip`.
pub data Drawing {
  view: Rect? = none,
  clip: Rect? = none,
  shapes: List<Shape> = [],
  parts: List<Part> = [],
  washes: List<F64> = [],  // how much each gradient's stop, and the grain, hides of what's under it
}

// Where the two axes and the origin end up.
data Transform {
  x: Point = point(1.0, 0.0),
  y: Point = point(0.0, 1.0),
  origin: Point = point(0.0, 0.0),
}

// What an element passes on to those inside it.
data Style {
  transform: Transform = Transform {},
  fill: Color? = colors.rgb(0, 0, 0),
  fill_opacity: F64 = 1.0,
  stroke: Color? = none,
  stroke_opacity: F64 = 1.0,
  width: F64 = 1.0,
  is_round: Bool = false,
  dashes: List<F64> = [],
  part: Size? = none,
  tile_area: F64? = none,    // that of the pattern that it's in
  is_defined: Bool = false,  // whether it's in <defs>, and so isn't painted
}

pub fn read(source: Str) -> Drawing {
  var drawing = Drawing {}, open = List<(Tag, Style)>(), text = ""
  for token in html.tokenizer(source) {
    match take token {
      :start(tag) => {
        if open.last()?.0.name == "clippath" {
          drawing.clip = bounds_of(flatten(attribute(tag, "d"))[0])
        }

        style = drawing.begin(tag, open.last()?.1 else Style {})
        text = ""
        if not tag.is_self_closing { open.push((tag, style)) }
      }
      :text(more) => text.add(more)
      :end(name) => {
        (tag, style) = open.pop() else panic("an end tag has a start")
        expect tag.name == name
        if name == "title" and style.part is some(part) { drawing.parts[part].words = text }
        if name == "text" { drawing.add(text, [typeset_box(tag)], style) }
      }
      :comment(_) => {}
    }
  }

  expect open.is_empty()
  drawing
}

fn Drawing.begin(edit self, tag: Tag, outer: Style) -> Style {
  var style = outer.with_attributes(tag)
  if (tag.get("class") else tag.get("aria-label").map(_ => "label")) is some(class) {
    style.part = @parts.size
    @parts.push(Part { class, words: tag.get("aria-label") else "" })
  }

  match tag.name {
    "svg" => {
      [left, top, width, height] = numbers(attribute(tag, "viewbox")) else panic("a box has four")
      @view = Rect { left, top, right: left + width, bottom: top + height }
    }
    "defs" => style.is_defined = true
    "path" => @add(attribute(tag, "d"), flatten(attribute(tag, "d")), style)
    "circle" => {
      (centre, radius) = (point(number(tag, "cx"), number(tag, "cy")), number(tag, "r"))
      @add("", [sample(12, t => centre.plus(polar(radius, t * 6.283)))], style)
    }
    "ellipse" => expect style.fill is none and style.stroke is none
    "stop" => @washes.push(number(tag, "stop-opacity"))
    "pattern" => {
      style.tile_area = number(tag, "width") * number(tag, "height")
      @washes.push(0.0)
    }
    "g" | "text" | "title" | "clippath" | "radialgradient" => {}
    else => panic("the tests can't read <{tag.name}>")
  }

  style
}

fn Drawing.add(edit self, source: Str, outlines: [List<Point>], style: Style) {
  if style.tile_area is some(tile) {
    expect style.fill is none
    ink = outlines.sum(path => (length(path) + style.width) * style.width)
    @washes[@washes.size - 1] += ink * style.stroke_opacity / tile
  }

  if outlines.is_empty() or style.is_defined or (style.fill else style.stroke) is none { return }
  paths = outlines.map(path => path.map(at => style.transform.place(at)))
  width = if style.stroke is none { 0.0 } else { style.width * style.transform.x.length() }
  if style.part is some(part) { @parts[part].shapes.push(@shapes.size) }
  @shapes.push(Shape {
    class: style.part.map(part => @parts[part].class) else "",
    source,
    bounds: bounds_of(paths.join([])).grown(width / 2.0),
    paths,
    fill: style.fill.map(colour => Paint { colour, opacity: style.fill_opacity }),
    stroke: style.stroke.map(colour => Paint { colour, opacity: style.stroke_opacity }),
    width,
    is_round: style.is_round,
    dashes: style.dashes,
  })
}

pub fn length(path: [Point]) -> F64 {
  List.filled_by(path.size - 1, at => path[at].distance(path[at + 1])).sum()
}

fn Style.with_attributes(self, tag: Tag) -> Style {
  var style = copy self
  for (name, value) in tag.attributes {
    match name {
      "transform" => style.transform = style.transform.then(value)
      "fill" => style.fill = colour(value)
      "fill-opacity" => style.fill_opacity = number(tag, name)
      "stroke" => style.stroke = colour(value)
      "stroke-opacity" => style.stroke_opacity = number(tag, name)
      "stroke-width" => style.width = number(tag, name)
      "stroke-linecap" => style.is_round = value == "round"
      "stroke-dasharray" => style.dashes = numbers(value)
      "clip-path" => expect value == "url(#slate)"
      "d" | "cx" | "cy" | "r" | "rx" | "ry" | "x" | "y" | "width" | "height" | "viewbox" => {}
      "font-family" | "font-size" | "textlength" | "lengthadjust" => {}
      "xmlns" | "id" | "class" | "role" | "aria-label" | "pointer-events" => {}
      "stroke-linejoin" | "fill-rule" | "patternunits" | "offset" | "stop-color"
        | "stop-opacity" => {}
      else => panic("the tests can't read the attribute {name}")
    }
  }

  style
}

fn attribute(tag: Tag, name: Str) -> Text { tag.get(name) else panic("<{tag.name}> has {name}") }

fn number(tag: Tag, name: Str) -> F64 {
  attribute(tag, name).to_float() else panic("it's a number")
}

pub fn colour(value: Str) -> Color? {
  if value == "none" or value.starts_with("url(") { return none }
  colors.parse(value) else panic("{value} is a colour")
}

// The viewer chooses the font, so this allows for tall letters and for deep ones.
fn typeset_box(tag: Tag) -> List<Point> {
  (start, size) = (point(number(tag, "x"), number(tag, "y")), number(tag, "font-size"))
  (wide, up, down) = (number(tag, "textlength"), -size, 0.3 * size)
  [(0.0, up), (wide, up), (wide, down), (0.0, down), (0.0, up)].map(((x, y)) => start.shifted(x, y))
}

fn Transform.turn(self, by: Point) -> Point { @x.times(by.x).plus(@y.times(by.y)) }
fn Transform.place(self, at: Point) -> Point { @origin.plus(@turn(at)) }

fn Transform.then(self, steps: Str) -> Transform {
  var whole = copy self
  for step in steps.split(')') {
    (name, some(arguments)) = step.trim().cut('(') else continue
    values = numbers(arguments)
    angle = values[0].to_radians()
    inner = match (name, values.size) {
      ("translate", 2) => Transform { origin: point(values[0], values[1]) }
      ("scale", 1) => Transform { x: point(values[0], 0.0), y: point(0.0, values[0]) }
      ("rotate", 1) => Transform { x: polar(1.0, angle), y: polar(1.0, angle).across() }
      ("skewX", 1) => Transform { y: point(angle.tan(), 1.0) }
      else => panic("the tests can't read the transform {step}")
    }

    whole = Transform {
      x: whole.turn(inner.x),
      y: whole.turn(inner.y),
      origin: whole.place(inner.origin),
    }
  }

  whole
}

const digits = ascii_set("0123456789.")
const gaps = ascii_set(" ,")
const commands = ascii_set_where(c => c is 'a'..='z' | 'A'..='Z')

fn numbers(text: Str) -> List<F64> {
  var found = List<F64>(), at = text.skip(0, gaps)
  while at < text.size {
    end = text.skip(at + 1, digits)
    found.push(text[at..end].to_float() else panic("{text} is a list of numbers"))
    at = text.skip(end, gaps)
  }

  found
}

table arity(command: u8) -> Size? {
  'h' or 'v'        => 1
  'm' or 'l' or 't' => 2
  'q'               => 4
  'a'               => 7
  else              => none
}

// Turns path data into straight steps. An arc, which only the fossils have, is taken for its chord.
fn flatten(data: Str) -> List<List<Point>> {
  var paths = List<List<Point>>(), pen = point(0.0, 0.0), pull = pen, rest = data
  while not rest.is_empty() {
    end = 1 + (rest[1..].find_in(commands) else rest.size - 1)
    (letter, values) = (rest[0], numbers(rest[1..end]))
    rest = rest[end..]
    command = letter.lower_ascii()
    if command == 'm' { paths.push([]) }
    edit path = paths[paths.size - 1]
    if command == 'z' {
      pen = path[0]
      path.push(pen)
      continue
    }

    count = arity(command) else panic("the tests can't read the command {Char(letter)}")
    for step in values.chunks(count) {
      from = if letter == command { pen } else { point(0.0, 0.0) }
      to = match command {
        'h' => point(from.x + step[0], pen.y)
        'v' => point(pen.x, from.y + step[0])
        else => from.shifted(step[count - 2], step[count - 1])
      }

      pull = match command {
        'q' => from.shifted(step[0], step[1])
        't' => pull.towards(pen, 2.0)
        else => to
      }

      if command is 'q' | 't' {
        for t in [0.25, 0.5, 0.75] {
          path.push(pen.towards(pull, t).towards(pull.towards(to, t), t))
        }
      }

      path.push(to)
      pen = to
    }
  }

  paths
}

pub fn Drawing.parts_of(self, class: Str) -> List<Part> {
  @parts.filter(part => part.class == class)
}

pub fn Drawing.first_shape(self, part: Part) -> read Shape { @shapes[part.shapes[0]] }

// The area in which chalk shows.
pub fn Drawing.slate(self) -> Rect {
  (some(view), some(clip)) = (@view, @clip) else panic("the picture has a slate")
  expect is_inside(clip, view)
  clip
}

// Whether a point is inside a shape's outline, by the even-odd rule.
pub fn Shape.encloses(self, at: Point) -> Bool {
  if not @bounds.holds(at) { return false }
  var is_in = false
  for path in @paths {
    for step, b in path {
      a = path[(step + path.size - 1) % path.size]
      if (a.y < at.y) != (b.y < at.y) and at.x < a.towards(b, (at.y - a.y) / (b.y - a.y)).x {
        is_in = not is_in
      }
    }
  }

  is_in
}

// The box around all of a part's ink.
pub fn Drawing.bounds(self, part: Part) -> Rect {
  bounds_of(part.shapes.flat_map(shape => @shapes[shape].bounds.corners()))
}

pub fn is_inside(inner: Rect, outer: Rect) -> Bool { inner.corners().all(at => outer.holds(at)) }

fn pairs(path: [Point]) -> List<(F64, F64)> { path.map(at => (at.x, at.y)) }

expect flatten("M1,2 3,4m-1-.5h2V9z").map(path => pairs(path))
  == [[(1.0, 2.0), (3.0, 4.0)], [(2.0, 3.5), (4.0, 3.5), (4.0, 9.0), (2.0, 3.5)]]

test "a curve bends toward its control point, and the next one mirrors that" {
  wave = pairs(flatten("M0 0q4 8 8 0t8 0")[0])
  expect [wave[2], wave[4], wave[6]] == [(4.0, 4.0), (8.0, 0.0), (12.0, -4.0)]
}

test "a shape gets the place, scale and paint of the groups around it" {
  drawing = read("""
    <svg viewBox='0 0 99 99' fill='none'>
    <g aria-label='Tom &amp; Bea' transform='translate(10 20) scale(2)' stroke='red'>
    <path transform='translate(1 0)' d='M0 0h3'/></g><path d='M0 0h1' stroke='blue'/></svg>
    """)
  expect drawing.parts == [Part { class: "label", words: "Tom & Bea", shapes: [0] }]
  expect drawing.shapes[0].bounds == Rect { left: 11.0, top: 19.0, right: 19.0, bottom: 21.0 }
  expect drawing.shapes.map(shape => shape.stroke?.colour)
    == [colors.rgb(255, 0, 0), colors.rgb(0, 0, 255)]
}
