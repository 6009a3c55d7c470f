// Works out what a drawing says, as a person would: by following each thread to whatever it
// touches, reading the label there, and measuring the thread against the key.
import colors { Color }
import ./bands { heading_near }
import ./geometry { Point, Rect, heading, point }
import ./money
import ./svg { Drawing, Shape, Part }

pub data Tree {
  name: Text,
  words: Text,  // all of the label over its crown
  colour: Color,
  crown: List<Point>,
  taproot: List<Point>,
  knots: List<Text>,  // what they say, from the top down
}

pub type End = tree(Size) | truffle(Size)

// A thread or a cord. `shape` is its place in the drawing, and `arrows` are those of its arrows.
pub data Flow {
  from: End,
  to: End,
  pence: F64,
  colour: Color,
  tooltip: Text,
  shape: Size,
  arrows: Size?,
}

pub data Truffle { words: Text, colour: Color, body: Shape, threads: List<Flow> = [] }

pub data Forest { trees: List<Tree>, truffles: List<Truffle>, cords: List<Flow> = [] }

pub fn Forest.flows(self) -> List<Flow> { @truffles.flat_map(truffle => truffle.threads) + @cords }

pub fn Forest.name(self, end: End) -> Text {
  match end {
    :tree(at) => @trees[at].name
    :truffle(at) => @truffles[at].words
  }
}

// A label can break its lines anywhere, even inside a word, so words are compared without spaces.
pub fn squeezed(words: Str) -> Text { words.replace(" ", "") }

fn only<T: Copy>(found: [T], what: Str) -> T {
  if found.size != 1 { panic("expected one {what}, and found {found.size}") }
  found[0]
}

fn stroke_colour(shape: Shape) -> Color { shape.stroke?.colour else panic("the shape is a line") }

pub fn read(drawing: Drawing) -> Forest {
  labels = drawing.parts_of("label").map(label => (label.words, drawing.bounds(label)))
  var forest = Forest {
    trees: drawing.parts_of("crown")
      .map(crown => read_tree(drawing, drawing.first_shape(crown), labels)),
    truffles: drawing.parts_of("truffle").map(truffle => read_truffle(drawing, truffle, labels)),
  }

  tips = drawing.parts_of("root").map(root => root_tip(forest.trees, drawing.first_shape(root)))
  var samples = List<Shape>(), joined = List<(Part, End, End)>()
  for part in drawing.parts_of("money") {
    shape = drawing.first_shape(part)
    path = only(shape.paths, "stretch in a thread")
    match (forest.end_at(path[0], tips), forest.end_at(path[path.size - 1], tips)) {
      (some(from), some(to)) => joined.push((part, from, to))
      (none, none) => samples.push(shape)
      else => panic("'{part.words}' has a loose end")
    }
  }

  penny = width_of_a_penny(samples, labels)
  all_arrows = drawing.parts_of("arrows").flat_map(part => part.shapes)
  for (part, start, end) in joined {
    shape = drawing.first_shape(part)
    (pence, colour) = (shape.width / penny, stroke_colour(shape))
    line = shape.paths[0]
    arrows = all_arrows.first_where(at => is_strung_on(drawing.shapes[at], line))
    is_reversed = arrows is some(at) and points_back(drawing.shapes[at], line)
    (from, to) = if is_reversed { (end, start) } else { (start, end) }
    flow = Flow { from, to, pence, colour, tooltip: part.words, shape: part.shapes[0], arrows }
    match (from, to) {
      (:truffle(at), _) | (_, :truffle(at)) => forest.truffles[at].threads.push(flow)
      else => forest.cords.push(flow)
    }
  }

  expect forest.flows().filter_map(flow => flow.arrows).sorted() == all_arrows
  forest
}

// An arrow is three points, with its tip in the middle.
fn is_strung_on(arrows: Shape, line: [Point]) -> Bool {
  arrows.paths.all(arrow => heading_near(line, arrow[1], 0.2) is not none)
}

// Whether the arrows point against the way that the line was drawn. They all have to agree.
fn points_back(arrows: Shape, line: [Point]) -> Bool {
  alignments = arrows.paths.map(arrow => {
    [left, tip, right] = arrow else panic("an arrow has two barbs")
    along = heading_near(line, tip, 0.2) else panic("an arrow is on its line")
    pointing = heading(left.towards(right, 0.5), tip)
    pointing.x * along.x + pointing.y * along.y
  })

  is_back = alignments.all(each => each < -0.7)
  expect is_back or alignments.all(each => each > 0.7)
  is_back
}

// The middle line of a root's outline, which goes down one side and back up the other.
fn spine(root: Shape) -> List<Point> {
  outline = root.paths[0]
  count = (outline.size - 2) / 2
  List.filled_by(count, at => outline[at].towards(outline[2 * count - 1 - at], 0.5))
}

// A tree's name is just over its crown, and its taproot starts at the foot of its trunk.
fn read_tree(drawing: Drawing, crown: Shape, labels: [(Text, Rect)]) -> Tree {
  over = Rect { ..crown.bounds, top: crown.bounds.top - 20.0 }
  (words, _) = only(labels.filter(((_, box)) => box.overlaps(over)), "name over a crown")
  trunks = drawing.parts_of("trunk").map(trunk => drawing.first_shape(trunk).bounds)
  trunk = only(trunks.filter(box => crown.encloses(point(box.centre().x, box.top))), "trunk")
  taproots = drawing.parts_of("taproot").map(taproot => spine(drawing.first_shape(taproot)))
  taproot = only(taproots.filter(path => trunk.grown(1.0).holds(path[0])), "taproot")
  knots = drawing.parts_of("knot")
    .map(knot => drawing.first_shape(knot))
    .filter(knot => taproot.any(at => knot.encloses(at)))
    .sorted_by(knot => knot.bounds.top)
  Tree {
    name: words.cut_text(" paid ").0,
    words,
    colour: stroke_colour(crown),
    crown: crown.paths[0],
    taproot,
    knots: knots.map(knot => words_in(knot, labels)),
  }
}

fn words_in(shape: Shape, labels: [(Text, Rect)]) -> Text {
  only(labels.filter(((_, box)) => box.corners().all(at => shape.encloses(at))), "label inside").0
}

fn read_truffle(drawing: Drawing, truffle: Part, labels: [(Text, Rect)]) -> Truffle {
  body = drawing.first_shape(truffle)
  rim = truffle.shapes.first_where(at => drawing.shapes[at].stroke is not none)
    else panic("it has a rim")
  Truffle { words: words_in(body, labels), colour: stroke_colour(drawing.shapes[rim]), body }
}

// Where a root ends, and the tree from whose taproot it starts.
fn root_tip(trees: [Tree], root: Shape) -> (Point, End) {
  path = spine(root)
  owner = trees.find_where(tree => tree.taproot.any(at => at.distance(path[0]) < 25.0))
    else panic("a root grows from a taproot")
  (path[path.size - 1], :tree(owner))
}

fn Forest.end_at(self, at: Point, tips: [(Point, End)]) -> End? {
  if tips.first_where(((tip, _)) => tip.distance(at) < 1.0) is some((_, tree)) { return tree }
  :truffle(try @truffles.find_where(truffle => truffle.body.encloses(at)))
}

// Each of the key's samples has its amount just to its right, and they all have to agree.
fn width_of_a_penny(samples: [Shape], labels: [(Text, Rect)]) -> F64 {
  widths = samples.map(sample => {
    beside = sample.paths[0][1].shifted(25.0, 0.0)
    (words, _) = only(labels.filter(((_, box)) => box.holds(beside)), "amount by a sample")
    (pence, _) = money.parse(words) else panic("a sample's label is an amount")
    sample.width / F64(pence)
  })

  expect not widths.is_empty()
  for width in widths { expect (width / widths[0] - 1.0).abs() < 1e-14 }
  widths[0]
}
