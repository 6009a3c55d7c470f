// Points, boxes and curves, in pixels. As in SVG, y grows downward.

pub data Point { x: F64, y: F64 }

pub fn point(x: F64, y: F64) -> Point { Point { x, y } }
pub fn polar(radius: F64, angle: F64) -> Point { point(radius * angle.cos(), radius * angle.sin()) }

pub fn Point.shifted(self, dx: F64, dy: F64) -> Point { point(@x + dx, @y + dy) }
pub fn Point.plus(self, other: Point) -> Point { @shifted(other.x, other.y) }
pub fn Point.minus(self, other: Point) -> Point { @shifted(-other.x, -other.y) }
pub fn Point.times(self, factor: F64) -> Point { point(@x * factor, @y * factor) }
pub fn Point.length(self) -> F64 { (@x * @x + @y * @y).sqrt() }
pub fn Point.distance(self, other: Point) -> F64 { @minus(other).length() }

pub fn Point.towards(self, other: Point, part: F64) -> Point {
  @plus(other.minus(self).times(part))
}

pub data Rect { left: F64, top: F64, right: F64, bottom: F64 }

pub fn Rect.around(centre: Point, width: F64, height: F64) -> Rect {
  Rect {
    left: centre.x - width / 2.0,
    top: centre.y - height / 2.0,
    right: centre.x + width / 2.0,
    bottom: centre.y + height / 2.0,
  }
}

pub fn Rect.width(self) -> F64 { @right - @left }
pub fn Rect.height(self) -> F64 { @bottom - @top }
pub fn Rect.centre(self) -> Point { point((@left + @right) / 2.0, (@top + @bottom) / 2.0) }

pub fn Rect.grown(self, margin: F64) -> Rect {
  Rect {
    left: @left - margin,
    top: @top - margin,
    right: @right + margin,
    bottom: @bottom + margin,
  }
}

// Clockwise from the top left.
pub fn Rect.corners(self) -> List<Point> {
  [point(@left, @top), point(@right, @top), point(@right, @bottom), point(@left, @bottom)]
}

pub fn Rect.holds(self, at: Point) -> Bool { @left <= at.x <= @right and @top <= at.y <= @bottom }

pub fn Rect.overlaps(self, other: Rect) -> Bool {
  @left < other.right and other.left < @right and @top < other.bottom and other.top < @bottom
}

// The number of steps that cover a length, with none longer than `step`.
pub fn steps_in(length: F64, step: F64) -> Int {
  max((length / step).ceil().to_int() else panic("a length in the picture is finite"), 1)
}

// Follows a curve from 0 to 1, including both ends.
pub fn sample(steps: Int, position: fn(F64) -> Point) -> List<Point> {
  List.filled_by(steps + 1, step => position(F64(step) / F64(steps)))
}

pub fn bounds_of(points: [Point]) -> Rect {
  var bounds = Rect.around(points[0], 0.0, 0.0)
  for at in points {
    bounds = Rect {
      left: min(bounds.left, at.x),
      top: min(bounds.top, at.y),
      right: max(bounds.right, at.x),
      bottom: max(bounds.bottom, at.y),
    }
  }

  bounds
}

// The area inside an outline that ends where it starts.
pub fn area_of(outline: [Point]) -> F64 {
  var twice = 0.0
  for at in 1..outline.size {
    twice += outline[at - 1].x * outline[at].y - outline[at].x * outline[at - 1].y
  }

  twice.abs() / 2.0
}

// A cubic Bézier curve.
pub fn curve(start: Point, pull: Point, push: Point, end: Point) -> List<Point> {
  length = start.distance(pull) + pull.distance(push) + push.distance(end)
  sample(steps_in(length, 9.0), t => {
    middle = pull.towards(push, t)
    start.towards(pull, t).towards(middle, t).towards(middle.towards(push.towards(end, t), t), t)
  })
}

// A straight line with enough points along it to be bent smoothly later.
pub fn straight(start: Point, end: Point) -> List<Point> {
  sample(steps_in(start.distance(end), 18.0), t => start.towards(end, t))
}

// Joins paths, each of which starts where the one before it ends.
pub fn chain(paths: [List<Point>]) -> List<Point> {
  var joined = List<Point>()
  for path in paths {
    for at in path {
      if joined.last() is some(last) and last.distance(at) < 0.5 { continue }
      joined.push(at)
    }
  }

  joined
}

// The direction from one point to another, with a length of 1.
pub fn heading(from: Point, to: Point) -> Point { to.minus(from).times(1.0 / from.distance(to)) }

// Turns a direction by a right angle.
pub fn Point.across(self) -> Point { point(-@y, @x) }

// A place on a path, and the way that the path is going there.
pub data Station { at: Point, along: Point }

// Places at even distances along a path, starting half a step in.
pub fn stations(path: [Point], step: F64) -> List<Station> {
  var found = List<Station>(), ahead = step / 2.0
  for at in 1..path.size {
    length = path[at - 1].distance(path[at])
    while ahead < length {
      along = heading(path[at - 1], path[at])
      found.push(Station { at: path[at - 1].plus(along.times(ahead)), along })
      ahead += step
    }

    ahead -= length
  }

  found
}

pub fn Station.offset(self, forward: F64, sideways: F64) -> Point {
  @at.plus(@along.times(forward)).plus(@along.across().times(sideways))
}

// The outline of a path whose width changes evenly from one end to the other.
pub fn tapered(path: [Point], start_width: F64, end_width: F64) -> List<Point> {
  var left = List<Point>(), right = List<Point>()
  for at, spot in path {
    width = start_width + (end_width - start_width) * F64(at) / F64(path.size - 1)
    half =
      heading(path[max(at - 1, 0)], path[min(at + 1, path.size - 1)]).across().times(width / 2.0)
    left.push(spot.plus(half))
    right.push(spot.minus(half))
  }

  left + right.reversed() + [left[0]]
}

// The point at this angle on a curve between a circle (`squareness` 2) and the square around it.
pub fn superellipse(angle: F64, squareness: F64) -> Point {
  unit = polar(1.0, angle)
  unit.times((unit.x.abs().pow(squareness) + unit.y.abs().pow(squareness)).pow(-1.0 / squareness))
}
