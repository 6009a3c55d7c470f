// Plain geometry for checking threads, whether they come from the layout or from the SVG.
import ./geometry { Point, Rect, heading, point, straight }

// A stretch of thread, as thick as it's drawn.
pub data Band { path: List<Point>, width: F64 }

// Two convex shapes are apart if their shadows are apart along one of their edges' directions.
pub fn Band.touches(self, box: Rect) -> Bool {
  box_corners = [
    point(box.left, box.top),
    point(box.right, box.top),
    point(box.right, box.bottom),
    point(box.left, box.bottom),
  ]
  reach = box.grown(@width / 2.0 + 2.0)
  for at in 1..@path.size {
    (a, b) = (@path[at - 1], @path[at])
    if a == b or not reach.overlaps(geometry.bounds_of([a, b])) { continue }
    along = heading(a, b)
    half = along.across().times(@width / 2.0 + 1.0)
    corners = [a.plus(half), a.minus(half), b.plus(half), b.minus(half)]
    is_apart = [point(1.0, 0.0), point(0.0, 1.0), along, along.across()].any(axis => {
      (ours, theirs) = (shadow(corners, axis), shadow(box_corners, axis))
      ours.right < theirs.left or theirs.right < ours.left
    })

    if not is_apart { return true }
  }

  false
}

fn shadow(corners: [Point], axis: Point) -> Rect {
  geometry.bounds_of(corners.map(at => point(at.x * axis.x + at.y * axis.y, 0.0)))
}

pub fn distance_to_segment(at: Point, a: Point, b: Point) -> F64 {
  (along, offset) = (heading(a, b), at.minus(a))
  at.distance(
    a.plus(along.times((offset.x * along.x + offset.y * along.y).clamp(0.0, a.distance(b))))
  )
}

// The way that a path runs at a point, if that's within `reach` of it.
pub fn heading_near(path: [Point], at: Point, reach: F64) -> Point? {
  near = Rect.around(at, 2.0 * reach, 2.0 * reach)
  for step in 1..path.size {
    (a, b) = (path[step - 1], path[step])
    if max(a.x, b.x) < near.left or min(a.x, b.x) > near.right { continue }
    if max(a.y, b.y) < near.top or min(a.y, b.y) > near.bottom { continue }
    if a != b and distance_to_segment(at, a, b) <= reach { return heading(a, b) }
  }

  none
}

// The eye loses a thread where another touches it while going nearly the same way. Returns such a
// place, unless it's hidden in a truffle's body.
pub fn Band.tangle(self, other: Band, is_hidden: fn(Point) -> Bool) -> Point? {
  clearance = (@width + other.width) / 2.0 + 2.0
  reach = geometry.bounds_of(other.path).grown(clearance)
  for i in 1..@path.size {
    at = @path[i]
    if not reach.holds(at) { continue }
    for j in 1..other.path.size {
      (a, b) = (other.path[j - 1], other.path[j])
      if (a.x - at.x).abs() > clearance + 30.0 or (a.y - at.y).abs() > clearance + 30.0 { continue }
      if distance_to_segment(at, a, b) >= clearance { continue }
      (ours, theirs) = (heading(@path[i - 1], at), heading(a, b))
      is_square = (ours.x * theirs.x + ours.y * theirs.y).abs() < 0.71  // 45 degrees or more
      if not is_square and not is_hidden(at) { return at }
    }
  }

  none
}

test "the checks notice a crossed label and a tangle" {
  level = Band { path: straight(point(0.0, 0.0), point(200.0, 0.0)), width: 10.0 }
  expect level.touches(Rect.around(point(100.0, 14.0), 4.0, 20.0))
  expect not level.touches(Rect.around(point(100.0, 17.0), 4.0, 20.0))
  expect level.tangle(
    Band { path: straight(point(0.0, -20.0), point(200.0, 20.0)), width: 1.0 },
    _ => false,
  ) is not none
  expect level.tangle(
    Band { path: straight(point(99.0, -90.0), point(99.0, 90.0)), width: 1.0 },
    _ => false,
  ) is none
}

test "a long straight step is seen to cross a box that's far from both its ends" {
  step = Band { path: [point(0.0, 0.0), point(900.0, 0.0)], width: 1.0 }
  expect step.touches(Rect.around(point(450.0, 0.0), 4.0, 4.0))
}
