// How threads are routed. Each tree has a taproot in a column of its own, and each of its threads
// runs down a track beside that, until it turns off into the gap between two columns. The
// shallowest has the outermost track, so threads only ever cross squarely, a level one over an
// upright one.
//
// All of this is planned on straight lines, and then bent by `sway`. Gap g is right of column g.
import ./geometry { Point, chain, curve, point, straight }

const sway_reach = 20.0

// Bends the whole underground at once, so whatever was apart stays apart.
pub fn sway(at: Point) -> Point {
  at.shifted(
    sway_reach * (at.y / 105.0 + at.x / 420.0).sin(),
    sway_reach * (at.x / 125.0 + at.y / 500.0).sin(),
  )
}

pub fn swayed(path: [Point]) -> List<Point> { path.map(at => sway(at)) }

// Labels and truffles aren't bent, so they need a margin. Returns how far, across and down, a
// thread may sway toward one that reaches `radii` from its centre. The factors come from sway's
// steepest slopes, allowing for a shift in one direction along a slope in the other.
pub fn slack(radii: Point) -> Point {
  point(
    min(0.08 * radii.x + 0.2 * radii.y, 2.0 * sway_reach),
    min(0.16 * radii.x + 0.08 * radii.y, 2.0 * sway_reach),
  )
}

// The room that a thread takes beside its neighbours, which sway can squeeze a little. The
// thinnest needs room for its trail of dots.
pub fn pitch(width: F64) -> F64 { max(width, 3.0) * 1.1 + 8.0 }

// `offset` is from the taproot, and is negative on its left. `width` is that of its thread.
pub data Track { column: Size, offset: F64, width: F64 }

pub fn Track.side(self) -> F64 {
  if @offset < 0.0 { -1.0 } else { 1.0 }
}

pub fn Track.gap(self) -> Int {
  if @offset < 0.0 { @column - 1 } else { @column }
}

// The tracks beside every taproot, and how far they reach on each side of it.
pub type Bundles {
  pub readonly tracks: List<Track>,
  pub readonly left: List<F64>,
  pub readonly right: List<F64>,
}

pub fn Bundles.new(columns: Size) -> Bundles {
  Bundles { tracks: [], left: List.filled(columns, 9.0), right: List.filled(columns, 9.0) }
}

// Adds a track outside the others, on the side that faces `gap`. So add the deepest first.
// `room` is its width with anything that's strung on it.
pub fn Bundles.add(edit self, column: Size, gap: Size, width: F64, room: F64) -> Track {
  is_left = gap < column
  edit reach = if is_left { @left[column] } else { @right[column] }
  middle = reach + pitch(room) / 2.0
  reach += pitch(room)
  track = Track { column, offset: if is_left { -middle } else { middle }, width }
  @tracks.push(track)
  track
}

// How much of a gap's width the tracks on both sides of it take.
pub fn Bundles.taken(self, gap: Size) -> F64 { @right[gap] + @left[gap + 1] }

// The room that a gap needs between its tracks, for threads to turn in.
pub const turning_room = 150.0

// The least height in which a thread turns from level to upright.
pub const turning_height = 62.0

// A layer of soil that's being filled from the top. Its tracks hang from fans of roots.
pub type Bed {
  pub readonly columns: List<F64>,
  pub readonly bundles: Bundles,
  pub readonly top: F64,
  root_depth: F64,
  pub floor: List<F64>,  // how deep each gap has been filled
}

const root_slope = 0.35

pub fn Bed.new(columns: [F64], bundles: Bundles, top: F64) -> Bed {
  var widest = 0.0
  for track in bundles.tracks { widest = max(widest, track.offset.abs()) }
  root_depth = 70.0 + 2.0 * root_slope * widest
  Bed { columns, bundles, top, root_depth, floor: List.filled(columns.size - 1, top + root_depth) }
}

pub fn Bed.bottom(self) -> F64 { @floor.max() else panic("there's always a gap") }

// The middle of the room between a gap's tracks.
pub fn Bed.middle(self, gap: Size) -> F64 {
  (@columns[gap] + @bundles.right[gap] + @columns[gap + 1] - @bundles.left[gap + 1]) / 2.0
}

// Where a track meets its root. Outer roots are shallower.
pub fn Bed.tip(self, track: Track) -> Point {
  point(@columns[track.column] + track.offset, @top + @root_depth - root_slope * track.offset.abs())
}

// Where a level thread starts to turn up into a track.
pub fn Bed.turn_x(self, track: Track) -> F64 {
  gap = track.gap()
  room = @columns[gap + 1] - @columns[gap] - @bundles.taken(gap)
  @tip(track).x + track.side() * min(0.8 * room, 210.0)
}

// Where a thread at depth `y` has finished turning, and is on its track.
pub fn Bed.turn_end(self, track: Track, y: F64) -> Point {
  point(@tip(track).x, max(@floor[track.gap()], y - 190.0))
}

// The path of a level thread from `start`, as it turns up a track and climbs to the root.
pub fn Bed.climb(self, start: Point, track: Track) -> List<Point> {
  end = @turn_end(track, start.y)
  corner = point(end.x, start.y)
  turn = curve(start, start.towards(corner, 0.58), end.towards(corner, 0.58), end)
  chain([turn, straight(end, @tip(track))])
}

pub fn Bed.root(self, track: Track) -> List<Point> {
  start = point(@columns[track.column] + 16.0 * track.offset / (track.offset.abs() + 30.0), @top)
  tip = @tip(track)
  drop = tip.y - start.y
  curve(start, start.shifted(0.1 * track.offset, 0.45 * drop), tip.shifted(0.0, -0.55 * drop), tip)
}
