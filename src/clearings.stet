// Keeps decorations away from anything that carries meaning, and from each other.
import random { Rng }
import ./chalk { between }
import ./geometry { Point, Rect, bounds_of, point }
import ./layout { Layout }

const cell_size = 24.0

// The cells of a grid over the slate that have something in them.
pub type Clearings { taken: Set<(Int, Int)> }

pub fn Clearings.around(layout: Layout) -> Clearings {
  var clearings = Clearings { taken: Set() }
  for label in layout.labels() { clearings.occupy(label.bounds().grown(18.0)) }
  for root in layout.roots { clearings.occupy_path(root.path, 10.0) }
  for cord in layout.cords {
    clearings.occupy_path(cord.path, 30.0 + 1.2 * layout.scale.pixels(cord.repayment.amount))
  }

  for stand in layout.stands {
    clearings.occupy(bounds_of(stand.tree.crown.map(at => at.plus(stand.foot)) + [stand.foot]))
    clearings.occupy_path(stand.taproot, 14.0)
  }

  for truffle in layout.truffles {
    clearings.occupy(
      Rect.around(truffle.label.centre, 2.0 * truffle.radii.x, 2.0 * truffle.radii.y).grown(10.0)
    )
    for thread in [truffle.feed] + truffle.shares {
      clearings.occupy_path(thread.path, layout.scale.pixels(thread.amount))
    }
  }

  clearings
}

fn cell(position: F64) -> Int {
  (position / cell_size).floor().to_int() else panic("a position in the picture is finite")
}

pub fn Clearings.occupy(edit self, box: Rect) {
  for x in cell(box.left)..=cell(box.right) {
    for y in cell(box.top)..=cell(box.bottom) { @taken.add((x, y)) }
  }
}

pub fn Clearings.occupy_path(edit self, path: [Point], width: F64) {
  for at in path { @occupy(Rect.around(at, width + 12.0, width + 12.0)) }
}

fn Clearings.is_clear(self, box: Rect) -> Bool {
  for x in cell(box.left)..=cell(box.right) {
    for y in cell(box.top)..=cell(box.bottom) {
      if @taken.has((x, y)) { return false }
    }
  }

  true
}

// Tries a few places in `area` for something of this radius, and occupies the first that's clear.
pub fn Clearings.find(edit self, edit rng: Rng, area: Rect, radius: F64, tries: Int) -> Point? {
  inner = area.grown(-radius)
  for _ in 0..tries {
    at = point(
      between(edit rng, inner.left, inner.right),
      between(edit rng, inner.top, inner.bottom),
    )
    box = Rect.around(at, 2.0 * radius, 2.0 * radius)
    if @is_clear(box) {
      @occupy(box)
      return at
    }
  }

  none
}
