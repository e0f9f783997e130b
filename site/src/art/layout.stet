// Fits two animals into a cell of the strip. An extent is in centimeters of animal, and a scale is
// the millimeters of paper for each of those. Other lengths are in millimeters, from the middle of
// the bottom of the cell.
import ../rules/animal { Length }
import ./figure { Extent }

pub const earth_height = 4.5
const margin = 0.75

// These are a little over the 0.5 mm and the fifth that are promised, since paths are rounded.
const gap = 0.56
const least_share = 0.202

// `pieces` cover the animal's outlines in all of its drawings, and `extent` covers the pieces.
// Rounding errors only have a bound if the numbers do, so the extent's is far wider than any build.
pub data Cell { width: F64, height: F64, extent: Extent, pieces: List<Extent>, legs: Length }
  where 20.0 <= width <= 80.0
    and 33.6 <= height <= 49.0
    and -1000.0 <= extent.left <= -30.0
    and 30.0 <= extent.right <= 1000.0
    and 50.0 <= extent.top <= 1000.0
    and pieces.all(piece => covers(extent, piece))

fn covers(extent: Extent, piece: Extent) -> Bool {
  extent.left - 0.001 <= piece.left <= piece.right <= extent.right + 0.001
    and -1000.0 <= piece.top <= extent.top + 0.001
}

// The near animal stands on the earth, in the middle. The distant one stands on the horizon.
pub data Layout { scale: F64, horizon: F64, distant_x: F64, distant_scale: F64 }

// Where a point of an animal is on the paper, if it's `x` ahead of the middle of the back.
spec fn on_paper(cell: Cell, x: F64, scale: F64) -> F64 { (x - cell.extent.middle()) * scale }

// Whether a piece of the near animal is well behind or well ahead of the whole distant one.
spec fn is_beside(
  cell: Cell,
  piece: Extent,
  scale: F64,
  distant_x: F64,
  distant_scale: F64,
) -> Bool {
  on_paper(cell, piece.right, scale) + 0.55
      <= distant_x + on_paper(cell, cell.extent.left, distant_scale)
    or on_paper(cell, piece.left, scale) - 0.55
      >= distant_x + on_paper(cell, cell.extent.right, distant_scale)
}

spec fn is_below(piece: Extent, scale: F64, horizon: F64) -> Bool {
  4.5 + piece.top * scale + 0.55 <= horizon
}

pub spec fn keeps_apart(cell: Cell, layout: Layout) -> Bool {
  every piece in cell.pieces {
    is_beside(cell, piece, layout.scale, layout.distant_x, layout.distant_scale)
      or is_below(piece, layout.scale, layout.horizon)
  }
}

spec fn is_inside(cell: Cell, x: F64, ground: F64, scale: F64) -> Bool {
  0.5 - cell.width / 2.0 <= x + on_paper(cell, cell.extent.left, scale)
    and x + on_paper(cell, cell.extent.right, scale) <= cell.width / 2.0 - 0.5
    and 4.5 <= ground
    and ground + cell.extent.top * scale <= cell.height - 0.5
}

// The near animal's scale, if it has the cell to itself.
fn Cell.full_scale(self) -> F64 {
  claim 0.009 <= result <= 0.9
  claim result * @extent.width() <= @width - 1.499 and result * @extent.top <= @height - 5.249

  min((@width - 2.0 * margin) / @extent.width(), (@height - earth_height - margin) / @extent.top)
}

// The horizon is about level with the near animal's back, unless it has to be higher.
fn Cell.lowest_horizon(self, scale: F64) -> F64 {
  proved require 0.0 <= scale <= 1.0
  claim 16.0 <= result <= 0.8 * @height

  (earth_height + F64(@legs + 22) * scale).clamp(0.5 * @height, 0.8 * @height)
}

// The largest scale at which an animal fits above a horizon.
fn Cell.room_above(self, horizon: F64) -> F64 {
  proved require 0.0 <= horizon <= 2000.0
  claim result.abs() <= 50.0 and (horizon + @extent.top * result + 0.75 - @height).abs() <= 0.001

  (@height - horizon - margin) / @extent.top
}

// How high the horizon has to be for the distant animal to clear one piece of the near one.
fn Cell.horizon_over(self, piece: Extent, scale: F64, distant_x: F64, distant_scale: F64) -> F64 {
  proved require covers(@extent, piece), -80.0 <= distant_x <= 0.0
  proved require 0.0 <= scale <= 1.0, 0.0 <= distant_scale <= 1.0
  claim is_beside(self, piece, scale, distant_x, distant_scale) or is_below(piece, scale, result)
  claim result <= 5.07 + @extent.top * scale

  middle = @extent.middle()
  left = distant_x + (@extent.left - middle) * distant_scale - gap
  right = distant_x + (@extent.right - middle) * distant_scale + gap
  if (piece.right - middle) * scale <= left or (piece.left - middle) * scale >= right { return 0.0 }

  earth_height + piece.top * scale + gap
}

// Stands both animals at these scales, with the horizon no higher than it has to be.
fn Cell.arranged(self, scale: F64, distant_scale: F64) -> Layout {
  proved require 0.0 <= scale <= 1.0, 0.0 <= distant_scale <= 1.0
  claim result.scale == scale and result.distant_scale == distant_scale
  claim result.distant_x == -0.24 * @width
  claim keeps_apart(self, result)
  claim 16.0 <= result.horizon <= max(0.8 * @height, 5.07 + @extent.top * scale) <= 2000.0

  distant_x = -0.24 * @width
  var horizon = @lowest_horizon(scale)
  for i, piece in @pieces {
    invariant 16.0 <= horizon <= max(0.8 * @height, 5.07 + @extent.top * scale)
    invariant every done in @pieces[..i] {
      is_beside(self, done, scale, distant_x, distant_scale) or is_below(done, scale, horizon)
    }

    horizon = max(horizon, @horizon_over(piece, scale, distant_x, distant_scale))
  }

  Layout { scale, horizon, distant_x, distant_scale }
}

fn Cell.has_room_for(self, layout: Layout) -> Bool {
  proved require 0.0 <= layout.horizon <= 2000.0, 0.0 <= layout.distant_scale <= 1.0
  claim if result {
    layout.horizon + @extent.top * layout.distant_scale <= @height - 0.5
  }

  layout.distant_scale <= @room_above(layout.horizon)
}

proof fn is_centered(cell: Cell, scale: F64, largest: F64) {
  require 0.0 <= scale <= largest <= 1.0

  spec half = largest * cell.extent.width() / 2.0 + 0.01
  claim -half <= on_paper(cell, cell.extent.left, scale)
  claim on_paper(cell, cell.extent.right, scale) <= half
}

proof fn smaller_animals_fit(cell: Cell, layout: Layout, full: F64) {
  require 0.009 <= full <= 0.9
  require full * cell.extent.width() <= cell.width - 1.499,
    full * cell.extent.top <= cell.height - 5.249
  require 0.0 <= layout.scale <= full, 0.0 <= layout.distant_scale <= full / 2.0
  require layout.distant_x == -0.24 * cell.width, 16.0 <= layout.horizon
  require layout.horizon + cell.extent.top * layout.distant_scale <= cell.height - 0.5
  claim is_inside(cell, 0.0, 4.5, layout.scale)
  claim is_inside(cell, layout.distant_x, layout.horizon, layout.distant_scale)

  is_centered(cell, layout.scale, full)
  is_centered(cell, layout.distant_scale, full / 2.0)
}

proof fn one_fits_over_the_other(cell: Cell, full: F64, horizon: F64) {
  require 0.009 <= full <= 0.9, full * cell.extent.top <= cell.height - 5.249
  require 16.0 <= horizon <= max(0.8 * cell.height, 5.07 + cell.extent.top * (0.81 * full))
  claim horizon + cell.extent.top * (least_share * (0.81 * full)) <= cell.height - 0.5
}

// The layout is the same for every drawing, so that neither animal jumps or changes size.
pub fn Layout.new(cell: Cell) -> Layout {
  claim keeps_apart(cell, result)
  claim is_inside(cell, 0.0, 4.5, result.scale)
  claim is_inside(cell, result.distant_x, result.horizon, result.distant_scale)

  // The near animal is at most a fifth smaller than one that would fill the cell alone.
  spec alone = min((cell.width - 1.5) / cell.extent.width(), (cell.height - 5.25) / cell.extent.top)
  claim 0.8 * alone <= result.scale
  claim result.scale / 5.0 <= result.distant_scale

  // The distant animal gives way first, and the near one only if that isn't enough.
  full = cell.full_scale()
  var distant_scale = min(full / 2.0, cell.room_above(cell.lowest_horizon(full)))
  while distant_scale > least_share * full {
    invariant distant_scale <= full / 2.0

    layout = cell.arranged(full, distant_scale)
    if cell.has_room_for(layout) {
      proof smaller_animals_fit(cell, layout, full)
      return layout
    }

    distant_scale *= 0.95
  }

  var scale = full
  while scale > 0.81 * full {
    invariant scale <= full

    layout = cell.arranged(scale, least_share * scale)
    if cell.has_room_for(layout) {
      proof smaller_animals_fit(cell, layout, full)
      return layout
    }

    scale *= 0.99
  }

  // At this size, one animal fits over the very top of the other.
  layout = cell.arranged(0.81 * full, least_share * (0.81 * full))
  proof one_fits_over_the_other(cell, full, layout.horizon)
  proof smaller_animals_fit(cell, layout, full)
  layout
}
