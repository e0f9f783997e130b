// Fits two animals into a cell of the strip. An extent is in centimeters of animal, and a scale is
// the millimeters of paper for each of those. Other lengths are in millimeters, from the middle of
// the bottom of the cell.
import ../rules/animal { Length }
import ./figure { Extent }

pub const earth_height = 4.5
const margin = 0.75

// These are a little over the 0.5 mm and the fifth that are promised, since paths are rounded.
const gap = 0.56
const least_share = 0.202

// `pieces` cover the animal's outlines in all of its drawings, and `extent` covers the pieces.
pub data Cell { width: F64, height: F64, extent: Extent, pieces: List<Extent>, legs: Length }

// The near animal stands on the earth, in the middle. The distant one stands on the horizon.
pub data Layout { scale: F64, horizon: F64, distant_x: F64, distant_scale: F64 }

// The near animal's scale, if it has the cell to itself.
fn Cell.full_scale(self) -> F64 {
  min((@width - 2.0 * margin) / @extent.width(), (@height - earth_height - margin) / @extent.top)
}

// The horizon is about level with the near animal's back, unless it has to be higher.
fn Cell.lowest_horizon(self, scale: F64) -> F64 {
  (earth_height + F64(@legs + 22) * scale).clamp(0.5 * @height, 0.8 * @height)
}

// The largest scale at which an animal fits above a horizon.
fn Cell.room_above(self, horizon: F64) -> F64 { (@height - horizon - margin) / @extent.top }

// Raises the horizon over every piece of the near animal that passes under the distant one.
fn Cell.arranged(self, scale: F64, distant_scale: F64) -> Layout {
  (middle, distant_x) = (@extent.middle(), -0.24 * @width)
  left = distant_x + (@extent.left - middle) * distant_scale - gap
  right = distant_x + (@extent.right - middle) * distant_scale + gap

  var horizon = @lowest_horizon(scale)
  for piece in @pieces {
    if (piece.right - middle) * scale > left and (piece.left - middle) * scale < right {
      horizon = max(horizon, earth_height + piece.top * scale + gap)
    }
  }

  Layout { scale, horizon, distant_x, distant_scale }
}

fn Cell.holds(self, layout: Layout) -> Bool { layout.distant_scale <= @room_above(layout.horizon) }

pub fn Layout.new(cell: Cell) -> Layout {
  full = cell.full_scale()
  largest = min(full / 2.0, cell.room_above(cell.lowest_horizon(full)))

  // The distant animal gives way first, and the near one only if that isn't enough.
  for step in 0..10 {
    layout = cell.arranged(full, largest + (least_share * full - largest) * (F64(step) / 10.0))
    if cell.holds(layout) { return layout }
  }

  for percent in reverse 82..=100 {
    scale = full * (F64(percent) / 100.0)
    layout = cell.arranged(scale, least_share * scale)
    if cell.holds(layout) { return layout }
  }

  // At this size, one animal fits over the very top of the other.
  scale = 0.81 * full
  cell.arranged(scale, least_share * scale)
}
