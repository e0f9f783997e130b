// Fits the near animals and a distant one into a cell of the strip. An extent is in centimeters of
// animal, and a scale is the millimeters of paper for each of those. Other lengths are in
// millimeters, from the middle of the bottom of the cell.
import ../rules/animal { Length }
import ./extent { Extent }

pub const earth_height = 4.5
const margin = 0.75

// Each of these is a little over what's promised, to allow for rounding. That's 0.5 mm between two
// animals, four fifths of their full size for the near ones, and a fifth of the leader's size for
// the distant one.
const gap = 0.56
const least_near_share = 0.81
const least_distant_share = 0.202

// Where the middle of the distant animal is, as a share of the cell's width. It goes to the rear,
// away from the leader's head, but it may be almost half as wide as the cell, so a whole quarter
// would bring it too near the edge.
const distant_offset = -0.24

// A leg's length and this many centimeters is just above the bulkiest back, apart from any hump.
const back_clearance = 22

// `boxes` cover the near animals' outlines in all of their drawings, and `extent` covers the
// boxes. `nose_to_tail` is its width without the bare ground between a leader and a follower. The
// distant animal is a copy of the leader.
pub data Cell {
  width: F64,
  height: F64,
  extent: Extent,
  nose_to_tail: F64,
  leader: Extent,
  boxes: List<Extent>,
  legs: Length,
}
  where 20.0 <= width <= 80.0
    and 33.6 <= height <= 49.0
    and is_sensible(extent)
    and is_sensible(leader)
    and extent.left <= leader.left
    and leader.right <= extent.right
    and leader.top <= extent.top
    and 0.85 * extent.width() <= nose_to_tail <= extent.width()
    and boxes.all(box => covers(extent, box))

// Rounding errors only have a bound if the numbers do, so this one is wider than any two builds.
fn is_sensible(extent: Extent) -> Bool {
  -1000.0 <= extent.left <= -30.0
    and 30.0 <= extent.right <= 1000.0
    and 50.0 <= extent.top <= 1000.0
}

fn covers(extent: Extent, box: Extent) -> Bool {
  extent.left - 0.001 <= box.left <= box.right <= extent.right + 0.001
    and -1000.0 <= box.top <= extent.top + 0.001
}

// The near animals stand on the earth, in the middle. The distant one stands on the horizon.
pub data Layout { scale: F64, horizon: F64, distant_x: F64, distant_scale: F64 }

// How far a point of an extent is from the middle of it, on the paper.
spec fn on_paper(extent: Extent, x: F64, scale: F64) -> F64 { (x - extent.middle()) * scale }

// Whether a box of a near animal is well behind or well ahead of the whole distant one.
spec fn is_beside(cell: Cell, box: Extent, scale: F64, distant_x: F64, distant_scale: F64) -> Bool {
  on_paper(cell.extent, box.right, scale) + 0.55
      <= distant_x + on_paper(cell.leader, cell.leader.left, distant_scale)
    or on_paper(cell.extent, box.left, scale) - 0.55
      >= distant_x + on_paper(cell.leader, cell.leader.right, distant_scale)
}

spec fn is_below(box: Extent, scale: F64, horizon: F64) -> Bool {
  4.5 + box.top * scale + 0.55 <= horizon
}

pub spec fn keeps_apart(cell: Cell, layout: Layout) -> Bool {
  every box in cell.boxes {
    is_beside(cell, box, layout.scale, layout.distant_x, layout.distant_scale)
      or is_below(box, layout.scale, layout.horizon)
  }
}

spec fn is_inside(cell: Cell, extent: Extent, x: F64, ground: F64, scale: F64) -> Bool {
  0.5 - cell.width / 2.0 <= x + on_paper(extent, extent.left, scale)
    and x + on_paper(extent, extent.right, scale) <= cell.width / 2.0 - 0.5
    and 4.5 <= ground
    and ground + extent.top * scale <= cell.height - 0.5
}

// The scale at which something this long and this tall fills a cell.
fn filling_scale(width: F64, height: F64, length: F64, top: F64) -> F64 {
  min((width - 2.0 * margin) / length, (height - earth_height - margin) / top)
}

// The near animals' scale, if they have the cell to themselves.
fn Cell.full_scale(self) -> F64 {
  claim 0.009 <= result <= 0.9
  claim result * @extent.width() <= @width - 1.499 and result * @extent.top <= @height - 5.249

  filling_scale(@width, @height, @extent.width(), @extent.top)
}

// The least that they may shrink to. It's a share of the scale at which they'd fill the cell nose
// to tail, so the bare ground between them counts as part of their shrinking.
fn Cell.least_scale(self) -> F64 {
  claim 0.0 <= result <= @full_scale()
  claim result * @extent.top <= least_near_share * (@height - 5.249)

  least_near_share * filling_scale(@width, @height, @nose_to_tail, @extent.top)
}

// Whether animals of this length, nose to tail, have four fifths of the size that fills a cell.
pub spec fn is_large_enough(width: F64, height: F64, length: F64, top: F64, scale: F64) -> Bool {
  0.8 * min((width - 1.5) / length, (height - 5.25) / top) <= scale
}

// The centimeters of bare ground that keep two near animals apart, even at their least scale.
pub fn spacing(width: F64, height: F64, nose_to_tail: F64, top: F64) -> F64 {
  gap / (0.8 * filling_scale(width, height, nose_to_tail, top))
}

pub proof fn spacing_is_enough(cell: Cell, behind: Extent, scale: F64) {
  require -1000.0 <= behind.right <= 1000.0, scale <= 1.0
  require is_large_enough(cell.width, cell.height, cell.nose_to_tail, cell.extent.top, scale)

  spec bare = spacing(cell.width, cell.height, cell.nose_to_tail, cell.extent.top)
  spec x = behind.place_behind(cell.leader, bare)
  claim (cell.leader.left - (x + behind.right)) * scale >= 0.55

  prove 0.5 <= bare <= 80.0 and bare * scale >= 0.559
}

// The horizon is just above the leader's back, unless it has to be higher.
fn Cell.lowest_horizon(self, scale: F64) -> F64 {
  proved require 0.0 <= scale <= 1.0
  claim 16.0 <= result <= 0.8 * @height

  (earth_height + F64(@legs + back_clearance) * scale).clamp(0.5 * @height, 0.8 * @height)
}

// The largest scale at which the distant animal fits above a horizon.
fn Cell.room_above(self, horizon: F64) -> F64 {
  proved require 0.0 <= horizon <= 2000.0
  claim result.abs() <= 50.0 and (horizon + @leader.top * result + 0.75 - @height).abs() <= 0.001

  (@height - horizon - margin) / @leader.top
}

// How high the horizon has to be for the distant animal to clear one box of a near one.
fn Cell.horizon_over(self, box: Extent, scale: F64, distant_x: F64, distant_scale: F64) -> F64 {
  proved require covers(@extent, box), -80.0 <= distant_x <= 0.0
  proved require 0.0 <= scale <= 1.0, 0.0 <= distant_scale <= 1.0
  claim is_beside(self, box, scale, distant_x, distant_scale) or is_below(box, scale, result)
  claim result <= 5.07 + @extent.top * scale

  middle = @extent.middle()
  left = distant_x + (@leader.left - @leader.middle()) * distant_scale - gap
  right = distant_x + (@leader.right - @leader.middle()) * distant_scale + gap
  if (box.right - middle) * scale <= left or (box.left - middle) * scale >= right { return 0.0 }

  earth_height + box.top * scale + gap
}

// Stands the animals at these scales, with the horizon no higher than it has to be.
fn Cell.arranged(self, scale: F64, distant_scale: F64) -> Layout {
  proved require 0.0 <= scale <= 1.0, 0.0 <= distant_scale <= 1.0
  claim result.scale == scale and result.distant_scale == distant_scale
  claim result.distant_x == distant_offset * @width
  claim keeps_apart(self, result)
  claim 16.0 <= result.horizon <= max(0.8 * @height, 5.07 + @extent.top * scale) <= 2000.0

  distant_x = distant_offset * @width
  var horizon = @lowest_horizon(scale)
  for i, box in @boxes {
    invariant 16.0 <= horizon <= max(0.8 * @height, 5.07 + @extent.top * scale)
    invariant every done in @boxes[..i] {
      is_beside(self, done, scale, distant_x, distant_scale) or is_below(done, scale, horizon)
    }

    horizon = max(horizon, @horizon_over(box, scale, distant_x, distant_scale))
  }

  Layout { scale, horizon, distant_x, distant_scale }
}

fn Cell.has_room_for(self, layout: Layout) -> Bool {
  proved require 0.0 <= layout.horizon <= 2000.0, 0.0 <= layout.distant_scale <= 1.0
  claim if result {
    layout.horizon + @leader.top * layout.distant_scale <= @height - 0.5
  }

  layout.distant_scale <= @room_above(layout.horizon)
}

proof fn is_centered(extent: Extent, scale: F64, largest: F64, widest: F64) {
  require is_sensible(extent), 0.0 <= scale <= largest <= 1.0, extent.width() <= widest <= 2000.0

  spec half = largest * widest / 2.0 + 0.01
  claim -half <= on_paper(extent, extent.left, scale)
  claim on_paper(extent, extent.right, scale) <= half
}

proof fn smaller_animals_fit(cell: Cell, layout: Layout, full: F64) {
  require 0.009 <= full <= 0.9
  require full * cell.extent.width() <= cell.width - 1.499,
    full * cell.extent.top <= cell.height - 5.249
  require 0.0 <= layout.scale <= full, 0.0 <= layout.distant_scale <= full / 2.0
  require layout.distant_x == distant_offset * cell.width, 16.0 <= layout.horizon
  require layout.horizon + cell.leader.top * layout.distant_scale <= cell.height - 0.5
  claim is_inside(cell, cell.extent, 0.0, 4.5, layout.scale)
  claim is_inside(cell, cell.leader, layout.distant_x, layout.horizon, layout.distant_scale)

  is_centered(cell.extent, layout.scale, full, cell.extent.width())
  is_centered(cell.leader, layout.distant_scale, full / 2.0, cell.extent.width())
}

proof fn one_fits_over_the_other(cell: Cell, least: F64, horizon: F64) {
  require 0.0 <= least <= 0.9, least * cell.extent.top <= least_near_share * (cell.height - 5.249)
  require 16.0 <= horizon <= max(0.8 * cell.height, 5.07 + cell.extent.top * least)
  claim horizon + cell.leader.top * (least_distant_share * least) <= cell.height - 0.5
}

// The layout is the same for every drawing, so that no animal jumps or changes size.
pub fn Layout.new(cell: Cell) -> Layout {
  claim keeps_apart(cell, result)
  claim is_inside(cell, cell.extent, 0.0, 4.5, result.scale)
  claim is_inside(cell, cell.leader, result.distant_x, result.horizon, result.distant_scale)
  claim is_large_enough(cell.width, cell.height, cell.nose_to_tail, cell.extent.top, result.scale)
  claim result.scale <= 1.0
  claim result.scale / 5.0 <= result.distant_scale

  // The distant animal gives way first, and the near ones only if that isn't enough.
  full = cell.full_scale()
  var distant_scale = min(full / 2.0, cell.room_above(cell.lowest_horizon(full)))
  while distant_scale > least_distant_share * full {
    invariant distant_scale <= full / 2.0

    layout = cell.arranged(full, distant_scale)
    if cell.has_room_for(layout) {
      proof smaller_animals_fit(cell, layout, full)
      return layout
    }

    distant_scale *= 0.95
  }

  least = cell.least_scale()
  var scale = full
  while scale > least {
    invariant scale <= full

    layout = cell.arranged(scale, least_distant_share * scale)
    if cell.has_room_for(layout) {
      proof smaller_animals_fit(cell, layout, full)
      return layout
    }

    scale *= 0.99
  }

  // At this size, the distant animal fits over the very top of the near ones.
  layout = cell.arranged(least, least_distant_share * least)
  proof one_fits_over_the_other(cell, least, layout.horizon)
  proof smaller_animals_fit(cell, layout, full)
  layout
}
