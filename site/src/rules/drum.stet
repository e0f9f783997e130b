// How a slotted drum turns a ring of drawings into a herd that runs.
//
// Each slot that passes the eye gives one glimpse of the far wall. Between two glimpses the drum
// turns by one slot, and the eye takes each animal for the one that was nearest to it before.
import json { Json }
import ./facing { Facing }

pub const fewest_slots = 8
pub const most_slots = 16
pub type Slots = Int where fewest_slots <= it <= most_slots

// In millimeters. The base of the widest drum just fits on a sheet of paper.
pub const narrowest = 120
pub const widest = 175
pub type Diameter = Int where narrowest <= it <= widest

pub type DrawingCount = Int where fewest_slots - 1 <= it <= most_slots + 1

// Which slot is passing the eye.
pub type Glimpse = Int where 0 <= it < most_slots

pub table Travel | label: Str {
  stays_put      | "Stays put"
  advances       | "Advances"
}

// A spin is named as it's seen from above. `far_wall` is 1 if that wall moves to the viewer's
// right.
pub table Spin     | label: Str         | far_wall: Int {
  clockwise        | "Clockwise"        | 1
  counterclockwise | "Counterclockwise" | -1
}

pub data Drum {
  slots: Slots = 12,
  diameter: Diameter = 160,
  travel: Travel = :advances,
  spin: Spin = :counterclockwise,
  facing: Facing = :right,
}

pub Drum is Json

// A herd drifts with the far wall if it outnumbers the slots, and against it if they outnumber it.
pub fn Drum.drawings(self) -> DrawingCount {
  claim if @travel == :stays_put { result == @slots } else { (result - @slots).abs() == 1 }

  match @travel {
    :stays_put => @slots
    :advances => @slots + @spin.far_wall * @facing.ahead
  }
}

// Which drawing of the stride goes in a cell of the strip. Cells are counted from the left.
pub fn Drum.drawing_in(self, cell: Int) -> Int {
  require 0 <= cell < @drawings()
  claim 0 <= result < @drawings()

  match @spin {
    :counterclockwise => cell
    :clockwise => @drawings() - 1 - cell
  }
}

// A turn is divided into notches, so that both a slot and a cell take a whole number of them.
pub fn Drum.notches(self) -> Int { @slots * @drawings() }

// Where a cell is at a glimpse, in notches to the right of the middle of the far wall.
pub fn Drum.notch_of(self, cell: Int, glimpse: Glimpse) -> Int {
  require 0 <= cell < @drawings()

  (cell * @slots + @spin.far_wall * glimpse * @drawings()).floor_mod(@notches())
}

// The same place as a share of a turn, from -0.5 on the left to 0.5 on the right.
pub fn Drum.turns_to(self, cell: Int, glimpse: Glimpse) -> F64 {
  turns = F64(@notch_of(cell, glimpse)) / F64(@notches())
  if turns < 0.5 { turns } else { turns - 1.0 }
}

// What the viewer sees. At each glimpse, every animal is replaced by the next drawing of its
// stride, in just the same place if the herd stays put, and one notch on if it advances, the way
// that it faces.
pub proof fn herd_runs_forward(drum: Drum, cell: Int, next_cell: Int, glimpse: Glimpse) {
  require 0 <= cell < drum.drawings() and 0 <= next_cell < drum.drawings()
  require drum.drawing_in(next_cell) == (drum.drawing_in(cell) + 1) % drum.drawings()

  spec gain = if drum.travel == :stays_put { 0 } else if drum.facing == :right { 1 } else { -1 }
  claim drum.notch_of(next_cell, (glimpse + 1) % drum.slots)
    == (drum.notch_of(cell, glimpse) + gain).floor_mod(drum.notches())
}

pub proof fn no_drawing_is_repeated(drum: Drum, cell: Int, other: Int) {
  require 0 <= cell < other < drum.drawings()
  claim drum.drawing_in(cell) != drum.drawing_in(other)
}
