// The sizes of a drum's paper parts, in micrometers, so that they add up exactly.
import ./drum { Drum }
import ./facing { Facing }

pub const mm = 1000

pub fn millimeters(micrometers: Int) -> F64 { F64(micrometers) / F64(mm) }

// The strip and the base lie inside the wall, so they leave room for its thickness.
const strip_slack = 1500
const base_slack = 500

pub const slot_width = 3 * mm
pub const slot_height = 22 * mm
pub const rim_height = 6 * mm

// A panel is the part of the wall around one slot, and a cell is the part of the strip around one
// drawing.
pub data Measures { panel_width: Int, cell_width: Int, strip_height: Int, base_diameter: Int }

pub fn Measures.new(drum: Drum) -> Measures {
  // The wall goes once round a circle of that diameter, to within a twentieth of a millimeter.
  spec wall = result.panel_width * drum.slots
  claim (wall * 1000 - drum.diameter * 3_141_593).abs() <= 50_000

  // The strip fits inside the wall, and is 1 to 2 mm shorter.
  claim 1 * mm <= wall - result.cell_width * drum.drawings() <= 2 * mm

  // The wall closes round the base, whose edge is 1 to 2 mm shorter too.
  spec base_edge = result.base_diameter * 3_141_593 / 1_000_000
  claim 1 * mm <= wall - base_edge <= 2 * mm

  // A strip that stands on the base reaches up to the slots, and covers none of them.
  claim 0 < result.strip_height == result.wall_height() - rim_height - slot_height

  circumference = drum.diameter * 31_416 / 10
  Measures {
    panel_width: circumference / drum.slots,
    cell_width: (circumference - strip_slack) / drum.drawings(),
    strip_height: drum.diameter * 280,
    base_diameter: drum.diameter * mm - base_slack,
  }
}

// The slots begin where the strip ends, so that it never covers them.
pub fn Measures.wall_height(self) -> Int { @strip_height + slot_height + rim_height }

// A strip that's printed with the herd turned round fits a drum that's already built.
pub proof fn turning_keeps_the_drum(built: Drum, facing: Facing) {
  spec turned = Drum { ..built, facing }
  spec (before, after) = (Measures(built), Measures(turned))
  claim after == Measures { ..before, cell_width: after.cell_width }
  claim 1 * mm <= before.panel_width * built.slots - after.cell_width * turned.drawings() <= 2 * mm
}
