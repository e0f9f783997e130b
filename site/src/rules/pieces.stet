// The strip and the wall are longer than a sheet of paper, so each is printed in three pieces.
// Lengths are in micrometers, from the top left corner of a sheet.
import ./drum { Drum }
import ./measures { Measures, mm, slot_width }

// This fits both A4 and Letter on their sides, with margins of 10 mm.
pub const sheet_width = 255 * mm
pub const sheet_height = 186 * mm
const heading_height = 10 * mm
pub const left_edge = 1 * mm
pub const base_top = 11 * mm

// A tab joins a piece to the next, and teeth join the wall to the base.
pub const tab_width = 8 * mm
pub const tooth_height = 8 * mm

// The wall's third piece is on a second sheet.
pub table Piece | letter: Str | strip_top: Int | wall_top: Int {
  a             | "A"         | 18 * mm        | 13 * mm
  b             | "B"         | 75 * mm        | 100 * mm
  c             | "C"         | 132 * mm       | 13 * mm
}

pub fn Piece.next(self) -> Piece { Piece.all[(Int(self) + 1) % Piece.all.size] }

// A piece has whole cells or panels, so that no cut goes through a drawing or a slot. Out of
// `total`, it has those from its `start` up to its `end`.
pub fn Piece.start(self, total: Size) -> Int { total * Int(self) / 3 }
pub fn Piece.end(self, total: Size) -> Int { total * (Int(self) + 1) / 3 }
pub fn Piece.count(self, total: Size) -> Int { @end(total) - @start(total) }

pub proof fn pieces_join_up(total: Size) {
  claim Piece.a.start(total) == 0 and Piece.c.end(total) == total
  claim Piece.a.end(total) == Piece.b.start(total) and Piece.b.end(total) == Piece.c.start(total)
  claim Piece.a.count(total) + Piece.b.count(total) + Piece.c.count(total) == total

  // Gluing each piece to the next makes a ring that's in order.
  claim every piece: Piece {
    total == 0 or piece.next().start(total) == piece.end(total) % total
  }
}

// On their sides, Letter is the narrower at 279.4 mm, and A4 the lower at 210 mm.
pub proof fn sheets_fit_the_paper() {
  spec margins = 2 * 10 * mm
  claim sheet_width + margins <= 279_400 and sheet_height + margins <= 210 * mm
}

spec fn is_on_sheet(top: Int, width: Int, height: Int) -> Bool {
  left_edge + width + tab_width <= sheet_width
    and heading_height <= top
    and top + height <= sheet_height
}

pub proof fn pieces_fit_their_sheets(drum: Drum, piece: Piece) {
  spec sizes = Measures(drum)
  claim is_on_sheet(base_top, sizes.base_diameter, sizes.base_diameter)
  claim is_on_sheet(
    piece.strip_top,
    piece.count(drum.drawings()) * sizes.cell_width,
    sizes.strip_height,
  )
  claim is_on_sheet(
    piece.wall_top,
    piece.count(drum.slots) * sizes.panel_width,
    sizes.wall_height() + tooth_height,
  )
}

pub proof fn nothing_overlaps(drum: Drum) {
  spec sizes = Measures(drum)
  claim Piece.a.strip_top + sizes.strip_height < Piece.b.strip_top
  claim Piece.b.strip_top + sizes.strip_height < Piece.c.strip_top
  claim Piece.a.wall_top + sizes.wall_height() + tooth_height < Piece.b.wall_top

  // Once it's glued, a tab doesn't reach the slot in the middle of the next panel.
  claim tab_width < (sizes.panel_width - slot_width) / 2
}
