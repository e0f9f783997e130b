// Cuts out the printed strip, glues it into a ring, spins it, and measures what the slots show. The
// order of the glimpses is worked out here from the spec, and not by the code that it checks.
import test_tabs { BrowserTab, css }
import ../helpers { features_of }
import ../rules/drum { Drum }
import ../rules/point { Point }
import ../spacing { flattened, gap_between }
import ../tracing { Shape, joined, of_class, shapes_in }

// One picture of the ring, in millimeters from the middle of its bottom edge.
pub data Cell {
  shapes: List<Shape>,
  numeral: Text,
  width: F64,
  height: F64,
  ground: F64,
  horizon: F64,
}

pub type Runner = leader | follower | distant

pub fn cut_out(tab: BrowserTab) -> List<Cell> {
  sheet = shapes_in(tab, ".printout-strip .paper")
  expect sheet.all(shape => shape.text.is_empty() or shape.scale == 1.0)
  var cells = List<Cell>()
  for name in ["strip-a", "strip-b", "strip-c"] {
    piece = of_class(sheet, name)
    edge = of_class(piece, "cut")[0]
    count = tab.count(css(".{name} use"))
    width = edge.width() / F64(count)
    for place in 0..count {
      moved = piece.map(
        shape => shape.moved(-Point(edge.left() + (F64(place) + 0.5) * width, edge.bottom()))
      )
      drawn = of_class(moved, "near") + of_class(moved, "distant")
      numeral = of_class(moved, "numeral").first_where(label => label.left().abs() < 1.0)
      cells.push(Cell {
        shapes: drawn.filter(shape => shape.origin.x.abs() < width / 2.0),
        numeral: numeral?.text else "",
        width,
        height: edge.height(),
        ground: joined(of_class(moved, "earth")).top(),
        horizon: joined(of_class(moved, "hills")).top(),
      })
    }
  }

  cells
}

// Follows one animal for a stride, from the drawing that's numbered 1. At each slot the ring has
// turned, and the eye takes the nearest animal for the same one.
pub fn watch(ring: [Cell], drum: Drum) -> List<Cell> {
  expect ring.all(cell => cell.width.is_near(ring[0].width, 1e-9))
  expect (ring.size - drum.slots).abs() == if drum.travel == :advances { 1 } else { 0 }

  // This is in cells. The far wall of a clockwise drum goes to the right.
  turn = F64(if drum.spin == :clockwise { ring.size } else { -ring.size }) / F64(drum.slots)
  gain = if drum.facing == :right { turn - turn.round() } else { turn.round() - turn }
  expect if drum.travel == :advances { gain > 0.0 } else { gain == 0.0 }

  start = ring.find_where(cell => cell.numeral == "1") else panic("no drawing is numbered 1")
  step = turn.round().to_int_clamped()
  film = List.filled_by(ring.size, i => ring[(start - i * step).floor_mod(ring.size)])
  for i, cell in film { expect cell.numeral == "{i + 1}" }
  film
}

pub fn Cell.animal(self, runner: Runner) -> List<Shape> {
  of_class(@shapes, runner.name).filter(shape => shape.classes[0].starts_with("ink-"))
}

pub fn Cell.line_under(self, runner: Runner) -> F64 {
  if runner == :distant { @horizon } else { @ground }
}

pub fn Cell.hooves(self, runner: Runner) -> List<Shape> { features_of(@animal(runner)).hooves }

// Each hoof that's down: the ink of the leg that it ends, and how many centimeters of ground it is
// to the right of the middle of the back.
pub fn Cell.planted_hooves(self) -> List<(Text, Int)> {
  stag = @animal(:leader)
  down = @hooves(:leader).filter(hoof => hoof.bottom().is_near(@ground, 1e-9))
  down.map(hoof => {
    ankle = stag
        .filter(shape => not shape.classes.has("ink-black"))
        .min_by(shape => (shape.middle() - hoof.middle()).length())
      else panic("it has no legs")
    x = hoof.right() - hoof.width() * 12.0 / 29.0 - hoof.origin.x
    (ankle.classes[0], (x / hoof.scale.abs()).round().to_int_clamped())
  })
}

pub fn gaps(ring: [Cell]) -> List<F64> {
  ring.map(
    cell => gap_between(cell.animal(:leader) + cell.animal(:follower), cell.animal(:distant))
  )
}

pub fn tallest_leader(ring: [Cell]) -> F64 {
  ring.map(cell => joined(cell.animal(:leader).map(flattened)).height()).max()
    else panic("it's empty")
}

pub fn panels_height(tab: BrowserTab) -> F64 {
  tab.texts(css(".drum-panel .height strong"))[0].replace(" mm", "").to_float()
    else panic("no height")
}
