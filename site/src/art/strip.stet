// The drawings of one stride, scaled to fit their cells. Lengths on the strip are in millimeters.
import ../rules/drum { Drum }
import ../rules/measures { Measures, millimeters }
import ../rules/run { Run, Tick, ticks_per_stride }
import ./figure { Extent, Figure }
import ./layout { Cell, Layout, keeps_apart }

pub type Strip {
  pub readonly run: Run,
  pub readonly drum: Drum,
  pub readonly figures: List<Figure>,
  pub readonly extent: Extent,
  pub readonly cell_width: F64,
  pub readonly height: F64,
  pub readonly layout: Layout,
}
  // Each drawing has the animal at its own moment of the stride, whichever way the drum spins.
  claim @figures.size == @drum.drawings()
  claim every drawing in 0..@figures.size {
    identical(@figures[drawing], figure.draw(@run, tick_of(@drum, drawing)))
  }
  // Its cells have the size that's proved to fit the drum.
  claim @cell_width == millimeters(Measures(@drum).cell_width)
  claim @height == millimeters(Measures(@drum).strip_height)
  // Its two animals are apart, whichever of the figures each of them is.
  claim keeps_apart(
    Cell {
      width: @cell_width,
      height: @height,
      extent: @extent,
      pieces: figure.pieces_of(@figures),
      legs: @run.animal.legs,
    },
    @layout,
  )

// The moment of the stride that a drawing shows.
pub fn tick_of(drum: Drum, drawing: Int) -> Tick {
  require 0 <= drawing < drum.drawings()

  drawing * ticks_per_stride / drum.drawings()
}

// Which figure a drawing has in the distance. It's a third of a stride ahead, so that the herd
// isn't in step.
pub fn distant_figure(drum: Drum, drawing: Int) -> Int {
  require 0 <= drawing < drum.drawings()
  claim 0 <= result < drum.drawings() and result != drawing

  (drawing + drum.drawings() / 3) % drum.drawings()
}

// Whether one figure is later than another by a drawing's share of the stride, to within a tick.
spec fn is_a_step_on(drum: Drum, earlier: Int, later: Int) -> Bool {
  elapsed = (tick_of(drum, later) - tick_of(drum, earlier) + ticks_per_stride) % ticks_per_stride
  (elapsed * drum.drawings() - ticks_per_stride).abs() < drum.drawings()
}

// From each drawing to the next, and from the last to the first, both animals take an even step on.
pub proof fn both_animals_run_forward(drum: Drum, drawing: Int, next: Int) {
  require 0 <= drawing < drum.drawings() and next == (drawing + 1) % drum.drawings()
  claim is_a_step_on(drum, drawing, next)
  claim is_a_step_on(drum, distant_figure(drum, drawing), distant_figure(drum, next))
}

pub fn Strip.new(run: Run, drum: Drum) -> Strip {
  claim result.run == run and result.drum == drum

  figures = List.filled_by(drum.drawings(), drawing => figure.draw(run, tick_of(drum, drawing)))
  extent = figure.extent_of(figures)
  sizes = Measures(drum)
  (cell_width, height) = (millimeters(sizes.cell_width), millimeters(sizes.strip_height))
  pieces = figure.pieces_of(figures)

  // allow(slow-guard): Checking the pieces once costs far less than finding them.
  layout = Layout(Cell { width: cell_width, height, extent, pieces, legs: run.animal.legs })
  Strip { run, drum, figures, extent, cell_width, height, layout }
}

pub fn Strip.length(self) -> F64 { @cell_width * F64(@figures.size) }
