// The drawings of one stride, scaled to fit their cells. Lengths on the strip are in millimeters.
import ../rules/drum { Drum }
import ../rules/measures { Measures, millimeters }
import ../rules/run { Run, Tick, ticks_per_stride }
import ./figure { Extent, Figure }

pub const earth_height = 4.5
const margin = 0.75

// `scale` is the millimeters of paper for each centimeter of animal.
pub data Strip {
  run: Run,
  drum: Drum,
  figures: List<Figure>,
  extent: Extent,
  cell_width: F64,
  height: F64,
  scale: F64,
}

// The drawings are evenly spaced through the stride, so the last leads back into the first.
pub fn tick_of(drum: Drum, drawing: Int) -> Tick { drawing * ticks_per_stride / drum.drawings() }

pub fn Strip.new(run: Run, drum: Drum) -> Strip {
  figures = List.filled_by(drum.drawings(), drawing => figure.draw(run, tick_of(drum, drawing)))
  extent = figure.extent_of(figures)
  sizes = Measures(drum)
  (cell_width, height) = (millimeters(sizes.cell_width), millimeters(sizes.strip_height))
  scale =
    min((cell_width - 2.0 * margin) / extent.width(), (height - earth_height - margin) / extent.top)
  Strip { run, drum, figures, extent, cell_width, height, scale }
}

pub fn Strip.length(self) -> F64 { @cell_width * F64(@figures.size) }

// How high the plain reaches. The distant animals run there, clear of the near ones' backs.
pub fn Strip.horizon(self) -> F64 {
  (earth_height + F64(@run.animal.legs + 22) * @scale).clamp(0.5 * @height, 0.8 * @height)
}

pub fn Strip.distant_scale(self) -> F64 {
  min(@scale / 2.0, (@height - @horizon() - margin) / @extent.top)
}
