import ../rules/design { Design }

test "no drawing crosses the edge of its cell, where it could be cut" (design: Design) {
  strip = Strip(Run(design.animal, design.gait), design.drum)
  expect strip.figures.size == design.drum.drawings()
  expect strip.horizon() < strip.horizon() + strip.extent.top * strip.distant_scale() < strip.height
  for layer in strip.figures.flat_map(layers => layers) {
    for outline in layer.outlines {
      expect outline.all(
        point => (point.x - strip.extent.middle()).abs() * strip.scale < strip.cell_width / 2.0
      )
      expect outline.all(point => 0.0 < earth_height + point.y * strip.scale < strip.height)
    }
  }
}

expect tick_of(Drum { slots: 9, spin: :clockwise }, 9) == 9000
