import ../rules/design { Design }
import ../spacing { gap_between }
import ../tracing { Shape, joined, shapes_of }
import ./outline { path_of }

test "no drawing crosses the edge of its cell, where it could be cut" (design: Design) {
  strip = Strip(Run(design.animal, design.gait), design.drum)
  expect strip.figures.size == design.drum.drawings()
  expect strip.horizon() < strip.horizon() + strip.extent.top * strip.distant_scale() < strip.height
  for layer in strip.figures.flat_map(layers => layers) {
    for outline in layer.outlines {
      expect outline.all(
        point => (point.x - strip.extent.middle()).abs() * strip.scale < strip.cell_width / 2.0
      )
      expect outline.all(point => 0.0 < earth_height + point.y * strip.scale < strip.height)
    }
  }
}

fn inked(strip: Strip, drawing: Int, x: F64, ground: F64, scale: F64) -> List<Shape> {
  shapes_of(
    path_of(strip.figures[drawing].flat_map(layer => layer.outlines)),
    "translate({x} {-ground}) scale({scale}) translate({-strip.extent.middle()} 0)",
  )
}

fn expect_room_for_both(strip: Strip) {
  for drawing in 0..strip.figures.size {
    near = inked(strip, drawing, 0.0, earth_height, strip.scale)
    distant = inked(
      strip,
      distant_figure(strip.drum, drawing),
      strip.distant_x(),
      strip.horizon(),
      strip.distant_scale(),
    )
    expect gap_between(near, distant) >= 0.5

    both = joined(near + distant)
    expect -strip.cell_width / 2.0 < both.left() and both.right() < strip.cell_width / 2.0
    expect -strip.height < both.top()
  }

  // Alone, the near animal would fill its cell, but for 4.5 mm of earth and margins of 0.75 mm.
  alone =
    min((strip.cell_width - 1.5) / strip.extent.width(), (strip.height - 5.25) / strip.extent.top)
  expect 0.8 <= strip.scale / alone < 1.000001
  expect 0.2 <= strip.distant_scale() / strip.scale <= 0.5
}

// Half of these have the widest cells, since the near animal is then tallest.
test "both animals have room in every drawing, and neither is too small" (
  design: Design,
  is_wide: Bool,
) {
  set_time_limit(120s)
  drum = if is_wide { Drum { ..design.drum, slots: 8 } } else { design.drum }
  expect_room_for_both(Strip(Run(design.animal, design.gait), drum))
}

expect tick_of(Drum { slots: 9, spin: :clockwise }, 9) == 9000
