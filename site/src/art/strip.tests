import ../rules/animal { Animal, Horns, Species }
import ../rules/design { Design }
import ../spacing { gap_between }
import ../tracing { Shape, joined, shapes_of }
import ./layout { earth_height }
import ./outline { path_of }

test "no drawing crosses the edge of its cell, where it could be cut" (design: Design) {
  strip = Strip(Run(design.animal, design.gait), design.drum)
  expect strip.figures.size == design.drum.drawings()
  expect strip.layout.horizon
    < strip.layout.horizon + strip.extent.top * strip.layout.distant_scale
    < strip.height
  for layer in strip.figures.flat_map(layers => layers) {
    for outline in layer.outlines {
      expect outline.all(
        point => (point.x - strip.extent.middle()).abs() * strip.layout.scale
          < strip.cell_width / 2.0
      )
      expect outline.all(point => 0.0 < earth_height + point.y * strip.layout.scale < strip.height)
    }
  }
}

fn inked(strip: Strip, drawing: Int, x: F64, ground: F64, scale: F64) -> List<Shape> {
  shapes_of(
    path_of(strip.figures[drawing].flat_map(layer => layer.outlines)),
    "translate({x} {-ground}) scale({scale}) translate({-strip.extent.middle()} 0)",
  )
}

// Alone, the near animal would fill its cell, but for 4.5 mm of earth and margins of 0.75 mm.
fn share_of_full_size(strip: Strip) -> F64 {
  strip.layout.scale
    / min((strip.cell_width - 1.5) / strip.extent.width(), (strip.height - 5.25) / strip.extent.top)
}

fn expect_room_for_both(strip: Strip) {
  for drawing in 0..strip.figures.size {
    near = inked(strip, drawing, 0.0, earth_height, strip.layout.scale)
    distant = inked(
      strip,
      distant_figure(strip.drum, drawing),
      strip.layout.distant_x,
      strip.layout.horizon,
      strip.layout.distant_scale,
    )
    expect gap_between(near, distant) >= 0.5

    both = joined(near + distant)
    expect -strip.cell_width / 2.0 < both.left() and both.right() < strip.cell_width / 2.0
    expect -strip.height < both.top()
  }

  expect 0.8 <= share_of_full_size(strip) < 1.000001
  expect 0.2 <= strip.layout.distant_scale / strip.layout.scale <= 0.5
}

// Half of these have the widest cells, since the near animal is then tallest.
test "both animals have room in every drawing, and neither is too small" (
  design: Design,
  is_wide: Bool,
) {
  set_time_limit(120s)
  drum = if is_wide { Drum { ..design.drum, slots: 8 } } else { design.drum }
  expect_room_for_both(Strip(Run(design.animal, design.gait), drum))
}

test "no species has to shrink in the drum that the page starts with" (species: Species) {
  design = Design { animal: Animal(species) }
  strip = Strip(Run(design.animal, design.gait), design.drum)
  expect share_of_full_size(strip).is_near(1.0, 1e-9)
  expect_room_for_both(strip)
}

test "a high back or long horns over a short one leave room, in the lowest and widest cells" {
  set_time_limit(120s)
  animal = Animal {
    species: each(Species.ram, :bison, :horse),
    legs: each(70, 160),
    back: 70,
    neck: 25,
    bulk: 100,
    hump: each(0, 100),
    horns: each(Horns.curl, :antlers),
    horn_length: each(0, 100),
  }

  expect_room_for_both(Strip(Run(animal, Design {}.gait), Drum { slots: 8, diameter: 120 }))
}

expect tick_of(Drum { slots: 9, spin: :clockwise }, 9) == 9000
