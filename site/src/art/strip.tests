import ../rules/animal { Animal, Horns, Species }
import ../rules/design { Design, Follower }
import ../rules/named_gaits { NamedGait }
import ../rules/point { Point }
import ../spacing { gap_between }
import ../tracing { Shape, joined, shapes_of }
import ./layout { earth_height }
import ./outline { path_of }

fn strip_for(design: Design) -> Strip { Strip(Runners(design), design.drum) }

test "no drawing crosses the edge of its cell, where it could be cut" (design: Design) {
  strip = strip_for(design)
  expect strip.leader.figures.size == design.drum.drawings()
  expect strip.layout.horizon
    < strip.layout.horizon + strip.leader.extent.top * strip.layout.distant_scale
    < strip.height

  var points = corners(strip.leader)
  if strip.follower is some(Following { poses, x }) {
    points += corners(poses).map(point => point * poses.run.scale() + Point(x, 0.0))
  }

  expect points.all(
    point => (point.x - strip.extent.middle()).abs() * strip.layout.scale < strip.cell_width / 2.0
  )
  expect points.all(point => 0.0 < earth_height + point.y * strip.layout.scale < strip.height)
}

fn corners(poses: Poses) -> List<Point> {
  layers = poses.figures.flat_map(figure => figure)
  layers.flat_map(layer => layer.outlines.flat_map(outline => outline))
}

fn inked(poses: Poses, drawing: Int, transforms: Str) -> List<Shape> {
  shapes_of(path_of(poses.figures[drawing].flat_map(layer => layer.outlines)), transforms)
}

// The near animals would fill their cell nose to tail, but for 4.5 mm of earth and margins of
// 0.75 mm.
fn share_of_full_size(strip: Strip) -> F64 {
  (leader, follower) = (strip.leader.extent, strip.follower?.poses.extent else Extent {})
  strip.layout.scale / min(
    (strip.cell_width - 1.5) / (leader.width() + follower.width()),
    (strip.height - 5.25) / max(leader.top, follower.top),
  )
}

fn expect_room_for_all(strip: Strip) {
  Layout { scale, horizon, distant_x, distant_scale } = strip.layout
  on_earth = "translate(0 {-earth_height}) scale({scale}) translate({-strip.extent.middle()} 0)"
  on_horizon = "translate({distant_x} {-horizon}) scale({distant_scale}) translate({-strip.leader.extent.middle()} 0)"
  for drawing in 0..strip.drum.drawings() {
    var near = inked(strip.leader, drawing, on_earth)
    if strip.follower is some(Following { poses, x }) {
      follower = inked(poses, drawing, "{on_earth} translate({x} 0) scale({poses.run.scale()})")
      expect joined(follower).right() + 0.5 <= joined(near).left()
      near += follower
    }

    distant = inked(strip.leader, distant_figure(strip.drum, drawing), on_horizon)
    expect gap_between(near, distant) >= 0.5

    all = joined(near + distant)
    expect -strip.cell_width / 2.0 < all.left() and all.right() < strip.cell_width / 2.0
    expect -strip.height < all.top()
  }

  expect 0.8 <= share_of_full_size(strip) < 1.000001
  expect 0.2 <= distant_scale / scale <= 0.5
}

// Half of these have the widest cells, since the near animal is then tallest.
test "the animals have room in every drawing, and none is too small" (
  design: Design,
  is_wide: Bool,
) {
  set_time_limit(120s)
  drum = if is_wide { Drum { ..design.drum, slots: 8 } } else { design.drum }
  expect_room_for_all(strip_for(Design { ..design, drum }))
}

test "no species has to shrink in the drum that the page starts with" (species: Species) {
  strip = strip_for(Design { animal: Animal(species) })
  expect share_of_full_size(strip).is_near(1.0, 1e-9)
  expect_room_for_all(strip)
}

test "a high back or long horns over a short one leave room, in the lowest and widest cells" {
  set_time_limit(120s)
  animal = Animal {
    species: each(Species.ram, :bison, :horse),
    legs: each(70, 160),
    back: 70,
    neck: 25,
    bulk: 100,
    hump: each(0, 100),
    horns: each(Horns.curl, :antlers),
    horn_length: each(0, 100),
  }

  expect_room_for_all(strip_for(Design { animal, drum: Drum { slots: 8, diameter: 120 } }))
}

const runt = Animal { ..Animal(:gazelle), legs: 70, back: 70, neck: 25, bulk: 0, horn_length: 0 }
const longest = Animal { ..Animal(:bison), legs: 160, back: 160, neck: 140, horn_length: 100 }

const tallest = Animal {
  ..Animal(:giraffe),
  back: 70,
  neck: 140,
  horns: :antlers,
  horn_length: 100,
}

test "any two of the most extreme builds have room, in the widest and the narrowest cells" {
  set_time_limit(120s)
  (animal, size) = each((runt, 50), (longest, 100), (tallest, 100))
  expect_room_for_all(strip_for(Design {
    animal: each(runt, longest, tallest),
    follower: Follower { animal, size, timing: NamedGait.bound.gait().timing() },
    drum: each(
      Drum { slots: 8, diameter: 120 },
      Drum { slots: 16, diameter: 120, spin: :clockwise },
    ),
  }))
}

expect tick_of(Drum { slots: 9, spin: :clockwise }, 9) == 9000
