// Cuts out the printed strip, glues it into a ring, spins it, and measures what the slots show. The
// order of the glimpses and the places of the feet are worked out here from the spec, and not by
// the code that they check.
import random
import test_tabs { BrowserTab, css }
import ../art/figure
import ../helpers { open_design, open_paused }
import ../rules/animal { Animal, Horns, Species }
import ../rules/design { Design }
import ../rules/drum { Drum, Spin, Travel }
import ../rules/gait { Foot, Gait }
import ../rules/ground { Landmark }
import ../rules/named_gaits { NamedGait }
import ../rules/point { Point }
import ../rules/run { Run }
import ../spacing { flattened, gap_between }
import ../tracing { Shape, joined, of_class, shapes_in }

with test_tabs

// One picture of the ring, in millimeters from the middle of its bottom edge.
data Cell { shapes: List<Shape>, numeral: Text, width: F64, height: F64, ground: F64, horizon: F64 }

fn cut_out(tab: BrowserTab) -> List<Cell> {
  sheet = shapes_in(tab, ".printout-strip .paper")
  var cells = List<Cell>()
  for name in ["strip-a", "strip-b", "strip-c"] {
    piece = of_class(sheet, name)
    edge = of_class(piece, "cut")[0]
    count = tab.count(css(".{name} use"))
    width = edge.width() / F64(count)
    for place in 0..count {
      moved = piece.map(
        shape => shape.moved(-Point(edge.left() + (F64(place) + 0.5) * width, edge.bottom()))
      )
      drawn = of_class(moved, "near") + of_class(moved, "distant")
      numeral = of_class(moved, "numeral").first_where(label => label.left().abs() < 1.0)
      cells.push(Cell {
        shapes: drawn.filter(shape => shape.origin.x.abs() < width / 2.0),
        numeral: numeral?.text else "",
        width,
        height: edge.height(),
        ground: joined(of_class(moved, "earth")).top(),
        horizon: joined(of_class(moved, "hills")).top(),
      })
    }
  }

  cells
}

// Follows one animal for a stride, from the drawing that's numbered 1. At each slot the ring has
// turned, and the eye takes the nearest animal for the same one.
fn watch(ring: [Cell], drum: Drum) -> List<Cell> {
  expect ring.all(cell => cell.width.is_near(ring[0].width, 1e-9))
  expect (ring.size - drum.slots).abs() == if drum.travel == :advances { 1 } else { 0 }

  // This is in cells. The far wall of a clockwise drum goes to the right, the way that the herd
  // faces.
  turn = F64(if drum.spin == :clockwise { ring.size } else { -ring.size }) / F64(drum.slots)
  gain = turn - turn.round()
  expect if drum.travel == :advances { gain > 0.0 } else { gain == 0.0 }

  start = ring.find_where(cell => cell.numeral == "1") else panic("no drawing is numbered 1")
  step = turn.round().to_int_clamped()
  film = List.filled_by(ring.size, i => ring[(start - i * step).floor_mod(ring.size)])
  for i, cell in film { expect cell.numeral == "{i + 1}" }
  film
}

type Runner = near | distant

fn Cell.animal(self, runner: Runner) -> List<Shape> {
  of_class(@shapes, runner.name).filter(shape => shape.classes[0].starts_with("ink-"))
}

fn Cell.line_under(self, runner: Runner) -> F64 {
  if runner == :near { @ground } else { @horizon }
}

// How far through its stride an animal should be, in ten-thousandths.
fn moment(runner: Runner, glimpse: Int, glimpses: Int) -> Int {
  head_start = if runner == :near { 0 } else { glimpses / 3 }
  (glimpse + head_start) % glimpses * 10_000 / glimpses
}

fn stride_of(design: Design) -> F64 {
  F64(min(design.gait.wanted_stride, 75 * design.animal.legs / design.gait.stance))
}

// A path has its points to the nearest millimeter of animal.
const rounding = 0.051

fn expect_hooves_on_the_ground(film: [Cell], design: Design, runner: Runner) {
  for glimpse, cell in film {
    // The hooves are the first four black shapes, and the eye is the last.
    hooves = of_class(cell.animal(runner), "ink-black")
    expect hooves.size == 5
    for i, foot in [Foot.left_hind, :left_fore, :right_hind, :right_fore] {
      hoof = hooves[i]
      expect hoof.bottom() <= cell.line_under(runner) + 1e-9

      since =
        (moment(runner, glimpse, film.size) - 100 * design.gait.landing(foot)).floor_mod(10_000)
      if since >= 100 * design.gait.stance { continue }
      expect hoof.bottom().is_near(cell.line_under(runner), 1e-9)

      // A foot passes under its hip or shoulder halfway through its stance. It's 12/29 of the way
      // from the heel to the toe.
      home = F64(design.animal.back) * if foot.is_fore { 0.5 } else { -0.5 }
      lead = stride_of(design) * F64(50 * design.gait.stance - since) / 10_000.0
      middle_of_back = film[0].animal(runner)[0].origin.x
      x = hoof.left() + hoof.width() * 12.0 / 29.0 - middle_of_back
      expect (x / hoof.scale).is_near(home + lead, rounding)
    }
  }
}

// Once the distance that's been run is added, each kind of landmark is at one place in every
// stride.
fn expect_ground_to_keep_pace(film: [Cell], design: Design) {
  (stride, scale) = (stride_of(design), film[0].animal(:near)[0].scale)
  var sightings = 0
  for kind in Landmark.all {
    var places = List<F64>()
    for glimpse, cell in film {
      for mark in of_class(cell.shapes, "landmark-{kind.name}") {
        expect mark.origin.y.is_near(cell.ground, 1e-9)
        places.push(
          mark.origin.x / scale / stride + F64(moment(:near, glimpse, film.size)) / 10_000.0
        )
      }
    }

    sightings += places.size
    for place in places {
      strides = place - places[0]
      expect (strides - strides.round()).abs() * stride < 0.011
    }
  }

  expect sightings >= film.size
}

// Every outline of the figure for that moment is on the paper, whole, and at one scale throughout.
fn expect_whole_animals(film: [Cell], design: Design, runner: Runner) {
  first = film[0].animal(runner)[0]
  expect first.scale > 0.0
  for glimpse, cell in film {
    layers = figure.draw(Run(design.animal, design.gait), moment(runner, glimpse, film.size))
    wanted = layers.flat_map(layer => layer.outlines.map(outline => (layer.ink, outline)))
    printed = cell.animal(runner)
    expect printed.size == wanted.size
    for i, (ink, outline) in wanted {
      expect printed[i].classes[0] == "ink-{ink.name}"
      points = printed[i].points.map(point => (point - first.origin) / first.scale)
      expect outline.all(
        corner => points.any(
          point => point.x.is_near(corner.x, rounding) and point.y.is_near(-corner.y, rounding)
        )
      )
    }
  }
}

fn expect_nothing_cut_off(film: [Cell]) {
  for cell in film {
    all = joined(cell.shapes)
    expect -cell.width / 2.0 <= all.left() and all.right() <= cell.width / 2.0
    expect -cell.height <= all.top() and all.bottom() <= 0.0
  }
}

fn gaps(ring: [Cell]) -> List<F64> {
  ring.map(cell => gap_between(cell.animal(:near), cell.animal(:distant)))
}

fn expect_a_running_herd(design: Design) { expect_a_strip_for(design, open_design(design)) }

fn expect_a_strip_for(design: Design, tab: BrowserTab) {
  film = watch(cut_out(tab), design.drum)
  expect_nothing_cut_off(film)
  expect gaps(film).filter(gap => gap < 0.5) == []
  expect film[0].animal(:distant)[0].scale >= film[0].animal(:near)[0].scale / 5.0
  expect_ground_to_keep_pace(film, design)
  for runner in Runner.all {
    expect_hooves_on_the_ground(film, design, runner)
    expect_whole_animals(film, design, runner)
  }
}

test "the printed herd runs forward on the ground, for each spin and each way of traveling" {
  set_time_limit(120s)
  expect_a_running_herd(Design {
    drum: Drum {
      spin: each(Spin.clockwise, :counterclockwise),
      travel: each(Travel.stays_put, :advances),
    },
  })
}

test "the smallest animal runs in the largest cells, with its pebbles still on the strip" {
  set_time_limit(120s)
  expect_a_running_herd(Design {
    animal: Animal { ..Animal(:ram), legs: 70, back: 70, neck: 25, bulk: 0, horn_length: 0 },
    drum: Drum { slots: 8, diameter: 175 },
  })
}

test "the largest animal runs in the smallest cells, with its stride shortened" {
  set_time_limit(120s)
  expect_a_running_herd(Design {
    animal: Animal { ..Animal(:bison), legs: 160, back: 160, neck: 140, horn_length: 100 },
    gait: Gait { ..NamedGait.walk.gait(), wanted_stride: 450 },
    drum: Drum { slots: 16, diameter: 120, spin: :clockwise },
  })
}

test "a tuft at the very edge of a cell stays inside it" {
  set_time_limit(120s)
  expect_a_running_herd(Design {
    animal: Animal {
      species: :ram,
      legs: 73,
      back: 90,
      neck: 90,
      bulk: 0,
      hump: 0,
      horns: :spears,
      horn_length: 10,
    },
    gait: Gait {
      left_hind: 30,
      left_fore: 11,
      right_hind: 63,
      right_fore: 16,
      stance: 64,
      wanted_stride: 441,
    },
    drum: Drum { slots: 15, diameter: 121, travel: :stays_put, spin: :clockwise },
  })
}

test "the strip is regrown as the controls change, with nothing left of the one before" {
  set_time_limit(120s)
  tab = open_paused()
  tab.click("Giraffe")
  tab.click("Clockwise")
  tab.type("Slots", "8")
  tab.click("Trot")
  design = Design {
    animal: Animal(:giraffe),
    gait: NamedGait.trot.gait(),
    drum: Drum { slots: 8, spin: :clockwise },
  }

  expect_a_strip_for(design, tab)
}

test "in wide cells, the distant animal doesn't stand on the near one's back" {
  set_time_limit(120s)
  tab = open_paused()
  tab.click(each("Ram", "Horse", "Bison"))
  tab.type("Slots", "8")
  ring = cut_out(tab)
  expect ring.size == 7 and gaps(ring).filter(gap => gap < 0.5) == []
}

test "two tall, humped horses keep apart on the lowest strip" {
  set_time_limit(120s)
  ring = cut_out(open_design(Design {
    animal: Animal {
      species: :horse,
      legs: 160,
      back: 128,
      neck: 25,
      bulk: 100,
      hump: 70,
      horns: :curl,
      horn_length: 12,
    },
    gait: Gait {
      left_hind: 99,
      left_fore: 5,
      right_hind: 31,
      right_fore: 51,
      stance: 20,
      wanted_stride: 60,
    },
    drum: Drum { slots: 8, diameter: 120, travel: :stays_put, spin: :clockwise },
  }))

  expect ring.size == 8 and ring.all(cell => cell.height.is_near(33.6, 1e-9))
  expect gaps(ring).filter(gap => gap < 0.5) == []
  expect_nothing_cut_off(ring)
}

test "a near animal that has room fills its cell" {
  set_time_limit(120s)
  (species, tallest) = each(("Stag", 36.4), ("Ram", 25.1))
  tab = open_paused()
  tab.click(species)
  heights = cut_out(tab).map(cell => joined(cell.animal(:near).map(flattened)).height())
  expect (heights.max() else 0.0).is_near(tallest, 0.2)
}

fn random_design(seed: Int) -> Design {
  var rng = random.new(seed)
  Design {
    animal: Animal {
      species: Species.all[seed % 6],
      legs: 70 + rng.below(91),
      back: 70 + rng.below(91),
      neck: 25 + rng.below(116),
      bulk: rng.below(101),
      hump: rng.below(101),
      horns: Horns.all[seed % 5],
      horn_length: rng.below(101),
    },
    gait: Gait {
      left_hind: rng.below(100),
      left_fore: rng.below(100),
      right_hind: rng.below(100),
      right_fore: rng.below(100),
      stance: 20 + rng.below(61),
      wanted_stride: 60 + rng.below(391),
    },
    drum: Drum {
      slots: 8 + seed % 9,
      diameter: 120 + rng.below(56),
      travel: Travel.all[seed / 2 % 2],
      spin: Spin.all[seed % 2],
    },
  }
}

// A strip takes seconds to trace, so this has far fewer designs than a parameter would give it.
test "a random herd runs forward on the ground, for each count of slots and each spin" {
  set_time_limit(120s)
  expect_a_running_herd(random_design(each(0..18)))
}
