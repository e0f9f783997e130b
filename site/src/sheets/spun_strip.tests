// Cuts out the printed strip, glues it into a ring, spins it, and measures what the slots show. The
// order of the glimpses and the places of the feet are worked out here from the spec, and not by
// the code that they check.
import random
import test_tabs { BrowserTab, css }
import ../art/figure
import ../helpers { features_of, hooves_facing, open_design, open_paused }
import ../rules/animal { Animal, Horns, Species }
import ../rules/design { Design, Follower }
import ../rules/drum { Drum, Spin, Travel }
import ../rules/facing { Facing }
import ../rules/gait { Gait }
import ../rules/ground { Landmark }
import ../rules/named_gaits { NamedGait }
import ../rules/point { Point }
import ../rules/runners { Runners }
import ../spacing { flattened, gap_between }
import ../tracing { Shape, joined, of_class, shapes_in }

with test_tabs

// One picture of the ring, in millimeters from the middle of its bottom edge.
data Cell { shapes: List<Shape>, numeral: Text, width: F64, height: F64, ground: F64, horizon: F64 }

fn cut_out(tab: BrowserTab) -> List<Cell> {
  sheet = shapes_in(tab, ".printout-strip .paper")
  expect sheet.all(shape => shape.text.is_empty() or shape.scale == 1.0)
  var cells = List<Cell>()
  for name in ["strip-a", "strip-b", "strip-c"] {
    piece = of_class(sheet, name)
    edge = of_class(piece, "cut")[0]
    count = tab.count(css(".{name} use"))
    width = edge.width() / F64(count)
    for place in 0..count {
      moved = piece.map(
        shape => shape.moved(-Point(edge.left() + (F64(place) + 0.5) * width, edge.bottom()))
      )
      drawn = of_class(moved, "near") + of_class(moved, "distant")
      numeral = of_class(moved, "numeral").first_where(label => label.left().abs() < 1.0)
      cells.push(Cell {
        shapes: drawn.filter(shape => shape.origin.x.abs() < width / 2.0),
        numeral: numeral?.text else "",
        width,
        height: edge.height(),
        ground: joined(of_class(moved, "earth")).top(),
        horizon: joined(of_class(moved, "hills")).top(),
      })
    }
  }

  cells
}

// Follows one animal for a stride, from the drawing that's numbered 1. At each slot the ring has
// turned, and the eye takes the nearest animal for the same one.
fn watch(ring: [Cell], drum: Drum) -> List<Cell> {
  expect ring.all(cell => cell.width.is_near(ring[0].width, 1e-9))
  expect (ring.size - drum.slots).abs() == if drum.travel == :advances { 1 } else { 0 }

  // This is in cells. The far wall of a clockwise drum goes to the right.
  turn = F64(if drum.spin == :clockwise { ring.size } else { -ring.size }) / F64(drum.slots)
  gain = if drum.facing == :right { turn - turn.round() } else { turn.round() - turn }
  expect if drum.travel == :advances { gain > 0.0 } else { gain == 0.0 }

  start = ring.find_where(cell => cell.numeral == "1") else panic("no drawing is numbered 1")
  step = turn.round().to_int_clamped()
  film = List.filled_by(ring.size, i => ring[(start - i * step).floor_mod(ring.size)])
  for i, cell in film { expect cell.numeral == "{i + 1}" }
  film
}

type Runner = leader | follower | distant

fn Cell.animal(self, runner: Runner) -> List<Shape> {
  of_class(@shapes, runner.name).filter(shape => shape.classes[0].starts_with("ink-"))
}

fn Cell.line_under(self, runner: Runner) -> F64 {
  if runner == :distant { @horizon } else { @ground }
}

// How far through the herd's stride an animal should be, in ten-thousandths.
fn moment(runner: Runner, glimpse: Int, glimpses: Int) -> Int {
  head_start = if runner == :distant { glimpses / 3 } else { 0 }
  (glimpse + head_start) % glimpses * 10_000 / glimpses
}

// The distant animal is a copy of the leader.
fn settings_of(design: Design, runner: Runner) -> Follower {
  if runner == :follower { return design.follower else panic("there's no follower") }

  Follower { animal: design.animal, size: 100, timing: design.gait.timing() }
}

fn reach_of(design: Design, runner: Runner) -> F64 {
  Follower { animal, size, timing } = settings_of(design, runner)
  0.75 * F64(animal.legs * size) / F64(timing.stance)
}

fn stride_of(design: Design) -> F64 {
  alone = min(F64(design.gait.wanted_stride), reach_of(design, :leader).floor())
  if design.follower is none {
    alone
  } else {
    min(alone, (2.0 * reach_of(design, :follower)).floor())
  }
}

// A path has its points to the nearest millimeter of animal.
const rounding = 0.051

fn expect_hooves_on_the_ground(film: [Cell], design: Design, runner: Runner) {
  Follower { animal, size, timing } = settings_of(design, runner)
  strides = if stride_of(design) <= reach_of(design, runner) { 1 } else { 2 }
  for glimpse, cell in film {
    hooves = features_of(cell.animal(runner)).hooves
    for i, foot in hooves_facing(design.drum.facing) {
      hoof = hooves[i]
      expect hoof.bottom() <= cell.line_under(runner) + 1e-9

      landing = 100 * timing.gait(100).landing(foot)
      since = (strides * moment(runner, glimpse, film.size) - landing).floor_mod(10_000)
      if since >= 100 * timing.stance { continue }
      expect hoof.bottom().is_near(cell.line_under(runner), 1e-9)

      // A foot passes under its hip or shoulder halfway through its stance. It's 12/29 of the way
      // from the heel to the toe.
      home = F64(animal.back * size) / 100.0 * if foot.is_fore { 0.5 } else { -0.5 }
      lead = stride_of(design) / F64(strides) * F64(50 * timing.stance - since) / 10_000.0
      middle_of_back = film[0].animal(runner)[0].origin.x
      x = hoof.left() + hoof.width() * 12.0 / 29.0 - middle_of_back

      // The follower is on the leader's ground, so it's measured at the leader's scale.
      scale = if runner == :follower { cell.animal(:leader)[0].scale } else { hoof.scale }
      expect (x / scale).is_near(home + lead, rounding)
    }
  }
}

// Once the distance that's been run is added, each kind of landmark is at one place in every
// stride.
fn expect_ground_to_keep_pace(film: [Cell], design: Design) {
  (stride, scale) = (stride_of(design), film[0].animal(:leader)[0].scale)
  var sightings = 0
  for kind in Landmark.all {
    var places = List<F64>()
    for glimpse, cell in film {
      for mark in of_class(cell.shapes, "landmark-{kind.name}") {
        expect mark.origin.y.is_near(cell.ground, 1e-9)
        places.push(
          mark.origin.x / scale / stride + F64(moment(:leader, glimpse, film.size)) / 10_000.0
        )
      }
    }

    sightings += places.size
    for place in places {
      strides = place - places[0]
      expect (strides - strides.round()).abs() * stride < 0.011
    }
  }

  expect sightings >= film.size
}

// Every outline of the figure for that moment is on the paper, whole, and at one scale throughout.
fn expect_whole_animals(film: [Cell], design: Design, runner: Runner) {
  first = film[0].animal(runner)[0]
  expect first.scale > 0.0
  runners = Runners(design)
  run = if runner == :follower {
    runners.follower else panic("it has none")
  } else {
    runners.leader
  }

  for glimpse, cell in film {
    layers = figure.draw(run, moment(runner, glimpse, film.size), design.drum.facing)
    wanted = layers.flat_map(layer => layer.outlines.map(outline => (layer.ink, outline)))
    printed = cell.animal(runner)
    expect printed.size == wanted.size
    for i, (ink, outline) in wanted {
      expect printed[i].classes[0] == "ink-{ink.name}"
      points = printed[i].points.map(point => (point - first.origin) / first.scale)
      expect outline.all(
        corner => points.any(
          point => point.x.is_near(corner.x, rounding) and point.y.is_near(-corner.y, rounding)
        )
      )
    }
  }
}

fn expect_nothing_cut_off(film: [Cell]) {
  for cell in film {
    all = joined(cell.shapes)
    expect -cell.width / 2.0 <= all.left() and all.right() <= cell.width / 2.0
    expect -cell.height <= all.top() and all.bottom() <= 0.0
  }
}

fn gaps(ring: [Cell]) -> List<F64> {
  ring.map(
    cell => gap_between(cell.animal(:leader) + cell.animal(:follower), cell.animal(:distant))
  )
}

fn expect_a_follower_behind(film: [Cell], follower: Follower) {
  for cell in film {
    (ahead, behind) = (cell.animal(:leader), cell.animal(:follower))
    expect joined(behind).right() + 0.5 <= joined(ahead).left()
    expect (behind[0].scale / ahead[0].scale).is_near(F64(follower.size) / 100.0, 1e-9)
    expect behind.all(shape => shape.classes.has("coat-{follower.animal.species.name}"))
  }
}

fn tallest_leader(ring: [Cell]) -> F64 {
  ring.map(cell => joined(cell.animal(:leader).map(flattened)).height()).max()
    else panic("it's empty")
}

fn panels_height(tab: BrowserTab) -> F64 {
  tab.texts(css(".drum-panel .height strong"))[0].replace(" mm", "").to_float()
    else panic("no height")
}

fn expect_a_running_herd(design: Design) { expect_a_strip_for(design, open_design(design)) }

fn expect_a_strip_for(design: Design, tab: BrowserTab) {
  // A herd that faces left is measured in a mirror, where all of it has to face right.
  var film = watch(cut_out(tab), design.drum)
  if design.drum.facing == :left {
    for edit cell in film { cell.shapes = cell.shapes.map(shape => shape.mirrored()) }
  }

  expect_nothing_cut_off(film)
  expect film.all(cell => joined(cell.animal(:distant)).middle().x < 0.0)
  expect gaps(film).filter(gap => gap < 0.5) == []
  expect film[0].animal(:distant)[0].scale >= film[0].animal(:leader)[0].scale / 5.0
  expect_ground_to_keep_pace(film, design)

  // A tracing only samples each curve, so it can be a little short.
  expect (panels_height(tab) - tallest_leader(film)).abs() <= 0.52
  if design.follower is some(follower) { expect_a_follower_behind(film, follower) }
  for runner in Runner.all {
    if runner == :follower and design.follower is none {
      expect film.all(cell => cell.animal(runner).is_empty())
      continue
    }

    expect_hooves_on_the_ground(film, design, runner)
    expect_whole_animals(film, design, runner)
  }
}

test "the printed herd runs forward on the ground, for each spin, travel and facing" {
  set_time_limit(120s)
  expect_a_running_herd(Design {
    drum: Drum {
      spin: each(Spin.clockwise, :counterclockwise),
      travel: each(Travel.stays_put, :advances),
      facing: each(Facing.right, :left),
    },
  })
}

test "the smallest animal runs in the largest cells, with its pebbles still on the strip" {
  set_time_limit(120s)
  expect_a_running_herd(Design {
    animal: Animal { ..Animal(:ram), legs: 70, back: 70, neck: 25, bulk: 0, horn_length: 0 },
    drum: Drum { slots: 8, diameter: 175 },
  })
}

test "the largest animal runs in the smallest cells, with its stride shortened" {
  set_time_limit(120s)
  expect_a_running_herd(Design {
    animal: Animal { ..Animal(:bison), legs: 160, back: 160, neck: 140, horn_length: 100 },
    gait: Gait { ..NamedGait.walk.gait(), wanted_stride: 450 },
    drum: Drum { slots: 16, diameter: 120, spin: :clockwise },
  })
}

test "a tuft at the very edge of a cell stays inside it" {
  set_time_limit(120s)
  expect_a_running_herd(Design {
    animal: Animal {
      species: :ram,
      legs: 73,
      back: 90,
      neck: 90,
      bulk: 0,
      hump: 0,
      horns: :spears,
      horn_length: 10,
    },
    gait: Gait {
      left_hind: 30,
      left_fore: 11,
      right_hind: 63,
      right_fore: 16,
      stance: 64,
      wanted_stride: 441,
    },
    drum: Drum { slots: 15, diameter: 121, travel: :stays_put, spin: :clockwise },
  })
}

test "the strip is regrown as the controls change, with nothing left of the one before" {
  set_time_limit(120s)
  tab = open_paused()
  tab.click("Giraffe")
  tab.click("Clockwise")
  tab.type("Slots", "8")
  tab.click("Trot")
  design = Design {
    animal: Animal(:giraffe),
    gait: NamedGait.trot.gait(),
    drum: Drum { slots: 8, spin: :clockwise },
  }

  expect_a_strip_for(design, tab)
}

test "in wide cells, the distant animal doesn't stand on the near one's back" {
  set_time_limit(120s)
  tab = open_paused()
  tab.click(each("Ram", "Horse", "Bison"))
  tab.type("Slots", "8")
  ring = cut_out(tab)
  expect ring.size == 7 and gaps(ring).filter(gap => gap < 0.5) == []
}

test "two tall, humped horses keep apart on the lowest strip" {
  set_time_limit(120s)
  ring = cut_out(open_design(Design {
    animal: Animal {
      species: :horse,
      legs: 160,
      back: 128,
      neck: 25,
      bulk: 100,
      hump: 70,
      horns: :curl,
      horn_length: 12,
    },
    gait: Gait {
      left_hind: 99,
      left_fore: 5,
      right_hind: 31,
      right_fore: 51,
      stance: 20,
      wanted_stride: 60,
    },
    drum: Drum { slots: 8, diameter: 120, travel: :stays_put, spin: :clockwise },
  }))

  expect ring.size == 8 and ring.all(cell => cell.height.is_near(33.6, 1e-9))
  expect gaps(ring).filter(gap => gap < 0.5) == []
  expect_nothing_cut_off(ring)
}

test "a near animal that has room fills its cell" {
  set_time_limit(120s)
  (species, tallest) = each(("Stag", 36.4), ("Ram", 25.1))
  tab = open_paused()
  tab.click(species)
  expect tallest_leader(cut_out(tab)).is_near(tallest, 0.2)
}

fn random_design(seed: Int) -> Design {
  var rng = random.new(seed)
  Design {
    animal: Animal {
      species: Species.all[seed % 6],
      legs: 70 + rng.below(91),
      back: 70 + rng.below(91),
      neck: 25 + rng.below(116),
      bulk: rng.below(101),
      hump: rng.below(101),
      horns: Horns.all[seed % 5],
      horn_length: rng.below(101),
    },
    gait: Gait {
      left_hind: rng.below(100),
      left_fore: rng.below(100),
      right_hind: rng.below(100),
      right_fore: rng.below(100),
      stance: 20 + rng.below(61),
      wanted_stride: 60 + rng.below(391),
    },
    drum: Drum {
      slots: 8 + seed % 9,
      diameter: 120 + rng.below(56),
      travel: Travel.all[seed / 2 % 2],
      spin: Spin.all[seed % 2],
    },
  }
}

// A strip takes seconds to trace, so this has far fewer designs than a parameter would give it.
test "a random herd runs forward on the ground, for each count of slots and each spin" {
  set_time_limit(120s)
  expect_a_running_herd(random_design(each(0..18)))
}

test "a random follower runs behind its leader, on the same ground" {
  set_time_limit(120s)
  seed = each(0..6)
  other = random_design(101 + 2 * seed)
  follower = Follower { animal: other.animal, size: 50 + 10 * seed, timing: other.gait.timing() }
  expect_a_running_herd(Design { ..random_design(20 + seed), follower })
}

test "a random herd runs to the left, alone or with a follower, on the fewest and the most slots" {
  set_time_limit(120s)
  seed = each(0..4)
  var design = random_design(40 + seed)
  design.drum = Drum {
    ..design.drum,
    slots: if seed < 2 { 8 } else { 16 },
    travel: :advances,
    facing: :left,
  }

  if seed is 1 | 2 {
    other = random_design(201 + seed)
    design.follower = Follower {
      animal: other.animal,
      size: 35 * seed + 20,
      timing: other.gait.timing(),
    }
  }

  expect_a_running_herd(design)
}

const leftward = Drum { travel: :stays_put, facing: :left }

// Each hoof that's down: the ink of the leg that it ends, and how many centimeters of ground it is
// to the right of the middle of the back.
fn Cell.planted_hooves(self) -> List<(Text, Int)> {
  stag = @animal(:leader)
  down = features_of(stag).hooves.filter(hoof => hoof.bottom().is_near(@ground, 1e-9))
  down.map(hoof => {
    ankle = stag
        .filter(shape => not shape.classes.has("ink-black"))
        .min_by(shape => (shape.middle() - hoof.middle()).length())
      else panic("it has no legs")
    x = hoof.right() - hoof.width() * 12.0 / 29.0 - hoof.origin.x
    (ankle.classes[0], (x / hoof.scale.abs()).round().to_int_clamped())
  })
}

test "a stag that faces left lands on its near hind leg, and pushes off from its far foreleg" {
  set_time_limit(120s)
  tab = open_design(Design { drum: leftward })
  ring = cut_out(tab)
  expect ring.map(cell => cell.numeral).join(" ") == "1 2 3 4 5 6 7 8 9 10 11 12"
  expect ring[0].planted_hooves() == [("ink-coat", 8)]
  expect ring[8].planted_hooves() == [("ink-shade", -39)]
  for cell in ring {
    expect joined(cell.animal(:distant)).left() > 0.0
    for stag in [cell.animal(:leader), cell.animal(:distant)] {
      eye = features_of(stag).eye
      expect eye.right() < eye.origin.x
    }
  }

  expect panels_height(tab) == 33.0
  expect panels_height(open_design(Design { drum: Drum { travel: :stays_put } })) == 33.0
}

test "a calf that faces left is on its leader's right" {
  set_time_limit(120s)
  design = Design { drum: leftward, follower: Design {}.calf() }
  tab = open_design(design)
  expect_a_strip_for(design, tab)
  expect panels_height(tab) == 21.0
  expect tab.texts(css(".keeping-up strong")) == ["two strides of 165 cm"]
}

test "a calf takes two strides to its leader's one, and the grass goes by with both" {
  set_time_limit(120s)
  design = Design { follower: Design {}.calf() }
  tab = open_design(design)
  expect_a_strip_for(design, tab)

  film = watch(cut_out(tab), design.drum)
  numerals = [0, 1, 2, 3].map(foot => {
    down = film.filter(cell => hoof_of(cell, :follower, foot).bottom().is_near(cell.ground, 1e-9))
    down.map(cell => cell.numeral).join(" ")
  })

  expect film.size == 11 and numerals == ["1 2 7", "4 9", "2 3 8", "4 5 10"]

  expect tallest_leader(film) >= 18.0

  // From drawing 1 to drawing 2, the left hind hooves and a tuft all go back by 30 cm.
  places = film[..2].map(cell => [
    hoof_of(cell, :leader, 0).left(),
    hoof_of(cell, :follower, 0).left(),
    (of_class(cell.shapes, "landmark-tuft").last() else panic("there's no tuft")).origin.x,
  ])
  scale = film[0].animal(:leader)[0].scale
  for i in 0..3 {
    expect ((places[0][i] - places[1][i]) / scale).is_near(30.0, 2.0 * rounding)
  }
}

fn hoof_of(cell: Cell, runner: Runner, foot: Int) -> Shape {
  features_of(cell.animal(runner)).hooves[foot]
}

test "a huge giraffe follows a small ram, in wide cells and in the narrowest" {
  set_time_limit(120s)
  giraffe = Animal { ..Animal(:giraffe), neck: 140, horns: :antlers, horn_length: 100 }
  expect_a_running_herd(Design {
    animal: Animal { ..Animal(:ram), legs: 70 },
    follower: Follower { ..Design {}.calf(), animal: giraffe, size: 100 },
    drum: each(
      Drum { slots: 8, diameter: 175 },
      Drum { slots: 16, diameter: 120, spin: :clockwise },
    ),
  })
}
