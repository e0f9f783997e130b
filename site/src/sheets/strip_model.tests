// What a spun strip has to show for any design. The stride and the places of the feet are worked
// out here from the spec, with numbers of their own, and not by the code that they check.
import test_tabs { BrowserTab }
import ../art/figure
import ../helpers { hooves_facing, open_design }
import ../rules/design { Design, Follower }
import ../rules/ground { Landmark }
import ../rules/runners { Runners }
import ../tracing { joined, of_class }
import ./ring { Cell, Runner, cut_out, gaps, panels_height, tallest_leader, watch }

// Checks the strip in a tab, or else in one that's opened on the design.
pub fn expect_a_running_herd(design: Design, shown_in: BrowserTab? = none) {
  tab = shown_in else open_design(design)

  // A herd that faces left is measured in a mirror, where all of it has to face right.
  var film = watch(cut_out(tab), design.drum)
  if design.drum.facing == :left {
    for edit cell in film { cell.shapes = cell.shapes.map(shape => shape.mirrored()) }
  }

  expect_nothing_cut_off(film)
  expect film.all(cell => joined(cell.animal(:distant)).middle().x < 0.0)
  expect gaps(film).filter(gap => gap < 0.5) == []
  expect film[0].animal(:distant)[0].scale >= film[0].animal(:leader)[0].scale / 5.0
  expect_ground_to_keep_pace(film, design)

  // A tracing only samples each curve, so it can be a little short.
  expect (panels_height(tab) - tallest_leader(film)).abs() <= 0.52
  if design.follower is some(follower) { expect_a_follower_behind(film, follower) }
  for runner in Runner.all {
    if runner == :follower and design.follower is none {
      expect film.all(cell => cell.animal(runner).is_empty())
      continue
    }

    expect_hooves_on_the_ground(film, design, runner)
    expect_whole_animals(film, design, runner)
  }
}

// How far through the herd's stride an animal should be, in ten-thousandths.
fn moment(runner: Runner, glimpse: Int, glimpses: Int) -> Int {
  head_start = if runner == :distant { glimpses / 3 } else { 0 }
  (glimpse + head_start) % glimpses * 10_000 / glimpses
}

// The distant animal is a copy of the leader.
fn settings_of(design: Design, runner: Runner) -> Follower {
  if runner == :follower { return design.follower else panic("there's no follower") }

  Follower { animal: design.animal, size: 100, timing: design.gait.timing() }
}

fn reach_of(design: Design, runner: Runner) -> F64 {
  Follower { animal, size, timing } = settings_of(design, runner)
  0.75 * F64(animal.legs * size) / F64(timing.stance)
}

fn stride_of(design: Design) -> F64 {
  alone = min(F64(design.gait.wanted_stride), reach_of(design, :leader).floor())
  if design.follower is none {
    alone
  } else {
    min(alone, (2.0 * reach_of(design, :follower)).floor())
  }
}

// A path has its points to the nearest millimeter of animal.
pub const rounding = 0.051

fn expect_hooves_on_the_ground(film: [Cell], design: Design, runner: Runner) {
  Follower { animal, size, timing } = settings_of(design, runner)
  strides = if stride_of(design) <= reach_of(design, runner) { 1 } else { 2 }
  for glimpse, cell in film {
    hooves = cell.hooves(runner)
    for i, foot in hooves_facing(design.drum.facing) {
      hoof = hooves[i]
      expect hoof.bottom() <= cell.line_under(runner) + 1e-9

      landing = 100 * timing.gait(100).landing(foot)
      since = (strides * moment(runner, glimpse, film.size) - landing).floor_mod(10_000)
      if since >= 100 * timing.stance { continue }
      expect hoof.bottom().is_near(cell.line_under(runner), 1e-9)

      // A foot passes under its hip or shoulder halfway through its stance. It's 12/29 of the way
      // from the heel to the toe.
      home = F64(animal.back * size) / 100.0 * if foot.is_fore { 0.5 } else { -0.5 }
      lead = stride_of(design) / F64(strides) * F64(50 * timing.stance - since) / 10_000.0
      middle_of_back = film[0].animal(runner)[0].origin.x
      x = hoof.left() + hoof.width() * 12.0 / 29.0 - middle_of_back

      // The follower is on the leader's ground, so it's measured at the leader's scale.
      scale = if runner == :follower { cell.animal(:leader)[0].scale } else { hoof.scale }
      expect (x / scale).is_near(home + lead, rounding)
    }
  }
}

// Once the distance that's been run is added, each kind of landmark is at one place in every
// stride.
fn expect_ground_to_keep_pace(film: [Cell], design: Design) {
  (stride, scale) = (stride_of(design), film[0].animal(:leader)[0].scale)
  var sightings = 0
  for kind in Landmark.all {
    var places = List<F64>()
    for glimpse, cell in film {
      for mark in of_class(cell.shapes, "landmark-{kind.name}") {
        expect mark.origin.y.is_near(cell.ground, 1e-9)
        places.push(
          mark.origin.x / scale / stride + F64(moment(:leader, glimpse, film.size)) / 10_000.0
        )
      }
    }

    sightings += places.size
    for place in places {
      strides = place - places[0]
      expect (strides - strides.round()).abs() * stride < 0.011
    }
  }

  expect sightings >= film.size
}

// Every outline of the figure for that moment is on the paper, whole, and at one scale throughout.
fn expect_whole_animals(film: [Cell], design: Design, runner: Runner) {
  first = film[0].animal(runner)[0]
  expect first.scale > 0.0
  runners = Runners(design)
  run = if runner == :follower {
    runners.follower else panic("it has none")
  } else {
    runners.leader
  }

  for glimpse, cell in film {
    layers = figure.draw(run, moment(runner, glimpse, film.size), design.drum.facing)
    wanted = layers.flat_map(layer => layer.outlines.map(outline => (layer.ink, outline)))
    printed = cell.animal(runner)
    expect printed.size == wanted.size
    for i, (ink, outline) in wanted {
      expect printed[i].classes[0] == "ink-{ink.name}"
      points = printed[i].points.map(point => (point - first.origin) / first.scale)
      expect outline.all(
        corner => points.any(
          point => point.x.is_near(corner.x, rounding) and point.y.is_near(-corner.y, rounding)
        )
      )
    }
  }
}

pub fn expect_nothing_cut_off(film: [Cell]) {
  for cell in film {
    all = joined(cell.shapes)
    expect -cell.width / 2.0 <= all.left() and all.right() <= cell.width / 2.0
    expect -cell.height <= all.top() and all.bottom() <= 0.0
  }
}

fn expect_a_follower_behind(film: [Cell], follower: Follower) {
  for cell in film {
    (ahead, behind) = (cell.animal(:leader), cell.animal(:follower))
    expect joined(behind).right() + 0.5 <= joined(ahead).left()
    expect (behind[0].scale / ahead[0].scale).is_near(F64(follower.size) / 100.0, 1e-9)
    expect behind.all(shape => shape.classes.has("coat-{follower.animal.species.name}"))
  }
}
