import test_tabs { BrowserTab, css, open_blank_tab, wait }
import ../helpers {
  Features, features_of, hooves_facing, number, numbers, open_design, open_paused, open_with_calf,
}
import ../rules/animal { Animal }
import ../rules/design { Design, Follower }
import ../rules/drum { Drum }
import ../rules/gait { Foot, Gait }
import ../rules/point { Point }
import ../rules/run { Tick }
import ../tracing { joined, of_class, shapes_in, shapes_of }

with test_tabs

fn hind_print(tab: BrowserTab) -> F64 { number(tab, ".print.latest.foot-left_hind", "cx") }

test "the ground moves a stride each second, a quarter of that when slow, and not when paused" {
  tab = open_paused()
  start = hind_print(tab)
  wait(1s)
  expect hind_print(tab) == start

  // Playing starts with the next frame, which is a sixtieth of a stride of 330 cm.
  tab.click("Play")
  wait(400ms)
  later = hind_print(tab)
  expect 132.0 - 11.0 <= start - later <= 132.0

  tab.click("Slow")
  wait(400ms)
  expect (later - hind_print(tab)).is_near(33.0, 1.5)
}

test "the bones that are drawn keep their lengths, and a planted foot stays on its print" {
  tab = open_paused()
  tab.click("Bones")
  tab.click("Play")
  var times_planted = 0
  for _ in 0..10 {
    joints = numbers(tab, ".bones.foot-left_hind", "d")
    for i, length in [21.6, 21.6, 38.4, 38.4] {
      (dx, dy) = (joints[2 * i + 2] - joints[2 * i], joints[2 * i + 3] - joints[2 * i + 1])
      expect dx.hypot(dy).is_near(length, 0.15)
    }

    spine = numbers(tab, ".spine", "d")
    expect (spine[2] - spine[0]).hypot(spine[3] - spine[1]).is_near(95.0, 0.15)
    if joints[9] == 0.0 {
      times_planted += 1
      expect joints[8].is_near(hind_print(tab), 0.06)
    }

    wait(100ms)
  }

  expect times_planted == 3
}

test "each hoof that's down stands on its print, and the grass goes by with it" {
  set_time_limit(120s)
  tab = open_paused()
  tab.click("Walk")
  tab.click("Stays put")
  tab.type("Slots", "8")
  var times_planted = 0
  for step in 1..=8 {
    tab.click("Step")
    shapes = shapes_in(tab, ".stage > svg")
    for i, foot in Foot.all {
      // The feet land a quarter of a stride apart, and are down for 64% of it.
      if (step - 2 * i).floor_mod(8) > 5 { continue }

      times_planted += 1
      (hoof, print) = (features_of(shapes).hooves[i], ".print.latest.foot-{foot.name}")
      expect hoof.bottom() == of_class(shapes, "earth")[0].top()
      expect hoof.left() < number(tab, print, "cx") < hoof.right()
    }

    // Each step covers 15 cm of a stride of 120.
    expect of_class(shapes, "landmark-tuft").any(tuft => tuft.origin.x == -15.0 * F64(step))
  }

  expect times_planted == 24
}

// The joints of one of the follower's bones, in centimeters of the stage.
fn followers_joints(tab: BrowserTab, bones: Str) -> List<Point> {
  path = tab.attribute(css(".stage .follower .bones.{bones}"), "d") else panic("no bones")
  shapes_of(path, tab.attribute(css(".stage .follower"), "transform") else "")[0].points
}

test "the follower's bones have its size, and its hooves stand on its own prints" {
  set_time_limit(120s)
  tab = open_with_calf()
  tab.click("Bones")
  expect tab.count(css(".stage .leader .bones")) == 5
  var times_planted = 0
  for _ in 1..=11 {
    tab.click("Step")
    spine = followers_joints(tab, "spine")
    expect (spine[1] - spine[0]).length().is_near(57.0, 0.15)
    for foot in Foot.all {
      joints = followers_joints(tab, "foot-{foot.name}")
      for at, share in [0.18, 0.18, 0.32, 0.32] {
        expect (joints[at + 1] - joints[at]).length().is_near(share * 72.0, 0.15)
      }

      if joints[4].y != 0.0 { continue }
      times_planted += 1
      print = number(tab, ".trail .print.latest.foot-{foot.name}", "cx")
      expect joints[4].x.is_near(number(tab, ".trail", "transform") + print, 0.06)
    }
  }

  expect times_planted == 11
}

test "both animals' prints move with one ground, at any speed" {
  tab = open_with_calf()
  if each(false, true) { tab.click("Slow") }
  prints = [".stage .scene > .latest.foot-left_hind", ".trail .latest.foot-left_hind"]
  before = prints.map(print => number(tab, print, "cx"))
  tab.click("Play")
  wait(200ms)
  moved = [0, 1].map(i => before[i] - number(tab, prints[i], "cx"))
  expect moved[0] > 12.0 and moved[1].is_near(moved[0], 1e-9)
}

test "at any moment, both animals are whole and apart" (
  design: Design,
  follower: Follower,
  tick: Tick,
  facing: Facing,
) {
  runners = Runners(Design { ..design, follower })
  lineup = Lineup(runners)
  extent = lineup.extent
  Following { run, x } = lineup.follower else panic("it has a follower")
  expect run == runners.follower
  ahead = extent_of([figure.draw(runners.leader, tick, facing)])
  behind = extent_of([figure.draw(run, tick, facing)]).scaled(run.scale()).moved(x)
  expect behind.right + 10.0 < ahead.left

  (half_width, sky) = (1.1 * view_height(extent), 0.89 * view_height(extent))
  expect extent.middle() - half_width < behind.left and ahead.right < extent.middle() + half_width
  expect max(ahead.top, behind.top) < sky
}

test "a huge giraffe and a small ram are both whole on the stage, and apart" {
  set_time_limit(120s)
  giraffe = Animal { ..Animal(:giraffe), neck: 140, horns: :antlers, horn_length: 100 }
  tab = open_design(Design {
    animal: Animal { ..Animal(:ram), legs: 70 },
    follower: Follower { ..Design {}.calf(), animal: giraffe, size: 100 },
    drum: Drum { slots: 8 },
  })

  frame = numbers(tab, ".stage > svg", "viewBox")
  for _ in 0..7 {
    tab.click("Step")
    ahead = joined(shapes_in(tab, ".stage .leader"))
    behind = joined(shapes_in(tab, ".stage .follower.coat-giraffe"))
    expect frame[0]
      < behind.left()
      < behind.right()
      < ahead.left()
      < ahead.right()
      < frame[0] + frame[2]
    expect frame[1] < behind.top() < ahead.top()
  }
}

test "the ground and the prints reach the edge of the widest stage, at the shortest stride" {
  longest = Animal { ..Animal(:bison), legs: 160, back: 160, neck: 140, horn_length: 100 }
  tab = open_design(Design {
    animal: longest,
    gait: Gait { ..Design {}.gait, wanted_stride: 60 },
    follower: Follower { ..Design {}.calf(), animal: longest, size: 100 },
  })

  edge = number(tab, ".stage > svg", "viewBox")
  oldest_print = ".stage .scene > .foot-left_hind:has(+ .foot-left_fore)"
  expect number(tab, oldest_print, "cx") < edge + 60.0
  expect number(tab, ".trail + .landmark-tuft", "transform") < edge + 60.0
}

test "facing left, the calf is on the right, the prints trail that way, and the bones lie on the legs" {
  set_time_limit(120s)
  tab = open_design(Design {
    follower: Design {}.calf(),
    drum: Drum { travel: :stays_put, facing: :left },
  })

  tab.click("Bones")
  frame = numbers(tab, ".stage > svg", "viewBox")
  var times_planted = 0
  for _ in 0..4 {
    tab.click("Step")
    scene = shapes_in(tab, ".stage > svg")
    (leader, follower) = (of_class(scene, "leader"), of_class(scene, "follower"))
    (stag, calf, earth) = (joined(leader), joined(follower), of_class(scene, "earth")[0])
    expect earth.left().is_near(frame[0], 1e-9) and earth.width().is_near(frame[2], 1e-9)
    expect earth.left() < stag.left()
      and stag.right() < calf.left()
      and calf.right() < earth.right()

    for (animal, is_trail) in [(leader, false), (follower, true)] {
      Features { hooves, eye } = features_of(animal)
      expect eye.right() < eye.origin.x
      for i, foot in hooves_facing(:left) {
        // The far legs' bones are drawn first too, and the spine comes before them.
        bones = of_class(animal, "bones")[i + 1]
        expect bones.classes.has("foot-{foot.name}")
        expect (bones.points[4] - hooves[i].middle()).length() < 4.0

        prints = of_class(of_class(scene, "print"), "foot-{foot.name}")
          .filter(print => print.classes.has("trail") == is_trail)
          .map(print => print.middle())
        expect prints.all(print => print.y.is_near(if i < 2 { 1.5 } else { 3.0 }, 1e-9))
        expect prints.size > 0 and prints[1..].all(print => print.x > prints[0].x)
        if hooves[i].bottom() != 0.0 { continue }
        times_planted += 1
        expect hooves[i].left() < prints[0].x < hooves[i].right()
      }
    }
  }

  // Each animal has five hooves down over drawings 2 to 5.
  expect times_planted == 10
}

test "the page starts paused for someone who has asked for less motion" {
  tab = open_blank_tab()
  tab.set_reduced_motion(true)
  tab.visit("/")
  expect tab.is_visible("Play")
}
