import test_tabs { BrowserTab, css, open_blank_tab, wait }
import ../helpers { number, numbers, open_paused }
import ../tracing { of_class, shapes_in }

with test_tabs

fn hind_print(tab: BrowserTab) -> F64 { number(tab, ".print.latest.foot-left_hind", "cx") }

test "the ground moves a stride each second, a quarter of that when slow, and not when paused" {
  tab = open_paused()
  start = hind_print(tab)
  wait(1s)
  expect hind_print(tab) == start

  // Playing starts with the next frame, which is a sixtieth of a stride of 330 cm.
  tab.click("Play")
  wait(400ms)
  later = hind_print(tab)
  expect 132.0 - 11.0 <= start - later <= 132.0

  tab.click("Slow")
  wait(400ms)
  expect (later - hind_print(tab)).is_near(33.0, 1.5)
}

test "the bones that are drawn keep their lengths, and a planted foot stays on its print" {
  tab = open_paused()
  tab.click("Bones")
  tab.click("Play")
  var times_planted = 0
  for _ in 0..10 {
    joints = numbers(tab, ".bones.foot-left_hind", "d")
    for i, length in [21.6, 21.6, 38.4, 38.4] {
      (dx, dy) = (joints[2 * i + 2] - joints[2 * i], joints[2 * i + 3] - joints[2 * i + 1])
      expect dx.hypot(dy).is_near(length, 0.15)
    }

    spine = numbers(tab, ".spine", "d")
    expect (spine[2] - spine[0]).hypot(spine[3] - spine[1]).is_near(95.0, 0.15)
    if joints[9] == 0.0 {
      times_planted += 1
      expect joints[8].is_near(hind_print(tab), 0.06)
    }

    wait(100ms)
  }

  expect times_planted == 3
}

test "each hoof that's down stands on its print, and the grass goes by with it" {
  set_time_limit(120s)
  tab = open_paused()
  tab.click("Walk")
  tab.click("Stays put")
  tab.type("Slots", "8")
  var times_planted = 0
  for step in 1..=8 {
    tab.click("Step")
    shapes = shapes_in(tab, ".stage > svg")
    for i, foot in Foot.all {
      // The feet land a quarter of a stride apart, and are down for 64% of it.
      if (step - 2 * i).floor_mod(8) > 5 { continue }

      times_planted += 1
      (hoof, print) = (of_class(shapes, "ink-black")[i], ".print.latest.foot-{foot.name}")
      expect hoof.bottom() == of_class(shapes, "earth")[0].top()
      expect hoof.left() < number(tab, print, "cx") < hoof.right()
    }

    // Each step covers 15 cm of a stride of 120.
    expect of_class(shapes, "landmark-tuft").any(tuft => tuft.origin.x == -15.0 * F64(step))
  }

  expect times_planted == 24
}

test "the page starts paused for someone who has asked for less motion" {
  tab = open_blank_tab()
  tab.set_reduced_motion(true)
  tab.visit("/")
  expect tab.is_visible("Play")
}

// Whether the middle of the control that has the focus is in the window, and not behind the stage.
fn is_focus_in_sight(tab: BrowserTab, window_height: Int) -> Bool {
  (focus, stage) = (tab.bounding_box(css(":focus")), tab.bounding_box(css(".stage")))
  (x, y) = (focus.x + focus.width / 2.0, focus.y + focus.height / 2.0)
  is_behind = tab.count(css(".stage :focus")) == 0
    and stage.x <= x <= stage.x + stage.width
    and stage.y <= y <= stage.y + stage.height

  0.0 <= y <= F64(window_height) and not is_behind
}

test "in a narrow window, going back by keyboard doesn't hide a slider behind the stage" {
  tab = open_paused()
  tab.resize(700, 700)
  tab.focus("Stride")
  for _ in 0..5 { tab.press("shift+tab") }
  expect tab.is_focused("Left hind") and is_focus_in_sight(tab, 700)
}

test "the focus stays in sight at every stop, both ways, in a window of any shape" {
  set_time_limit(120s)
  (width, height) = each((360, 640), (736, 576), (736, 400), (900, 700), (1280, 720))
  tab = open_paused()
  tab.resize(width, height)
  tab.focus("Copy link")
  for (key, last) in [("tab", "Print 5 sheets"), ("shift+tab", "Copy link")] {
    while not tab.is_focused(last) {
      tab.press(key)
      expect is_focus_in_sight(tab, height)
    }
  }
}

test "no button scrolls the page away from the focus" {
  set_time_limit(120s)
  (width, height) = each((390, 800), (1280, 800))
  tab = open_paused()
  tab.resize(width, height)
  tab.focus("Copy link")
  while not tab.is_focused("Print 5 sheets") {
    // Play is left alone, since a moving page is slow to test.
    if tab.count(css("button:focus:not(.play)")) > 0 {
      tab.press("enter")
      expect is_focus_in_sight(tab, height)
    }

    tab.press("tab")
  }
}
