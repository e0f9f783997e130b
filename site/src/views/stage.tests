import test_tabs { BrowserTab, open_blank_tab, wait }
import ../helpers { number, numbers, open_paused }

with test_tabs

fn hind_print(tab: BrowserTab) -> F64 { number(tab, ".print.latest.foot-left_hind", "cx") }

test "the ground moves a stride each second, a quarter of that when slow, and not when paused" {
  tab = open_paused()
  start = hind_print(tab)
  wait(1s)
  expect hind_print(tab) == start

  // Playing starts with the next frame, which is a sixtieth of a stride of 330 cm.
  tab.click("Play")
  wait(400ms)
  later = hind_print(tab)
  expect 132.0 - 11.0 <= start - later <= 132.0

  tab.click("Slow")
  wait(400ms)
  expect (later - hind_print(tab)).is_near(33.0, 1.5)
}

test "the bones that are drawn keep their lengths, and a planted foot stays on its print" {
  tab = open_paused()
  tab.click("Bones")
  tab.click("Play")
  var times_planted = 0
  for _ in 0..10 {
    joints = numbers(tab, ".bones.foot-left_hind", "d")
    for i, length in [21.6, 21.6, 38.4, 38.4] {
      (dx, dy) = (joints[2 * i + 2] - joints[2 * i], joints[2 * i + 3] - joints[2 * i + 1])
      expect dx.hypot(dy).is_near(length, 0.15)
    }

    spine = numbers(tab, ".spine", "d")
    expect (spine[2] - spine[0]).hypot(spine[3] - spine[1]).is_near(95.0, 0.15)
    if joints[9] == 0.0 {
      times_planted += 1
      expect joints[8].is_near(hind_print(tab), 0.06)
    }

    wait(100ms)
  }

  expect times_planted == 3
}

test "the page starts paused for someone who has asked for less motion" {
  tab = open_blank_tab()
  tab.set_reduced_motion(true)
  tab.visit("/")
  expect tab.is_visible("Play")
}
