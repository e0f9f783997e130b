// Where the keyboard's focus goes, and that it stays in sight.
import test_tabs { BrowserTab, css }
import ./helpers { open_paused, open_with_calf, readings }

with test_tabs

// Whether the middle of the control that has the focus is in the window, and not behind the stage.
fn is_focus_in_sight(tab: BrowserTab, window_height: Int) -> Bool {
  (focus, stage) = (tab.bounding_box(css(":focus")), tab.bounding_box(css(".stage")))
  (x, y) = (focus.x + focus.width / 2.0, focus.y + focus.height / 2.0)
  is_behind = tab.count(css(".stage :focus")) == 0
    and stage.x <= x <= stage.x + stage.width
    and stage.y <= y <= stage.y + stage.height

  0.0 <= y <= F64(window_height) and not is_behind
}

test "in a narrow window, going back by keyboard doesn't hide a slider behind the stage" {
  tab = open_paused()
  tab.resize(700, 700)
  tab.focus("Stride")
  for _ in 0..5 { tab.press("shift+tab") }
  expect tab.is_focused("Left hind") and is_focus_in_sight(tab, 700)
}

test "the focus stays in sight at every stop, both ways, in a window of any shape" {
  set_time_limit(120s)
  (width, height) = each((360, 640), (736, 576), (736, 400), (900, 700), (1280, 720))
  tab = open_paused()
  tab.resize(width, height)
  tab.focus("Copy link")
  for (key, last) in [("tab", "Print 5 sheets"), ("shift+tab", "Copy link")] {
    while not tab.is_focused(last) {
      tab.press(key)
      expect is_focus_in_sight(tab, height)
    }
  }
}

test "the keyboard reaches the follower's controls, and they stay in sight" {
  set_time_limit(120s)
  (width, height) = each((360, 640), (1280, 720))
  tab = open_with_calf()
  tab.resize(width, height)
  tab.focus("Legs")
  for stop in [
    "Size",
    "Giraffe",
    "Horse",
    "Bison",
    "Ram",
    "Stag",
    "Gazelle",
    "Remove the follower",
    "Follower",
    "Leader",
  ] {
    tab.press("shift+tab")
    expect tab.is_focused(stop) and is_focus_in_sight(tab, height)
  }

  tab.press("enter")
  expect tab.value("Horns") == "70" and tab.is_focused("Leader") and is_focus_in_sight(tab, height)
}

test "no button scrolls the page away from the focus" {
  set_time_limit(120s)
  (width, height) = each((390, 800), (1280, 800))
  tab = open_paused()
  tab.resize(width, height)

  // "See the sheets" skips the panels, so the second way starts after it, and adds a follower.
  (first, last) = each(("Copy link", "Print 5 sheets"), ("Play", "Print 6 sheets"))
  tab.focus(first)
  while tab.count(css(".print-panel .primary:focus")) == 0 {
    // Play is left alone, since a moving page is slow to test.
    if tab.count(css("button:focus:not(.play)")) > 0 {
      tab.press("enter")
      expect is_focus_in_sight(tab, height)
    }

    tab.press("tab")
  }

  expect tab.is_focused(last)
}

test "one Tab after See the sheets reaches Print, in sight, and the design is as it was" {
  set_time_limit(120s)
  (width, is_clicked) = (each(1280, 390), each(false, true))
  tab = open_paused()
  tab.resize(width, 800)
  before = readings(tab)
  if is_clicked { tab.click("See the sheets") } else { tab.press_in("See the sheets", "enter") }
  tab.press("tab")
  expect tab.is_focused("Print 5 sheets")
  button = tab.bounding_box("Print 5 sheets")
  expect 0.0 <= button.y and button.y + button.height <= 800.0
  expect readings(tab) == before and tab.is_disabled("Undo") and tab.address() == "/"
}
