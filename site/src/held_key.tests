// What a key that's held on a slider does to Undo and the save.
import json
import test_tabs { BrowserTab }
import ./helpers { open_paused, open_with_calf, readings, sliders, values_undone }
import ./rules/design { Design }
import ./rules/past { Past }

with test_tabs

// Leaves the key down.
fn hold(tab: BrowserTab, slider: Str, key: Str, repeats: Int) {
  tab.focus(slider)
  tab.key_down(key)
  for _ in 0..repeats { tab.key_repeat(key) }
}

fn stride_after(tab: BrowserTab, button: Str) -> Text {
  tab.click(button)
  tab.value("Stride")
}

test "a held key is one step, even if the page reloads first, and separate presses are one each" {
  set_time_limit(120s)
  tab = open_paused()
  hold(tab, "Stride", "left", 99)
  tab.key_up("left")
  expect tab.value("Stride") == "230"
  expect stride_after(tab, "Undo") == "330" and tab.is_disabled("Undo")
  expect stride_after(tab, "Redo") == "230"

  for _ in 0..3 { tab.press_in("Stride", "left") }
  expect tab.value("Stride") == "227"
  for stride in ["228", "229", "230"] { expect stride_after(tab, "Undo") == stride }

  hold(tab, "Stride", "left", 29)
  tab.reload()
  expect tab.value("Stride") == "200"
  expect stride_after(tab, "Undo") == "230"
}

test "four long holds don't push a giraffe out of the earlier designs" {
  set_time_limit(240s)
  tab = open_paused()
  tab.click("Giraffe")
  tab.type("Neck", "77")
  tab.click("Bison")
  for (gait, key, end) in [
    ("Gallop", "left", "60"), ("Walk", "right", "450"), ("Trot", "right", "450"),
    ("Canter", "right", "450"),
  ] {
    tab.click(gait)
    hold(tab, "Stride", key, 0)
    while tab.value("Stride") != end { tab.key_repeat(key) }
    tab.key_up(key)
  }

  tab.reload()
  for _ in 0..6 { tab.click("Undo") }
  expect stride_after(tab, "Undo") == "330" and tab.value("Hump") == "90"
  expect tab.value("Left fore") == "38"
  tab.click("Undo")
  expect tab.value("Neck") == "77" and tab.value("Legs") == "160"
}

fn earlier_count(tab: BrowserTab) -> Int {
  json.decode<Past>(tab.stored(:local, "past") else "").designs.size
}

test "any key that's held on any slider is one step, and adds one earlier design" {
  set_time_limit(240s)
  key = each("left", "right", "up", "down", "pageup", "pagedown", "home", "end")
  tab = open_with_calf()

  // This leaves every slider room to move both ways.
  tab.click("Trot")
  for slider in ["Horns", "Left hind", "Right fore"] { tab.type(slider, "5") }
  for slider in sliders(tab) {
    before = readings(tab)
    tab.store(:local, "past", none)
    hold(tab, slider, key, 2)
    held = readings(tab)
    tab.key_up(key)
    expect held != before and readings(tab) == held
    expect earlier_count(tab) == 1
    tab.click("Undo")
    expect readings(tab) == before
  }
}

test "what a held key shows is saved at once, and Shift doesn't split its step" {
  tab = open_paused()
  hold(tab, "Stride", "left", 4)
  expect open_paused().value("Stride") == "325"
  tab.key_down("shift")
  tab.key_repeat("left")
  tab.key_up("shift")
  tab.key_repeat("left")
  tab.focus("Slots")
  expect values_undone(open_paused(), "Stride") == ["323", "330"]
}

test "a key that's still down starts a new step after Undo, or on another slider" {
  tab = open_paused()
  hold(tab, "Stride", "left", 4)
  tab.press("ctrl+z")
  for _ in 0..2 { tab.key_repeat("left") }
  tab.focus("Legs")
  for _ in 0..2 { tab.key_repeat("left") }
  tab.key_up("left")
  expect tab.value("Legs") == "118"
  expect values_undone(tab, "Stride") == ["328", "328", "330"]
}

test "a held key doesn't destroy what another tab saves meanwhile" {
  (tab, other) = (open_paused(), open_paused())
  hold(tab, "Stride", "left", 4)
  other.type("Stride", "200")
  for _ in 0..3 { tab.key_repeat("left") }
  tab.reload()
  expect values_undone(tab, "Stride") == ["322", "200", "325", "330"]
}

test "a key that's held on a linked herd is one step, and keeps your own" {
  tab = open_paused()
  tab.type("Stride", "200")
  tab.visit("/?herd={Design {}.code()}")
  hold(tab, "Stride", "left", 4)
  tab.key_up("left")
  expect values_undone(open_paused(), "Stride") == ["325", "200", "330"]
  expect values_undone(tab, "Stride") == ["325", "330", "200", "330"]
}

test "a key that's held past the end of a slider adds no step there" {
  tab = open_paused()
  for _ in 0..2 {
    hold(tab, "Width", "right", 30)
    tab.key_up("right")
    expect tab.value("Width") == "175"
  }

  tab.click("Undo")
  expect tab.value("Width") == "160" and tab.is_disabled("Undo")
}
