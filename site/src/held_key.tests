// What a key that's held on a slider does to Undo and the save.
import test_tabs { BrowserTab }
import ./helpers { open_paused }

with test_tabs

// Leaves the key down.
fn hold(tab: BrowserTab, slider: Str, key: Str, repeats: Int) {
  tab.focus(slider)
  tab.key_down(key)
  for _ in 0..repeats { tab.key_repeat(key) }
}

fn stride_after(tab: BrowserTab, button: Str) -> Text {
  tab.click(button)
  tab.value("Stride")
}

test "a held key is one step, even if the page reloads first, and separate presses are one each" {
  set_time_limit(120s)
  tab = open_paused()
  hold(tab, "Stride", "left", 99)
  tab.key_up("left")
  expect tab.value("Stride") == "230"
  expect stride_after(tab, "Undo") == "330" and tab.is_disabled("Undo")
  expect stride_after(tab, "Redo") == "230"

  for _ in 0..3 { tab.press_in("Stride", "left") }
  expect tab.value("Stride") == "227"
  for stride in ["228", "229", "230"] { expect stride_after(tab, "Undo") == stride }

  hold(tab, "Stride", "left", 29)
  tab.reload()
  expect tab.value("Stride") == "200"
  expect stride_after(tab, "Undo") == "230"
}

test "four long holds don't push a giraffe out of the earlier designs" {
  set_time_limit(240s)
  tab = open_paused()
  tab.click("Giraffe")
  tab.type("Neck", "77")
  tab.click("Bison")
  for (gait, key, end) in [
    ("Gallop", "left", "60"), ("Walk", "right", "450"), ("Trot", "right", "450"),
    ("Canter", "right", "450"),
  ] {
    tab.click(gait)
    hold(tab, "Stride", key, 0)
    while tab.value("Stride") != end { tab.key_repeat(key) }
    tab.key_up(key)
  }

  tab.reload()
  for _ in 0..6 { tab.click("Undo") }
  expect stride_after(tab, "Undo") == "330" and tab.value("Hump") == "90"
  expect tab.value("Left fore") == "38"
  tab.click("Undo")
  expect tab.value("Neck") == "77" and tab.value("Legs") == "160"
}
