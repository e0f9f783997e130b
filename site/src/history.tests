// Which choices are steps to undo.
import test_tabs { BrowserTab, css }
import ./helpers { is_pressed, open_paused, open_shared }

with test_tabs

test "Undo brings back a build that a species replaced, even if it was clicked twice" {
  tab = open_paused()
  expect tab.is_disabled("Undo")
  tab.type("Legs", "77")
  tab.click("Horse")
  tab.click("Horse")
  tab.click("Undo")
  expect tab.value("Legs") == "77"
  tab.press("ctrl+shift+z")
  expect tab.value("Legs") == "135" and tab.is_disabled("Redo")
  tab.press("ctrl+z")
  tab.reload()
  expect tab.value("Legs") == "77"
}

fn followers_size(tab: BrowserTab) -> Text {
  tab.click("Follower")
  tab.value("Size")
}

test "a follower is undone, saved and shared, and choosing an animal is no step" {
  tab = open_paused()
  tab.click("Add a follower")
  tab.type("Size", "80")
  tab.click("Leader")
  tab.click("Remove the follower")
  for size in ["80", "60"] {
    tab.click("Undo")
    expect followers_size(tab) == size
  }

  tab.click("Undo")
  expect tab.is_visible("Add a follower") and tab.is_disabled("Undo")
  tab.click("Redo")
  tab.click("Leader")
  tab.click("Redo")
  expect followers_size(open_shared(tab)) == "80"
  tab.reload()
  expect followers_size(tab) == "80"
}

test "a new follower is the calf of today's leader, and Undo reaches the one that was removed" {
  set_time_limit(120s)
  tab = open_paused()
  tab.click("Add a follower")
  tab.type("Size", "80")
  for button in ["Ram", "Remove the follower", "Horse", "Trot", "Add a follower"] {
    tab.click(button)
  }

  expect is_pressed(tab, "Horse") and is_pressed(tab, "Trot") and tab.value("Size") == "60"
  expect tab.texts(css(".true-size, .keeping-up strong"))
    == ["Legs of 81 cm, and a back of 67.2 cm", "two strides of 90 cm"]

  for _ in 0..4 { tab.click("Undo") }
  expect followers_size(tab) == "80" and is_pressed(tab, "Ram") and is_pressed(tab, "Gallop")
  tab.click("Leader")
  expect is_pressed(tab, "Stag")
}

test "turning the herd is one step to undo, even if it's chosen twice, and is saved and shared" {
  tab = open_paused()
  tab.click("Stays put")
  expect is_pressed(tab, "Faces right") and not is_pressed(tab, "Faces left")
  tab.click("Faces left")
  tab.click("Faces left")
  tab.click("Undo")
  expect is_pressed(tab, "Faces right") and is_pressed(tab, "Stays put")
  tab.click("Redo")
  friend = open_shared(tab)
  tab.reload()
  for shown in [tab, friend] {
    expect is_pressed(shown, "Faces left") and not is_pressed(shown, "Faces right")
  }
}

test "how the herd is played and printed is no step, and isn't saved" {
  tab = open_paused()
  for button in ["Ram", "Undo", "Slow", "Bones", "Step", "Wall", "Print the wall dark"] {
    tab.click(button)
  }

  expect is_pressed(tab, "Slow") and is_pressed(tab, "Bones")
  expect tab.count(css(".printout-wall.shown")) == 1 and not tab.is_checked("Print the wall dark")
  expect tab.is_disabled("Undo") and tab.is_enabled("Redo")

  tab.reload()
  expect not is_pressed(tab, "Slow") and not is_pressed(tab, "Bones")
  expect tab.count(css(".printout-strip.shown")) == 1 and tab.is_checked("Print the wall dark")
}
