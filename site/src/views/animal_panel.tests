import test_tabs { BrowserTab, css }
import ../helpers { number, numbers, open_paused, readings }

with test_tabs

const panel = ".animal-panel"

fn chosen(tab: BrowserTab) -> List<Text> { tab.texts(css(".animal-panel [aria-pressed=true]")) }

test "a species brings its own build and coat" {
  tab = open_paused()
  tab.type("Legs", "75")
  tab.click("Giraffe")
  expect readings(tab, part: panel) == ["160 cm", "84 cm", "130 cm", "35%", "40%", "14 cm"]
  expect chosen(tab) == ["Giraffe", "Spears"]
  expect tab.count(css("main.coat-giraffe")) == 1
}

test "each slider changes its own part, and the drawing" {
  tab = open_paused()
  for (label, amount) in [
    ("Legs", "100"), ("Back", "150"), ("Neck", "25"), ("Bulk", "0"), ("Hump", "100"),
  ] {
    before = tab.attribute(css(".beast .ink-coat"), "d")
    tab.type(label, amount)
    expect tab.attribute(css(".beast .ink-coat"), "d") != before
  }

  expect readings(tab, part: panel) == ["100 cm", "150 cm", "25 cm", "0%", "100%", "70 cm"]
  tab.click("Bones")
  spine = numbers(tab, ".spine", "d")
  expect (spine[2] - spine[0]).hypot(spine[3] - spine[1]).is_near(150.0, 0.15)
}

test "a follower starts as the leader's hornless calf, and is the one that's shown" {
  tab = open_paused()
  expect not tab.is_visible("Follower") and not tab.is_visible("Size")
  tab.type("Neck", "33")
  tab.click("Add a follower")
  expect chosen(tab) == ["Follower", "Stag"] and not tab.is_visible("Add a follower")
  expect readings(tab, part: panel) == ["60%", "120 cm", "95 cm", "33 cm", "45%", "15%", "0 cm"]
  expect tab.texts(css(".true-size")) == ["Legs of 72 cm, and a back of 57 cm"]
  expect (number(tab, "[aria-label=Size]", "min"), number(tab, "[aria-label=Size]", "max"))
    == (50.0, 100.0)
}

test "each animal keeps its own build, and a species keeps the follower's size" {
  tab = open_paused()
  tab.click("Add a follower")
  tab.type("Size", "55")
  tab.click("Horse")
  for (label, amount) in [
    ("Legs", "101"), ("Back", "72"), ("Neck", "26"), ("Bulk", "1"), ("Hump", "2"),
  ] {
    tab.type(label, amount)
  }

  tab.click("Curl")
  tab.click("Leader")
  expect readings(tab, part: panel) == ["120 cm", "95 cm", "50 cm", "45%", "15%", "70 cm"]
  expect chosen(tab) == ["Leader", "Stag", "Antlers"]
  tab.click("Giraffe")
  tab.click("Follower")
  expect readings(tab, part: panel) == ["55%", "101 cm", "72 cm", "26 cm", "1%", "2%", "50 cm"]
  expect chosen(tab) == ["Follower", "Horse", "Curl"]
  expect tab.texts(css(".true-size")) == ["Legs of 55.5 cm, and a back of 39.6 cm"]
}

test "once the follower has gone, the controls are the leader's, and the focus stays put" {
  tab = open_paused()
  tab.press_in("Add a follower", "enter")
  expect tab.is_focused("Remove the follower")
  tab.press(each("enter", "ctrl+z"))
  expect tab.is_focused("Add a follower") and chosen(tab) == ["Stag", "Antlers"]
  tab.click("Ram")
  expect tab.count(css("main.coat-ram")) == 1 and tab.count(css(".follower")) == 0
}

test "choosing a shape gives a hornless animal horns" {
  tab = open_paused()
  tab.type("Horns", "0")
  expect chosen(tab) == ["Stag"]
  expect tab.count(css(".beast .ink-horn[d^=M]")) == 0
  tab.click("Curl")
  expect tab.value("Horns") == "50" and chosen(tab) == ["Stag", "Curl"]
  expect tab.count(css(".beast .ink-horn[d^=M]")) == 2
}
