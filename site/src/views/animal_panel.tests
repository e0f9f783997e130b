import test_tabs { BrowserTab, css }
import ../helpers { numbers, open_paused }

with test_tabs

fn readings(tab: BrowserTab) -> List<Text> { tab.texts(css(".animal-panel .reading")) }
fn chosen(tab: BrowserTab) -> List<Text> { tab.texts(css(".animal-panel [aria-pressed=true]")) }

test "a species brings its own build and coat" {
  tab = open_paused()
  tab.type("Legs", "75")
  tab.click("Giraffe")
  expect readings(tab) == ["160 cm", "84 cm", "130 cm", "35%", "40%", "14 cm"]
  expect chosen(tab) == ["Giraffe", "Spears"]
  expect tab.count(css("main.coat-giraffe")) == 1
}

test "each slider changes its own part, and the drawing" {
  tab = open_paused()
  for (label, amount) in [
    ("Legs", "100"), ("Back", "150"), ("Neck", "25"), ("Bulk", "0"), ("Hump", "100"),
  ] {
    before = tab.attribute(css(".beast .ink-coat"), "d")
    tab.type(label, amount)
    expect tab.attribute(css(".beast .ink-coat"), "d") != before
  }

  expect readings(tab) == ["100 cm", "150 cm", "25 cm", "0%", "100%", "70 cm"]
  tab.click("Bones")
  spine = numbers(tab, ".spine", "d")
  expect (spine[2] - spine[0]).hypot(spine[3] - spine[1]).is_near(150.0, 0.15)
}

test "choosing a shape gives a hornless animal horns" {
  tab = open_paused()
  tab.type("Horns", "0")
  expect chosen(tab) == ["Stag"]
  expect tab.count(css(".beast .ink-horn[d^=M]")) == 0
  tab.click("Curl")
  expect tab.value("Horns") == "50" and chosen(tab) == ["Stag", "Curl"]
  expect tab.count(css(".beast .ink-horn[d^=M]")) == 2
}
