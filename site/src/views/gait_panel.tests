import test_tabs { BrowserTab, css, wait }
import ../helpers { number, open_paused }

with test_tabs

fn readings(tab: BrowserTab) -> List<Text> { tab.texts(css(".gait-panel .reading")) }

fn says(tab: BrowserTab, sentence: Str) -> Bool {
  tab.texts(css(".gait-summary"))[0].starts_with(sentence)
}

test "one slider moves all four footfalls from a walk to a gallop" {
  tab = open_paused()
  tab.type("From a walk to a gallop", "0")
  expect readings(tab) == ["0%", "25%", "50%", "75%", "64%", "120 cm"]
  expect says(tab, "A walk, with a foot always on the ground.")

  tab.type("From a walk to a gallop", "3")
  expect readings(tab) == ["0%", "30%", "50%", "80%", "60%", "132 cm"]
  expect tab.value("From a walk to a gallop") == "3"

  // The gaps are from 37% to 38%, and from 76% to the end.
  tab.type("From a walk to a gallop", "45")
  expect says(tab, "A gallop, with all four feet in the air 25% of the time.")
}

test "on its way from a trot to a canter, the animal isn't said to walk" {
  tab = open_paused()
  tab.type("From a walk to a gallop", "24")
  expect says(tab, "A trot,")
  expect tab.texts(css(".gait-panel [aria-pressed=true]")) == ["Trot"]
}

test "a gait's button sets it, and moves the slider there" {
  tab = open_paused()
  tab.click("Trot")
  expect tab.value("From a walk to a gallop") == "15"
  expect tab.texts(css(".gait-panel [aria-pressed=true]")) == ["Trot"]
}

test "moving single footfalls turns a trot into a pace" {
  tab = open_paused()
  tab.click("Trot")
  tab.type("Left fore", "0")
  expect says(tab, "A gait of your own, with all four feet in the air 16% of the time.")
  expect tab.count(css(".gait-panel [aria-pressed=true]")) == 0
  tab.type("Right fore", "50")
  expect says(tab, "A pace,")
  expect readings(tab) == ["0%", "0%", "50%", "50%", "42%", "180 cm"]
}

test "a late footfall's bar wraps round to the start" {
  tab = open_paused()
  tab.type("Right hind", "90")
  bar = ".footfall.foot-right_hind .stance"
  expect (number(tab, "{bar}:first-of-type", "x"), number(tab, "{bar}:first-of-type", "width"))
    == (0.0, 14.0)
  expect (number(tab, "{bar}:last-of-type", "x"), number(tab, "{bar}:last-of-type", "width"))
    == (90.0, 10.0)
}

test "the feet that are down light up" {
  tab = open_paused()
  tab.click("Trot")
  tab.click("Play")
  wait(700ms)
  expect tab.texts(css(".footfall.down > :first-child")) == ["Left fore", "Right hind"]
}

test "a stride beyond the legs' reach is shortened, and comes back with longer legs" {
  tab = open_paused()
  tab.type("Time on the ground", "50")
  tab.type("Stride", "150")
  tab.type("Legs", "80")
  expect tab.has_text(css(".reach"), "Shortened to 120 cm.")
  expect tab.value("Stride") == "150"
  latest = ".print.latest.foot-left_hind"
  expect (number(tab, latest, "cx") - number(tab, "{latest} + .print", "cx")).is_near(120.0, 1e-6)

  tab.type("Legs", "100")
  expect tab.texts(css(".reach")) == ["The stride is within the legs' reach."]
}
