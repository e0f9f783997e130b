import test_tabs { BrowserTab, css, wait }
import ../helpers { number, open_paused, open_with_calf, readings }

with test_tabs

const panel = ".gait-panel"

fn says(tab: BrowserTab, sentence: Str) -> Bool {
  tab.texts(css(".gait-summary"))[0].starts_with(sentence)
}

test "one slider moves all four footfalls from a walk to a gallop" {
  tab = open_paused()
  tab.type("From a walk to a gallop", "0")
  expect readings(tab, part: panel) == ["0%", "25%", "50%", "75%", "64%", "120 cm"]
  expect says(tab, "A walk, with a foot always on the ground.")

  tab.type("From a walk to a gallop", "3")
  expect readings(tab, part: panel) == ["0%", "30%", "50%", "80%", "60%", "132 cm"]
  expect tab.value("From a walk to a gallop") == "3"

  // The gaps are from 37% to 38%, and from 76% to the end.
  tab.type("From a walk to a gallop", "45")
  expect says(tab, "A gallop, with all four feet in the air 25% of the time.")
}

test "on its way from a trot to a canter, the animal isn't said to walk" {
  tab = open_paused()
  tab.type("From a walk to a gallop", "24")
  expect says(tab, "A trot,")
  expect tab.texts(css(".gait-panel [aria-pressed=true]")) == ["Trot"]
}

test "a gait's button sets it, and moves the slider there" {
  tab = open_paused()
  tab.click("Trot")
  expect tab.value("From a walk to a gallop") == "15"
  expect tab.texts(css(".gait-panel [aria-pressed=true]")) == ["Trot"]
}

test "moving single footfalls turns a trot into a pace" {
  tab = open_paused()
  tab.click("Trot")
  tab.type("Left fore", "0")
  expect says(tab, "A gait of your own, with all four feet in the air 16% of the time.")
  expect tab.count(css(".gait-panel [aria-pressed=true]")) == 0
  tab.type("Right fore", "50")
  expect says(tab, "A pace,")
  expect readings(tab, part: panel) == ["0%", "0%", "50%", "50%", "42%", "180 cm"]
}

test "a late footfall's bar wraps round to the start" {
  tab = open_paused()
  tab.type("Right hind", "90")
  bar = ".footfall.foot-right_hind .stance"
  expect (number(tab, "{bar}:first-of-type", "x"), number(tab, "{bar}:first-of-type", "width"))
    == (0.0, 14.0)
  expect (number(tab, "{bar}:last-of-type", "x"), number(tab, "{bar}:last-of-type", "width"))
    == (90.0, 10.0)
}

test "the feet that are down light up" {
  tab = open_paused()
  tab.click("Trot")
  tab.click("Play")
  wait(700ms)
  expect tab.texts(css(".footfall.down > :first-child")) == ["Left fore", "Right hind"]
}

test "a stride beyond the legs' reach is shortened, and comes back with longer legs" {
  tab = open_paused()
  tab.type("Time on the ground", "50")
  tab.type("Stride", "150")
  tab.type("Legs", "80")
  expect tab.has_text(css(".reach"), "Shortened to 120 cm.")
  expect tab.value("Stride") == "150"
  latest = ".print.latest.foot-left_hind"
  expect (number(tab, latest, "cx") - number(tab, "{latest} + .print", "cx")).is_near(120.0, 1e-6)

  tab.type("Legs", "100")
  expect tab.texts(css(".reach")) == ["The stride is within the legs' reach."]
}

// The first sentence about the herd's stride, and how the follower keeps up with it.
fn strides(tab: BrowserTab) -> List<Text> {
  [Text(tab.texts(css(".reach"))[0].cut('.').0)] + tab.texts(css(".keeping-up strong"))
}

const in_reach = "The stride is within the legs' reach"

test "the follower takes one stride if that's within its reach, and otherwise two" {
  tab = open_with_calf()
  expect strides(tab) == [in_reach, "two strides of 165 cm"]
  tab.type("Size", "88")
  expect strides(tab) == [in_reach, "one stride of 330 cm"]
  tab.type("Size", "87")
  expect strides(tab) == [in_reach, "two strides of 165 cm"]
}

test "a small follower shortens the herd's stride, until it's removed" {
  tab = open_with_calf()
  tab.type("Size", "50")
  tab.click("Ram")
  tab.click("Walk")
  expect tab.value("Size") == "50" and tab.value("Stride") == "330" and says(tab, "A walk")
  expect strides(tab) == ["Shortened to 105 cm by the follower's legs", "two strides of 52.5 cm"]
  tab.click("Leader")
  expect says(tab, "A gallop") and tab.value("Legs") == "120"
  tab.click("Footprints")
  expect tab.texts(css(".shown .stride")) == ["One stride is 105 cm, shortened from 330 cm"]
  tab.click("Remove the follower")
  expect strides(tab) == [in_reach] and tab.texts(css(".stride")) == ["One stride is 330 cm"]
}

test "the leader's legs are named if they shorten the stride, and in a tie" {
  tab = open_with_calf()
  tab.type("Size", "75")
  tab.click("Leader")
  tab.click("Ram")
  shortened = "Shortened to 281 cm by the leader's legs"
  expect strides(tab) == [shortened, "one stride of 281 cm"]
  tab.click("Follower")
  expect tab.texts(css(".species [aria-pressed=true]")) == ["Stag"]
  tab.type("Size", "74")
  expect strides(tab) == [shortened, "two strides of 140.5 cm"]
  tab.click("Ram")
  tab.type("Size", "50")
  expect strides(tab) == [shortened, "two strides of 140.5 cm"]
}

test "each animal has its own footfalls, and the stride is the herd's" {
  tab = open_with_calf()
  tab.type("From a walk to a gallop", "3")
  expect readings(tab, part: panel) == ["0%", "30%", "50%", "80%", "60%", "330 cm"]
  tab.type("Left fore", "7")
  tab.type("Time on the ground", "55")
  tab.type("Stride", "99")
  tab.click("Leader")
  expect readings(tab, part: panel) == ["0%", "38%", "13%", "52%", "24%", "99 cm"]
  tab.click("Trot")
  tab.click("Follower")
  expect readings(tab, part: panel) == ["0%", "7%", "50%", "80%", "55%", "180 cm"]
}

test "a gait that the follower already has is no step to undo, whatever the stride" {
  tab = open_with_calf()
  tab.type("Stride", "200")
  tab.click("Gallop")
  tab.click("Undo")
  expect tab.value("Stride") == "330"
}

test "the follower's lanes are of its own stride" {
  tab = open_with_calf()
  for _ in 0..6 { tab.click("Step") }

  // Six elevenths of the leader's stride is one eleventh of the follower's second.
  expect number(tab, ".foot-left_hind .playhead", "d").is_near(9.1, 0.02)
  expect tab.texts(css(".footfall.down > :first-child")) == ["Left hind"]
  tab.click("Leader")
  expect tab.texts(css(".footfall.down > :first-child")) == ["Left fore", "Right fore"]
}
