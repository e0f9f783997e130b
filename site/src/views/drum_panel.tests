import test_tabs { BrowserTab, css, open_tab, wait }
import ../helpers { is_pressed, number, numbers, open_design, open_paused, place_in_herd, readings }
import ../rules/design { Design }
import ../tracing { shapes_in }

with test_tabs

test "the page chooses the count of drawings, and says why" {
  tab = open_paused()
  expect tab.texts(css(".count")) == [
    "11 drawings for 12 slots. With one fewer, the herd gains a place at each counterclockwise turn.",
  ]
  tab.click("Clockwise")
  tab.type("Slots", "16")
  expect tab.texts(css(".count"))
    == ["17 drawings for 16 slots. With one more, the herd gains a place at each clockwise turn."]
  expect tab.count(css(".herd use")) == 17 and tab.count(css(".drum .slot")) == 16
  tab.click("Stays put")
  tab.type("Slots", "8")
  expect tab.texts(css(".count"))
    == ["8 drawings for 8 slots. With one for each slot, the herd runs on the spot."]
  expect tab.count(css(".herd use")) == 8 and tab.count(css(".drum .slot")) == 8
}

test "the panel gives the height of the leader's tallest drawing" {
  tab = open_paused()
  expect tab.texts(css(".height")) == ["On paper, the near animal's tallest drawing is 36 mm high."]
  tab.click("Add a follower")
  expect tab.texts(css(".height")) == ["On paper, the leader's tallest drawing is 23 mm high."]
}

test "the herd does what its button says, whichever way the drum spins" {
  // The strip is 501.15 mm round, which is divided by 12 × 13 or by 12 × 11.
  (travel, spin, gain) = each(
    ("Stays put", "Clockwise", 0.0),
    ("Stays put", "Counterclockwise", 0.0),
    ("Advances", "Clockwise", 3.213),
    ("Advances", "Counterclockwise", 3.797),
  )
  tab = open_paused()
  tab.click(travel)
  tab.click(spin)
  before = place_in_herd(tab, 1)
  tab.click("Step")
  expect (place_in_herd(tab, 2) - before).is_near(gain, 0.001)
}

test "a herd that faces left advances to the left, whichever way the drum spins" {
  (travel, spin, count, gain) = each(
    ("Stays put", "Clockwise", 12, 0.0),
    ("Stays put", "Counterclockwise", 12, 0.0),
    ("Advances", "Clockwise", 11, -3.797),
    ("Advances", "Counterclockwise", 13, -3.213),
  )
  tab = open_design(Design { drum: Drum { facing: :left } })
  tab.click(travel)
  tab.click(spin)
  expect tab.texts(css(".count strong")) == ["{count} drawings for 12 slots."]
  before = place_in_herd(tab, 1)
  tab.click("Step")
  expect (place_in_herd(tab, 2) - before).is_near(gain, 0.001)
}

fn arrow_points_right(tab: BrowserTab) -> Bool { number(tab, ".drum .shaft", "d") < 0.0 }

test "the arrow on the near wall shows the spin" {
  tab = open_paused()
  expect arrow_points_right(tab)
  tab.click("Clockwise")
  expect not arrow_points_right(tab)
}

fn on_far_wall(tab: BrowserTab) -> F64 {
  numbers(tab, ".drum use[href='#drawing-0']", "transform")[4]
}

test "the wall that's dragged follows the pointer, until it's let go" {
  (y, way) = each((-80.0, 1.0), (30.0, -1.0))
  tab = open_paused()
  tab.point_at(css(".drum"), 0.0, y)
  tab.pointer_down()
  tab.point_at(css(".drum"), 10.0, y)
  tab.pointer_up()
  tab.point_at(css(".drum"), 30.0, y)
  expect on_far_wall(tab).is_near(10.0 * way, 0.5)
}

fn is_moving(tab: BrowserTab) -> Bool {
  before = number(tab, ".foot-left_hind .playhead", "d")
  wait(200ms)
  number(tab, ".foot-left_hind .playhead", "d") != before
}

test "a finger stops the drum, which runs on if the touch is interrupted" {
  tab = open_tab("/")
  tab.finger_down(css(".drum"), 0.0, 30.0)
  expect not is_moving(tab)
  tab.cancel_touch()
  expect is_moving(tab)
}

test "in a clockwise drum, the stride goes from right to left" {
  tab = open_paused()
  tab.click("Clockwise")
  xs = [12, 0, 1].map(
    drawing => numbers(tab, ".drum use[href='#drawing-{drawing}']", "transform")[4]
  )
  expect xs[0] > xs[1] > xs[2]
}

test "the animal across the drum is upright and faces right, for either spin" {
  (spin, across) = each(("Clockwise", 12), ("Counterclockwise", 0))
  tab = open_paused()
  tab.click(spin)
  expect numbers(tab, ".drum use[href='#drawing-{across}']", "transform")[..4]
    == [1.0, 0.0, 0.0, 0.8]
}

test "turning the herd moves no other control, and leaves the species' pictures alone" {
  set_time_limit(120s)
  tab = open_paused()
  tab.click("Add a follower")
  tab.click("Canter")
  pressed = css(".bench [aria-pressed=true]")
  (before, buttons) = (readings(tab), tab.texts(pressed))
  pictures = [".species", ".footfalls"].map(part => shapes_in(tab, part))
  tab.click("Faces left")
  expect readings(tab) == before
  expect tab.texts(pressed) == buttons.map(label => label.replace("Faces right", "Faces left"))
  expect [".species", ".footfalls"].map(part => shapes_in(tab, part)) == pictures
}

test "the herd can be turned by keyboard, and by a finger on a phone" {
  set_time_limit(120s)
  tab = open_paused()
  tab.resize(360, 640)
  tab.focus("Stride")
  tab.press("tab")
  tab.press("enter")
  expect tab.is_focused("Faces left") and is_pressed(tab, "Faces left")
  expect not tab.overflows_horizontally(css("html"))
  tab.tap("Faces right")
  expect is_pressed(tab, "Faces right")
  tab.click("Undo")
  expect is_pressed(tab, "Faces left")
}
