import codec
import json
import random
import test_tabs { BrowserTab, css, open_tab }
import ./helpers { is_pressed, notices, open_paused, open_shared, readings, values_undone }
import ./rules/animal { Animal }
import ./rules/design { Design }
import ./tracing { shapes_in }

with test_tabs

test "a design outlasts a reload" {
  tab = open_paused()
  tab.click("Bison")
  tab.type("Left fore", "44")
  tab.click("Stays put")
  tab.reload()
  expect tab.value("Hump") == "90" and tab.value("Left fore") == "44"
  expect tab.has_text(css(".count"), "12 drawings for 12 slots.")
}

test "two tabs keep their own designs, and the latest change is the one that's saved" {
  (first, second) = (open_paused(), open_paused())
  first.type("Legs", "77")
  second.type("Back", "150")
  expect (first.value("Legs"), first.value("Back")) == ("77", "95")
  expect (second.value("Legs"), second.value("Back")) == ("120", "150")
  first.reload()
  expect (first.value("Legs"), first.value("Back")) == ("120", "150")
}

test "Undo brings back a build that a species replaced, even if it was clicked twice" {
  tab = open_paused()
  expect tab.is_disabled("Undo")
  tab.type("Legs", "77")
  tab.click("Horse")
  tab.click("Horse")
  tab.click("Undo")
  expect tab.value("Legs") == "77"
  tab.press("ctrl+shift+z")
  expect tab.value("Legs") == "135" and tab.is_disabled("Redo")
  tab.press("ctrl+z")
  tab.reload()
  expect tab.value("Legs") == "77"
}

test "a whole drag of a footfall is one step to undo" {
  tab = open_paused()
  tab.point_at("Left hind", 12.0, 12.0)
  tab.pointer_down()
  for x in [50.0, 100.0, 600.0] { tab.point_at("Left hind", x, 12.0) }
  tab.pointer_up()
  expect tab.value("Left hind") == "99"
  tab.click("Undo")
  expect tab.value("Left hind") == "0" and tab.is_disabled("Undo")
}

test "a drag that's cut short by a phone call is still saved" {
  tab = open_paused()
  tab.finger_down("Left hind", 12.0, 12.0)
  for x in [50.0, 100.0, 600.0] { tab.finger_move("Left hind", x, 12.0) }
  tab.cancel_touch()
  expect tab.value("Left hind") == "99"
  tab.reload()
  expect tab.value("Left hind") == "99"
}

type Ending = mouse_up | finger_up | interrupted

// Drags a slider through some places, which are shares of its width.
fn slide(tab: BrowserTab, slider: Str, places: [F64], ending: Ending) {
  xs = places.map(share => share * tab.bounding_box(slider).width)
  if ending == :mouse_up {
    tab.point_at(slider, xs[0], 8.0)
    tab.pointer_down()
    for x in xs[1..] { tab.point_at(slider, x, 8.0) }
    tab.pointer_up()
  } else {
    tab.finger_down(slider, xs[0], 8.0)
    for x in xs[1..] { tab.finger_move(slider, x, 8.0) }
    if ending == :finger_up { tab.finger_up() } else { tab.cancel_touch() }
  }
}

fn expect_one_saved_step(tab: BrowserTab, drag: fn()) {
  before = readings(tab)
  drag()
  after = readings(tab)
  expect after != before
  other = open_tab("/")
  expect readings(other) == after
  other.close()
  tab.click("Undo")
  expect readings(tab) == before
}

test "however a drag ends, it's saved, and is one step to undo" {
  set_time_limit(120s)
  ending = each(Ending.mouse_up, :finger_up, :interrupted)
  tab = open_paused()
  for slider in ["Legs", "Right fore", "Stride", "Slots"] {
    expect_one_saved_step(tab, () => slide(tab, slider, [0.3, 0.6, 0.9], ending))
  }

  // This slider replaces the whole gait, even if it comes back to where it was.
  tab.type("Stride", "200")
  expect_one_saved_step(
    tab,
    () => slide(tab, "From a walk to a gallop", [0.99, 0.5, 0.999], ending),
  )
}

test "a copied link shows the same herd in another browser" {
  tab = open_paused()
  tab.click("Ram")
  tab.type("Slots", "9")
  friend = open_shared(tab)
  expect friend.value("Legs") == "90" and friend.value("Slots") == "9"
}

fn followers_size(tab: BrowserTab) -> Text {
  tab.click("Follower")
  tab.value("Size")
}

test "a follower is undone, saved and shared, and choosing an animal is no step" {
  tab = open_paused()
  tab.click("Add a follower")
  tab.type("Size", "80")
  tab.click("Leader")
  tab.click("Remove the follower")
  for size in ["80", "60"] {
    tab.click("Undo")
    expect followers_size(tab) == size
  }

  tab.click("Undo")
  expect tab.is_visible("Add a follower") and tab.is_disabled("Undo")
  tab.click("Redo")
  tab.click("Leader")
  tab.click("Redo")
  expect followers_size(open_shared(tab)) == "80"
  tab.reload()
  expect followers_size(tab) == "80"
}

test "turning the herd is one step to undo, even if it's chosen twice, and is saved and shared" {
  tab = open_paused()
  tab.click("Stays put")
  expect is_pressed(tab, "Faces right") and not is_pressed(tab, "Faces left")
  tab.click("Faces left")
  tab.click("Faces left")
  tab.click("Undo")
  expect is_pressed(tab, "Faces right") and is_pressed(tab, "Stays put")
  tab.click("Redo")
  friend = open_shared(tab)
  tab.reload()
  for shown in [tab, friend] {
    expect is_pressed(shown, "Faces left") and not is_pressed(shown, "Faces right")
  }
}

test "turning the herd moves no other control, and leaves the species' pictures alone" {
  set_time_limit(120s)
  tab = open_paused()
  tab.click("Add a follower")
  tab.click("Canter")
  pressed = css(".bench [aria-pressed=true]")
  (before, buttons) = (readings(tab), tab.texts(pressed))
  pictures = [".species", ".footfalls"].map(part => shapes_in(tab, part))
  tab.click("Faces left")
  expect readings(tab) == before
  expect tab.texts(pressed) == buttons.map(label => label.replace("Faces right", "Faces left"))
  expect [".species", ".footfalls"].map(part => shapes_in(tab, part)) == pictures
}

test "the herd can be turned by keyboard, and by a finger on a phone" {
  set_time_limit(120s)
  tab = open_paused()
  tab.resize(360, 640)
  tab.focus("Stride")
  tab.press("tab")
  tab.press("enter")
  expect tab.is_focused("Faces left") and is_pressed(tab, "Faces left")
  expect not tab.overflows_horizontally(css("html"))
  tab.tap("Faces right")
  expect is_pressed(tab, "Faces right")
  tab.click("Undo")
  expect is_pressed(tab, "Faces left")
}

test "a link whose follower has a size of 49 is refused" {
  text = json.encode(Design { follower: Design {}.calf() }).replace(`"size":60`, `"size":49`)
  tab = open_paused("/?herd={codec.base64_url(text)}")
  expect notices(tab) == ["That link is damaged, so its herd can't be shown."]
    and tab.is_visible("Add a follower")
}

fn giraffe_link() -> Text { "/?herd={Design { animal: Animal(:giraffe) }.code()}" }

test "looking at a linked herd doesn't lose your own" {
  tab = open_paused()
  tab.type("Legs", "77")
  tab.visit(giraffe_link())
  tab.click("Pause")
  expect tab.value("Legs") == "160"
  tab.visit("/")
  expect tab.value("Legs") == "77"
}

test "a change to a linked herd is kept, and Undo leads back to your own" {
  tab = open_paused(giraffe_link())
  tab.type("Neck", "30")
  expect tab.address() == "/" and open_paused().value("Neck") == "30"
  tab.click("Undo")
  expect tab.value("Neck") == "130"
  tab.click("Undo")
  expect tab.value("Neck") == "50"
}

test "your own herd can be had back on another day, after you've changed a linked one" {
  tab = open_paused()
  tab.type("Legs", "77")
  tab.visit(giraffe_link())
  tab.click("Walk")
  tab.close()
  expect values_undone(open_paused(), "Legs") == ["160", "77", "120"]
}

test "Undo in a tab that was left open doesn't destroy a later tab's work" {
  (forgotten, later) = (open_paused(), open_paused())
  forgotten.type("Legs", "77")
  later.type("Legs", "88")
  later.close()
  forgotten.click("Undo")
  forgotten.close()
  expect values_undone(open_paused(), "Legs") == ["120", "88", "77"]
}

test "a tab that was frozen keeps the design that was saved without its hearing" {
  tab = open_paused()
  tab.store(:local, "design", json.encode(Design { animal: Animal(:ram) }), is_heard: false)
  tab.type("Legs", "77")
  tab.reload()
  expect values_undone(tab, "Legs") == ["77", "90"]
}

test "whatever is done in three tabs, each design that was made can be had back afterward" {
  set_time_limit(120s)
  var rng = random.new(each(0..6))
  tabs = List.filled_by(3, _ => open_paused())

  // Each design that's made has legs of its own.
  var made = List<Text>()
  for legs in 70..90 {
    tab = tabs[rng.below(3)]
    match rng.below(7) {
      0 => tab.press("ctrl+z")
      1 => tab.press("ctrl+shift+z")
      2 => tab.reload()
      3 => tab.visit(giraffe_link())
      else => {
        tab.type("Legs", "{legs}")
        made.push("{legs}")
      }
    }
  }

  for tab in tabs { tab.close() }
  found = values_undone(open_paused(), "Legs")
  expect made.filter(legs => not found.has(legs)) == []
}

test "a damaged link says so, and a damaged save starts over" {
  tab = open_paused("/?herd=eyJhbmlt")
  expect notices(tab) == ["That link is damaged, so its herd can't be shown."]
  tab.store(:local, "design", `{"drum":{"slots":0}}`)
  tab.visit("/")
  expect tab.value("Slots") == "12"
}

test "the page fits a phone, a tablet and a laptop" {
  set_time_limit(120s)
  tab = open_paused()
  if each(false, true) { tab.click("Add a follower") }
  for width in [360, 768, 1180] {
    tab.resize(width, 800)
    expect not tab.overflows_horizontally(css("html"))
    expect not tab.overflows_horizontally(css("[role=tablist]"))
  }
}

test "random use never breaks the page" {
  set_time_limit(120s)
  tab = open_paused()
  if each(false, true) { tab.click("Add a follower") }
  tab.set_frame_rate(4)
  tab.run_random_steps(40)
}

test "one Tab after See the sheets reaches Print, in sight, and the design is as it was" {
  set_time_limit(120s)
  (width, is_clicked) = (each(1280, 390), each(false, true))
  tab = open_paused()
  tab.resize(width, 800)
  before = readings(tab)
  if is_clicked { tab.click("See the sheets") } else { tab.press_in("See the sheets", "enter") }
  tab.press("tab")
  expect tab.is_focused("Print 5 sheets")
  button = tab.bounding_box("Print 5 sheets")
  expect 0.0 <= button.y and button.y + button.height <= 800.0
  expect readings(tab) == before and tab.is_disabled("Undo") and tab.address() == "/"
}

test "a new follower is the calf of today's leader, and Undo reaches the one that was removed" {
  set_time_limit(120s)
  tab = open_paused()
  tab.click("Add a follower")
  tab.type("Size", "80")
  for button in ["Ram", "Remove the follower", "Horse", "Trot", "Add a follower"] {
    tab.click(button)
  }

  expect is_pressed(tab, "Horse") and is_pressed(tab, "Trot") and tab.value("Size") == "60"
  expect tab.texts(css(".true-size, .keeping-up strong"))
    == ["Legs of 81 cm, and a back of 67.2 cm", "two strides of 90 cm"]

  for _ in 0..4 { tab.click("Undo") }
  expect followers_size(tab) == "80" and is_pressed(tab, "Ram") and is_pressed(tab, "Gallop")
  tab.click("Leader")
  expect is_pressed(tab, "Stag")
}

test "how the herd is played and printed is no step, and isn't saved" {
  tab = open_paused()
  for button in ["Ram", "Undo", "Slow", "Bones", "Step", "Wall", "Print the wall dark"] {
    tab.click(button)
  }

  expect is_pressed(tab, "Slow") and is_pressed(tab, "Bones")
  expect tab.count(css(".printout-wall.shown")) == 1 and not tab.is_checked("Print the wall dark")
  expect tab.is_disabled("Undo") and tab.is_enabled("Redo")

  tab.reload()
  expect not is_pressed(tab, "Slow") and not is_pressed(tab, "Bones")
  expect tab.count(css(".printout-strip.shown")) == 1 and tab.is_checked("Print the wall dark")
}

test "a save has its checksum first, and so do the earlier designs" {
  tab = open_paused()
  tab.click("Ram")
  (herd, earlier) = (tab.stored(:local, "design") else "", tab.stored(:local, "past") else "")
  expect herd.starts_with(`{"checksum":"5357ec07","animal":{"species":"ram",`)
  expect earlier.starts_with(`{"checksum":"0736be28","designs":[{"animal":{"species":"stag",`)
}
