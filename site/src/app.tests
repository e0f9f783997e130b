import test_tabs { BrowserTab, css, open_tab }
import ./helpers { is_pressed, open_paused, readings }
import ./tracing { shapes_in }

with test_tabs

test "a whole drag of a footfall is one step to undo" {
  tab = open_paused()
  tab.point_at("Left hind", 12.0, 12.0)
  tab.pointer_down()
  for x in [50.0, 100.0, 600.0] { tab.point_at("Left hind", x, 12.0) }
  tab.pointer_up()
  expect tab.value("Left hind") == "99"
  tab.click("Undo")
  expect tab.value("Left hind") == "0" and tab.is_disabled("Undo")
}

test "a drag that's cut short by a phone call is still saved" {
  tab = open_paused()
  tab.finger_down("Left hind", 12.0, 12.0)
  for x in [50.0, 100.0, 600.0] { tab.finger_move("Left hind", x, 12.0) }
  tab.cancel_touch()
  expect tab.value("Left hind") == "99"
  tab.reload()
  expect tab.value("Left hind") == "99"
}

type Ending = mouse_up | finger_up | interrupted

// Drags a slider through some places, which are shares of its width.
fn slide(tab: BrowserTab, slider: Str, places: [F64], ending: Ending) {
  xs = places.map(share => share * tab.bounding_box(slider).width)
  if ending == :mouse_up {
    tab.point_at(slider, xs[0], 8.0)
    tab.pointer_down()
    for x in xs[1..] { tab.point_at(slider, x, 8.0) }
    tab.pointer_up()
  } else {
    tab.finger_down(slider, xs[0], 8.0)
    for x in xs[1..] { tab.finger_move(slider, x, 8.0) }
    if ending == :finger_up { tab.finger_up() } else { tab.cancel_touch() }
  }
}

fn expect_one_saved_step(tab: BrowserTab, drag: fn()) {
  before = readings(tab)
  drag()
  after = readings(tab)
  expect after != before
  other = open_tab("/")
  expect readings(other) == after
  other.close()
  tab.click("Undo")
  expect readings(tab) == before
}

test "however a drag ends, it's saved, and is one step to undo" {
  set_time_limit(120s)
  ending = each(Ending.mouse_up, :finger_up, :interrupted)
  tab = open_paused()
  for slider in ["Legs", "Right fore", "Stride", "Slots"] {
    expect_one_saved_step(tab, () => slide(tab, slider, [0.3, 0.6, 0.9], ending))
  }

  // This slider replaces the whole gait, even if it comes back to where it was.
  tab.type("Stride", "200")
  expect_one_saved_step(
    tab,
    () => slide(tab, "From a walk to a gallop", [0.99, 0.5, 0.999], ending),
  )
}

test "turning the herd moves no other control, and leaves the species' pictures alone" {
  set_time_limit(120s)
  tab = open_paused()
  tab.click("Add a follower")
  tab.click("Canter")
  pressed = css(".bench [aria-pressed=true]")
  (before, buttons) = (readings(tab), tab.texts(pressed))
  pictures = [".species", ".footfalls"].map(part => shapes_in(tab, part))
  tab.click("Faces left")
  expect readings(tab) == before
  expect tab.texts(pressed) == buttons.map(label => label.replace("Faces right", "Faces left"))
  expect [".species", ".footfalls"].map(part => shapes_in(tab, part)) == pictures
}

test "the herd can be turned by keyboard, and by a finger on a phone" {
  set_time_limit(120s)
  tab = open_paused()
  tab.resize(360, 640)
  tab.focus("Stride")
  tab.press("tab")
  tab.press("enter")
  expect tab.is_focused("Faces left") and is_pressed(tab, "Faces left")
  expect not tab.overflows_horizontally(css("html"))
  tab.tap("Faces right")
  expect is_pressed(tab, "Faces right")
  tab.click("Undo")
  expect is_pressed(tab, "Faces left")
}

test "the page fits a phone, a tablet and a laptop" {
  set_time_limit(120s)
  tab = open_paused()
  if each(false, true) { tab.click("Add a follower") }
  for width in [360, 768, 1180] {
    tab.resize(width, 800)
    expect not tab.overflows_horizontally(css("html"))
    expect not tab.overflows_horizontally(css("[role=tablist]"))
  }
}

test "random use never breaks the page" {
  set_time_limit(120s)
  tab = open_paused()
  if each(false, true) { tab.click("Add a follower") }
  tab.set_frame_rate(4)
  tab.run_random_steps(40)
}

test "one Tab after See the sheets reaches Print, in sight, and the design is as it was" {
  set_time_limit(120s)
  (width, is_clicked) = (each(1280, 390), each(false, true))
  tab = open_paused()
  tab.resize(width, 800)
  before = readings(tab)
  if is_clicked { tab.click("See the sheets") } else { tab.press_in("See the sheets", "enter") }
  tab.press("tab")
  expect tab.is_focused("Print 5 sheets")
  button = tab.bounding_box("Print 5 sheets")
  expect 0.0 <= button.y and button.y + button.height <= 800.0
  expect readings(tab) == before and tab.is_disabled("Undo") and tab.address() == "/"
}
