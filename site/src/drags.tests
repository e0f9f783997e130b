// A drag or a tap on a slider is one step to undo, however it ends.
import test_tabs { BrowserTab, open_tab }
import ./helpers { open_paused, open_phone, readings, scroll_to }

with test_tabs

test "a whole drag of a footfall is one step to undo" {
  tab = open_paused()
  tab.point_at("Left hind", 12.0, 12.0)
  tab.pointer_down()
  for x in [50.0, 100.0, 600.0] { tab.point_at("Left hind", x, 12.0) }
  tab.pointer_up()
  expect tab.value("Left hind") == "99"
  tab.click("Undo")
  expect tab.value("Left hind") == "0" and tab.is_disabled("Undo")
}

test "a drag that's cut short by a phone call is still saved" {
  tab = open_paused()
  tab.finger_down("Left hind", 12.0, 12.0)
  for x in [50.0, 100.0, 600.0] { tab.finger_move("Left hind", x, 12.0) }
  tab.cancel_touch()
  expect tab.value("Left hind") == "99"
  tab.reload()
  expect tab.value("Left hind") == "99"
}

test "a tap on a slider is one step, and so is a sideways drag that's interrupted" {
  set_time_limit(120s)
  tab = open_phone()
  scroll_to(tab, "Legs")
  tab.finger_down("Legs", 20.0, 8.0)
  tab.finger_up()
  expect (tab.value("Legs").to_int() else panic("Legs is a number")) < 90
  tab.click("Undo")
  expect tab.value("Legs") == "120" and tab.is_disabled("Undo")

  scroll_to(tab, "Legs")
  tab.finger_down("Legs", 140.0, 8.0)
  tab.finger_move("Legs", 300.0, 8.0)
  tab.cancel_touch()
  tab.reload()
  expect tab.value("Legs") == "160"
  tab.click("Undo")
  expect tab.value("Legs") == "120"
}

type Ending = mouse_up | finger_up | interrupted

// Drags a slider through some places, which are shares of its width.
fn slide(tab: BrowserTab, slider: Str, places: [F64], ending: Ending) {
  xs = places.map(share => share * tab.bounding_box(slider).width)
  if ending == :mouse_up {
    tab.point_at(slider, xs[0], 8.0)
    tab.pointer_down()
    for x in xs[1..] { tab.point_at(slider, x, 8.0) }
    tab.pointer_up()
  } else {
    tab.finger_down(slider, xs[0], 8.0)
    for x in xs[1..] { tab.finger_move(slider, x, 8.0) }
    if ending == :finger_up { tab.finger_up() } else { tab.cancel_touch() }
  }
}

fn expect_one_saved_step(tab: BrowserTab, drag: fn()) {
  before = readings(tab)
  drag()
  after = readings(tab)
  expect after != before
  other = open_tab("/")
  expect readings(other) == after
  other.close()
  tab.click("Undo")
  expect readings(tab) == before
}

test "however a drag ends, it's saved, and is one step to undo" {
  set_time_limit(120s)
  ending = each(Ending.mouse_up, :finger_up, :interrupted)
  tab = open_paused()
  for slider in ["Legs", "Right fore", "Stride", "Slots"] {
    expect_one_saved_step(tab, () => slide(tab, slider, [0.3, 0.6, 0.9], ending))
  }

  // This slider replaces the whole gait, even if it comes back to where it was.
  tab.type("Stride", "200")
  expect_one_saved_step(
    tab,
    () => slide(tab, "From a walk to a gallop", [0.99, 0.5, 0.999], ending),
  )
}
