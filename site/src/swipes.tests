// A touch that may be a scroll changes nothing, on a phone.
import test_tabs { BrowserTab, css }
import ./helpers { open_phone, readings, scroll_to, sliders }
import ./rules/design { Design }
import ./tracing { shapes_in }

with test_tabs

fn page_top(tab: BrowserTab) -> F64 { tab.bounding_box(css("main")).y }

fn swipe_up(tab: BrowserTab, slider: Str) {
  scroll_to(tab, slider)
  top = page_top(tab)
  tab.finger_down(slider, 20.0, 8.0)
  tab.finger_move(slider, 20.0, -192.0)
  tab.finger_up()
  expect page_top(tab) < top - 100.0
}

test "a swipe up from Legs scrolls the page, and leaves Legs and Undo alone" {
  tab = open_phone()
  swipe_up(tab, "Legs")
  expect tab.value("Legs") == "120" and tab.is_disabled("Undo")
  tab.reload()
  expect tab.value("Legs") == "120" and tab.is_disabled("Undo")
}

test "a swipe leaves a gait of your own and Redo alone, and doesn't save a linked herd" {
  set_time_limit(120s)
  tab = open_phone()
  tab.type("Stride", "200")
  tab.type("Left fore", "10")
  tab.click("Ram")
  tab.click("Undo")
  swipe_up(tab, "From a walk to a gallop")
  expect readings(tab, part: ".gait-panel") == ["0%", "10%", "13%", "52%", "24%", "200 cm"]
  tab.click("Redo")
  expect tab.value("Legs") == "90"

  tab.visit("/?herd={Design {}.code()}")
  tab.click("Pause")
  swipe_up(tab, "Slots")
  tab.visit("/")
  expect tab.value("Legs") == "90" and tab.value("Slots") == "12"
}

// This has a follower's sliders, a gait of its own, and steps to undo and to redo.
fn open_busy_phone() -> BrowserTab {
  tab = open_phone()
  tab.click("Add a follower")
  tab.type("Left fore", "10")
  tab.click("Ram")
  tab.click("Undo")
  tab
}

fn saved_texts(tab: BrowserTab) -> List<Text?> {
  tab.stored_keys(:local).map(key => tab.stored(:local, key))
}

// Every control, the stage and all that's saved have to be as they were.
fn expect_no_change(tab: BrowserTab, touches: fn()) {
  (screen, stage, saved) = (tab.screen(), shapes_in(tab, ".stage .follower"), saved_texts(tab))
  touches()
  expect tab.screen() == screen and saved_texts(tab) == saved
  expect shapes_in(tab, ".stage .follower") == stage
}

// Puts a finger near a slider's left end, and moves it through some places, measured from there.
fn put_and_move(tab: BrowserTab, slider: Str, places: [(F64, F64)]) {
  scroll_to(tab, slider)
  start = tab.bounding_box(slider).y
  tab.finger_down(slider, 40.0, 8.0)
  for (x, y) in places {
    tab.finger_move(slider, 40.0 + x, 8.0 + y + start - tab.bounding_box(slider).y)
  }
}

test "a swipe changes nothing, whichever slider it starts on" {
  set_time_limit(120s)
  tab = open_busy_phone()
  expect_no_change(tab, () => {
    for slider in sliders(tab) { swipe_up(tab, slider) }
  })
}

const swipes: List<List<(F64, F64)>> = [
  [(0.0, 120.0)],
  [(60.0, -120.0)],

  // A finger may wobble before it sets off, or veer once the page is moving.
  [(14.0, 0.0), (14.0, -160.0)],
  [(0.0, -40.0), (160.0, -60.0)],

  // On an exact diagonal, Chromium both scrolls the page and goes on moving the slider.
  [(96.0, -96.0)],
]

test "a swipe changes nothing, whichever way it goes and however it ends" {
  set_time_limit(120s)
  (slider, is_interrupted) = each(("Neck", false), ("Right hind", true))
  tab = open_busy_phone()
  for places in swipes {
    scroll_to(tab, slider)
    top = page_top(tab)
    expect_no_change(tab, () => {
      put_and_move(tab, slider, places)
      if is_interrupted { tab.cancel_touch() } else { tab.finger_up() }
    })

    expect page_top(tab) != top
  }

  // The slider still works.
  tab.type(slider, "44")
  expect tab.value(slider) == "44" and tab.is_disabled("Redo")
}

test "a touch that's interrupted before it has dragged changes nothing" {
  set_time_limit(120s)
  tab = open_busy_phone()
  expect_no_change(tab, () => {
    put_and_move(tab, "Legs", [(each(0.0, 5.0), 0.0)])
    tab.cancel_touch()
  })
}

test "a swipe changes nothing if another finger has come and gone, or takes over" {
  set_time_limit(120s)
  tab = open_busy_phone()
  expect_no_change(tab, () => {
    put_and_move(tab, "Legs", [])
    tab.finger_down("Bulk", 200.0, 8.0, finger: 2)
    tab.finger_up(finger: 2)
    tab.finger_move("Legs", 40.0, -100.0)
    tab.finger_up()

    put_and_move(tab, "Legs", [(0.0, -60.0)])
    tab.finger_down("Bulk", 40.0, 8.0, finger: 2)
    tab.finger_up()
    tab.finger_move("Bulk", 200.0, -20.0, finger: 2)
    tab.finger_up(finger: 2)
  })
}

test "the keys still work if the end of a swipe is never heard" {
  tab = open_phone()
  put_and_move(tab, "Legs", [(0.0, -60.0)])
  tab.press_in("Legs", "left")
  expect tab.value("Legs") == "119"
}
