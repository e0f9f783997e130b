// What a finger does to the design, on a phone.
import test_tabs { BrowserTab, css, open_blank_tab }
import ./rules/design { Design }

with test_tabs

fn open_phone() -> BrowserTab {
  tab = open_blank_tab()
  tab.add_touch_screen()
  tab.resize(390, 800)
  tab.visit("/")
  tab.click("Pause")
  tab
}

fn page_top(tab: BrowserTab) -> F64 { tab.bounding_box(css("main")).y }

// Brings a slider to the middle of the lower half of the screen, clear of the stage.
fn show(tab: BrowserTab, slider: Str) {
  tab.scroll_by(css("html"), 0.0, tab.bounding_box(slider).y - 600.0)
}

fn swipe_up(tab: BrowserTab, slider: Str) {
  show(tab, slider)
  top = page_top(tab)
  tab.finger_down(slider, 20.0, 8.0)
  tab.finger_move(slider, 20.0, -192.0)
  tab.finger_up()
  expect page_top(tab) < top - 100.0
}

test "a swipe up from Legs scrolls the page, and leaves Legs and Undo alone" {
  tab = open_phone()
  swipe_up(tab, "Legs")
  expect tab.value("Legs") == "120" and tab.is_disabled("Undo")
  tab.reload()
  expect tab.value("Legs") == "120" and tab.is_disabled("Undo")
}

test "a swipe leaves a gait of your own and Redo alone, and doesn't save a linked herd" {
  set_time_limit(120s)
  tab = open_phone()
  tab.type("Stride", "200")
  tab.type("Left fore", "10")
  tab.click("Ram")
  tab.click("Undo")
  swipe_up(tab, "From a walk to a gallop")
  expect tab.texts(css(".gait-panel .reading")) == ["0%", "10%", "13%", "52%", "24%", "200 cm"]
  tab.click("Redo")
  expect tab.value("Legs") == "90"

  tab.visit("/?herd={Design {}.code()}")
  tab.click("Pause")
  swipe_up(tab, "Slots")
  tab.visit("/")
  expect tab.value("Legs") == "90" and tab.value("Slots") == "12"
}

test "a tap on a slider is one step, and so is a sideways drag that's interrupted" {
  set_time_limit(120s)
  tab = open_phone()
  show(tab, "Legs")
  tab.finger_down("Legs", 20.0, 8.0)
  tab.finger_up()
  expect (tab.value("Legs").to_int() else panic("Legs is a number")) < 90
  tab.click("Undo")
  expect tab.value("Legs") == "120" and tab.is_disabled("Undo")

  show(tab, "Legs")
  tab.finger_down("Legs", 140.0, 8.0)
  tab.finger_move("Legs", 300.0, 8.0)
  tab.cancel_touch()
  tab.reload()
  expect tab.value("Legs") == "160"
  tab.click("Undo")
  expect tab.value("Legs") == "120"
}
