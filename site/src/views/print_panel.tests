import test_tabs { css }
import ../helpers { open_paused }

with test_tabs

const pixels_per_mm = 96.0 / 25.4

test "a printout has only the sheets, at their true size, even from a phone" {
  tab = open_paused()
  tab.resize(each(390, 1280), 800)
  tab.set_printing(true)
  expect not tab.is_visible("Play")
    and not tab.is_visible(css("h1"))
    and not tab.is_visible(css("h2"))
  boxes = tab.bounding_boxes(css(".paper"))
  expect boxes.size == 5

  // Any space around the sheets would spill onto a sixth page.
  expect tab.bounding_box(css("html")).height.is_near(5.0 * 186.0 * pixels_per_mm, 1.0)
  for box in boxes {
    expect box.width.is_near(255.0 * pixels_per_mm, 0.1)
      and box.height.is_near(186.0 * pixels_per_mm, 0.1)
  }
}
