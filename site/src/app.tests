// The page as a whole.
import test_tabs { css }
import ./helpers { open_paused }

with test_tabs

test "the page fits a phone, a tablet and a laptop" {
  set_time_limit(120s)
  tab = open_paused()
  if each(false, true) { tab.click("Add a follower") }
  for width in [360, 768, 1180] {
    tab.resize(width, 800)
    expect not tab.overflows_horizontally(css("html"))
    expect not tab.overflows_horizontally(css("[role=tablist]"))
  }
}

test "random use never breaks the page" {
  set_time_limit(120s)
  tab = open_paused()
  if each(false, true) { tab.click("Add a follower") }
  tab.set_frame_rate(4)
  tab.run_random_steps(40)
}
