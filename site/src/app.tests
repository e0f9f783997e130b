// The page as a whole.
import test_tabs { css }
import ./helpers { open_paused }

with test_tabs

test "README.md's example runs as it's shown" {
  tab = open_paused()
  tab.click("Horse")
  tab.click("Trot")
  expect tab.texts(css(".gait-summary"))
    == ["A trot, with all four feet in the air 16% of the time."]
  tab.click("Add a follower")
  expect tab.texts(css(".keeping-up"))
    == ["The follower takes two strides of 90 cm for each of the leader's."]
  tab.click("Clockwise")
  expect tab.texts(css(".count"))
    == ["13 drawings for 12 slots. With one more, the herd gains a place at each clockwise turn."]
  tab.click("See the sheets")
  expect tab.is_visible("Print 6 sheets") and tab.count(css(".paper")) == 6
}

test "the page fits a phone, a tablet and a laptop" {
  set_time_limit(120s)
  tab = open_paused()
  if each(false, true) { tab.click("Add a follower") }
  for width in [360, 768, 1180] {
    tab.resize(width, 800)
    expect not tab.overflows_horizontally(css("html"))
    expect not tab.overflows_horizontally(css("[role=tablist]"))
  }
}

test "random use never breaks the page" {
  set_time_limit(120s)
  tab = open_paused()
  if each(false, true) { tab.click("Add a follower") }
  tab.set_frame_rate(4)
  tab.run_random_steps(40)
}
