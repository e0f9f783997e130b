import test_tabs { BrowserTab, css, open_tab }
import ../helpers { features_of_each, numbers, open_paused, place_in_herd }
import ../tracing { joined, of_class, shapes_in }

with test_tabs

test "at each step, the next drawing comes a little ahead of where the last one was" {
  tab = open_tab("/")
  expect tab.count(css(".herd use")) == 11
  for step in 1..=12 {
    tab.click("Step")

    // The strip is 501.15 mm round, and 1/11 - 1/12 of that is 3.797 mm.
    expect place_in_herd(tab, step % 11).is_near(3.797 * F64(step), 0.01)
  }

  expect tab.is_visible("Play")
}

// How far ahead of the middle of the back the left hind hoof is, in a drawing.
fn hoof(tab: BrowserTab, drawing: Int) -> F64 {
  figure = tab.attribute(css("#drawing-{drawing} .near use"), "href") else panic("no figure")
  path = tab.attribute(css("{figure} > :nth-child(2)"), "d") else panic("no hoof")
  path[1..].cut(' ').0.to_float() else panic("the path has another form")
}

test "from one drawing to the next, a planted hoof moves back just as the grass does" {
  tab = open_paused()
  for drawing in 1..=2 {
    // Each of the 11 drawings covers 30 cm of a stride of 330.
    moved = -30.0 * F64(drawing)
    expect numbers(tab, "#drawing-{drawing} .landmark-tuft", "transform")[0].is_near(moved, 0.02)
    expect (hoof(tab, drawing) - hoof(tab, 0)).is_near(moved, 0.11)
  }
}

test "the near animals stand on the ground's line, and the distant ones on the horizon" {
  set_time_limit(120s)
  shapes = shapes_in(open_paused(), ".herd svg")
  for (animals, line) in [("near", "earth"), ("distant", "hills")] {
    lowest_hoof = joined(of_class(of_class(shapes, animals), "ink-black")).bottom()
    expect lowest_hoof.is_near(of_class(shapes, line)[0].top(), 1e-9)
  }
}

test "every animal faces the way that was chosen, on the stage, in both previews and on paper" {
  set_time_limit(120s)
  tab = open_paused()
  tab.click("Add a follower")
  tab.type("Slots", "8")
  for (choice, ahead) in [("Faces left", -1.0), ("Faces right", 1.0)] {
    tab.click(choice)
    for picture in [".stage > svg", ".herd svg", ".drum use:first-of-type", ".sheets"] {
      // An animal's eye is ahead of the middle of its back.
      eyes = features_of_each(shapes_in(tab, picture)).map(animal => animal.eye)
      expect eyes.size >= 2
      for eye in eyes { expect (eye.middle().x - eye.origin.x) * ahead > 0.0 }
    }
  }
}
