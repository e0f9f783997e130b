import test_tabs { css }
import ../helpers { number, numbers, open_paused }

with test_tabs

test "the strip has each drawing once, evenly spaced, on pieces that add up to its length" {
  tab = open_paused()
  expect tab.texts(css(".shown .note"))
    == ["11 drawings for a 160 mm drum with 12 slots, spun counterclockwise."]
  expect tab.count(css(".printout-strip use")) == 11

  // A circle of 160 mm, less 1.5 mm of slack, makes 11 cells of 45.56 mm.
  for (piece, first, count) in [("a", 0, 3), ("b", 3, 4), ("c", 7, 4)] {
    expect number(tab, ".strip-{piece} > path:first-of-type", "d").is_near(45.56 * F64(count), 0.01)
    for place in 0..count {
      x = number(tab, ".strip-{piece} use[href='#drawing-{first + place}']", "x")
      expect x.is_near(22.78 + 45.56 * F64(place), 0.01)
    }
  }

  expect tab.texts(css(".shown .tab-words"))
    == ["A: glue behind B", "B: glue behind C", "C: glue behind A"]
}

test "a strip for a clockwise drum runs from right to left" {
  tab = open_paused()
  tab.click("Clockwise")
  tab.type("Slots", "8")
  expect tab.texts(css(".shown .numeral")).join(" ") == "9 8 7 6 5 4 3 2 1"
  expect tab.attribute(css(".strip-a use:first-of-type"), "href") == "#drawing-8"
}

test "on paper, each drawing fills most of its cell and stays inside it" {
  tab = open_paused()
  tab.click(each("Giraffe", "Bison"))
  piece = tab.bounding_box(css(".strip-a .sky"))
  cell = piece.width / 3.0
  for i, box in tab.bounding_boxes(css(".strip-a use")) {
    left = piece.x + F64(i) * cell
    expect left <= box.x and box.x + box.width <= left + cell
    expect piece.y <= box.y and box.y + box.height <= piece.y + piece.height
    expect box.width > 0.7 * cell and box.height > 0.7 * piece.height
  }
}

test "the ruler is as long as it says" {
  expect numbers(open_paused(), ".shown .ruler", "d")[3] == 50.0
}

test "a horse that pronks to the left on 16 slots has five drawings on each piece" {
  tab = open_paused()
  for button in ["Horse", "Pronk", "Faces left", "Clockwise"] { tab.click(button) }
  tab.type("Slots", "16")
  tab.type("Width", "120")
  expect tab.texts(css(".gait-summary, .count")) == [
    "A pronk, with all four feet in the air 72% of the time.",
    "15 drawings for 16 slots. With one fewer, the herd gains a place at each clockwise turn.",
  ]

  letters = ["a", "b", "c"]
  expect letters.map(piece => tab.texts(css(".strip-{piece} .numeral")).join(" "))
    == ["15 14 13 12 11", "10 9 8 7 6", "5 4 3 2 1"]
  expect letters.map(piece => tab.count(css(".wall-{piece} .hole"))) == [5, 5, 6]
}
