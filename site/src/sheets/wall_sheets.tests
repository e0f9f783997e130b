import test_tabs { css, role }
import ../helpers { number, numbers, open_paused }

with test_tabs

test "once the wall's pieces are joined, its slots are evenly spaced all the way round" {
  (slots, diameter, around) = each((8, 175, 549.78), (13, 160, 502.65), (16, 120, 376.99))
  tab = open_paused()
  tab.type("Slots", "{slots}")
  tab.type("Width", "{diameter}")

  var middles = List<F64>(), joined = 0.0
  for piece in [".wall-a", ".wall-b", ".wall-c"] {
    for i in 0..tab.count(css("{piece} .hole")) {
      middles.push(joined + number(tab, "{piece} .hole:nth-of-type({i + 2})", "x") + 1.5)
    }

    joined += number(tab, "{piece} .wall", "width")
  }

  expect middles.size == slots and joined.is_near(around, 0.02)
  for i, middle in middles {
    expect middle.is_near((F64(i) + 0.5) * around / F64(slots), 0.02)
  }
}

test "the slots end where the top of the strip will be" {
  tab = open_paused()
  slot = ".wall-a .hole:last-of-type"
  below =
    number(tab, ".wall-a .wall", "height") - number(tab, slot, "y") - number(tab, slot, "height")
  expect below.is_near(44.8, 1e-6) and number(tab, ".strip-a .sky", "height") == 44.8
}

test "the wall can be printed as an outline, to save ink" {
  tab = open_paused()
  tab.click(role(:tab, "Wall"))
  expect tab.count(css(".shown .wall")) == 2
  tab.click(role(:checkbox))
  expect tab.count(css(".paper .wall")) == 0 and tab.count(css(".paper .hole")) == 12
}

test "the base fits inside the wall, and it and the instructions give the spin" {
  tab = open_paused()
  tab.click(role(:tab, "Base"))
  expect number(tab, ".base", "r") == 79.75
  expect tab.is_visible("Spin counterclockwise")
    and numbers(tab, ".shown .trim", "transform") == [-1.0, 1.0]
  tab.click("Clockwise")
  expect tab.is_visible("Spin clockwise")
    and numbers(tab, ".shown .trim", "transform") == [1.0, 1.0]
  expect tab.has_text(css("ol"), "spin it clockwise")
}

test "the seventh step says how to look, on screen and whole on the widest drum's sheet" {
  step = "Keep your eye about 5 cm from the slots. From further off, the animals look narrower."
  tab = open_paused()
  tab.type("Width", "175")
  expect tab.texts(css("ol li"))[6..] == [step]

  tab.set_printing(true)
  expect tab.texts(css(".step"))[6..] == ["7. {step}"]
  sheet = tab.bounding_box(css(".printout-more_wall .paper"))
  var above = tab.bounding_box(css(".wall-c"))
  for line in tab.bounding_boxes(css(".step")) {
    expect sheet.x <= line.x and line.x + line.width <= sheet.x + sheet.width
    expect above.y + above.height <= line.y and line.y + line.height <= sheet.y + sheet.height
    above = line
  }
}
