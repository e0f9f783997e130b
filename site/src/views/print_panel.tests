import test_tabs { BoundingBox, BrowserTab, css }
import ../helpers { open_paused, open_with_calf }
import ../tracing { Shape, joined, of_class, shapes_in }

with test_tabs

const pixels_per_mm = 96.0 / 25.4

test "a printout has only the sheets, at their true size, even from a phone" {
  set_time_limit(120s)
  count = each(5, 6)
  tab = if count == 5 { open_paused() } else { open_with_calf() }
  expect tab.is_visible("Print {count} sheets")
  tab.resize(each(390, 1280), 800)
  tab.set_printing(true)
  expect not tab.is_visible("Play")
    and not tab.is_visible(css("h1"))
    and not tab.is_visible(css("h2"))
  boxes = tab.bounding_boxes(css(".paper"))
  expect boxes.size == count

  // Any space around the sheets would spill onto another page.
  expect tab.bounding_box(css("html")).height.is_near(F64(count) * 186.0 * pixels_per_mm, 1.0)
  for box in boxes {
    expect box.width.is_near(255.0 * pixels_per_mm, 0.1)
      and box.height.is_near(186.0 * pixels_per_mm, 0.1)
  }
}

test "the follower's sheet goes when it does, and the leader's chart is shown in its place" {
  tab = open_with_calf()
  tab.click("Follower's footprints")
  tab.click("Remove the follower")
  expect tab.count(css("[role=tab]")) == 5 and tab.is_visible("Print 5 sheets")
  expect tab.texts(css("[role=tab][aria-selected=true]")) == ["Footprints"]
  expect tab.count(css(".printout-footprints.shown")) == 1
}

test "a follower changes nothing on the drum's sheets, or in the order of the drawings" {
  set_time_limit(120s)
  tab = open_paused()
  tab.click("Clockwise")
  parts = ["wall", "more_wall", "base"].map(sheet => ".printout-{sheet} .paper")
  (traced, numerals) = (parts.map(part => shapes_in(tab, part)), tab.texts(css(".numeral")))
  tab.click("Add a follower")
  tab.click("Walk")
  expect parts.map(part => shapes_in(tab, part)) == traced
  expect tab.texts(css(".numeral")) == numerals and numerals.size == 13
}

test "turning the herd changes nothing on the sheets for the wall and the base" {
  set_time_limit(120s)
  (travel, spin) = (each("Stays put", "Advances"), each("Counterclockwise", "Clockwise"))
  tab = open_paused()
  tab.click(travel)
  tab.click(spin)
  before = drum_sheets(tab)
  tab.click("Faces left")
  expect drum_sheets(tab) == before
  expect before[2].any(shape => shape.text == "Spin {spin.lower_ascii()}")
}

// Each is shown in turn, so that its words are traced too.
fn drum_sheets(tab: BrowserTab) -> List<List<Shape>> {
  ["Wall", "More wall", "Base"].map(label => {
    tab.click(label)
    shapes_in(tab, ".shown .paper")
  })
}

// Whether a shape, which is in millimeters from the corner of `frame`, has a box's four edges.
fn is_traced_by(shape: Shape, box: BoundingBox, frame: BoundingBox, tolerance: F64) -> Bool {
  (left, top) = (box.x - frame.x, box.y - frame.y)
  edges = [
    (left, shape.left()),
    (top, shape.top()),
    (left + box.width, shape.right()),
    (top + box.height, shape.bottom()),
  ]
  edges.all(((pixels, mm)) => (pixels / pixels_per_mm).is_near(mm, tolerance))
}

// The tests that trace the sheets don't read the style sheets, which could move or hide a part.
test "the browser prints each part where a tracing of its sheet has it" {
  set_time_limit(120s)
  (sheet, class) = each(("strip", "earth"), ("wall", "hole"), ("base", "base"))
  tab = open_paused()
  tab.set_printing(true)
  paper = tab.bounding_box(css(".printout-{sheet} .paper"))
  traced = of_class(shapes_in(tab, ".printout-{sheet} .paper"), class)
  boxes = tab.bounding_boxes(css(".printout-{sheet} .{class}"))
  expect boxes.size == traced.size
  for i, box in boxes { expect is_traced_by(traced[i], box, paper, 0.11) }
}

test "the browser prints each drawing where a tracing has it" {
  set_time_limit(120s)
  tab = open_paused()
  tab.click(each("Faces right", "Faces left"))
  tab.set_printing(true)
  piece = tab.bounding_box(css(".strip-a .sky"))
  for i, box in tab.bounding_boxes(css(".strip-a use")) {
    // A curve falls a little short of the points that steer it.
    expect is_traced_by(
      joined(shapes_in(tab, ".strip-a use:nth-of-type({i + 1})")),
      box,
      piece,
      0.3,
    )
  }
}
