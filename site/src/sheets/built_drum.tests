// Measures the parts along the lines that are printed to cut them out, and fits them together.
import math { pi }
import test_tabs
import ../helpers { open_design }
import ../rules/design { Design }
import ../rules/drum { Drum, Spin }
import ../tracing { Shape, joined, of_class, shapes_in }

with test_tabs

// The widest and the narrowest drums, with the fewest and the most slots, and some between.
fn each_drum() -> Drum {
  each(
    Drum { slots: 9, diameter: 175, spin: :clockwise },
    Drum { slots: 8, diameter: 175 },
    Drum { slots: 16, diameter: 120, spin: :clockwise },
    Drum { slots: 10, diameter: 143, travel: :stays_put },
  )
}

fn printed(drum: Drum, sheets: [Str]) -> List<List<Shape>> {
  tab = open_design(Design { drum })
  sheets.map(sheet => shapes_in(tab, ".printout-{sheet} .paper"))
}

fn pieces(shapes: [Shape], part: Str) -> List<List<Shape>> {
  ["a", "b", "c"].map(letter => of_class(shapes, "{part}-{letter}")).filter(piece => piece.size > 0)
}

// A piece goes from its left edge to the seam where its tab begins.
fn glued_length(piece: [Shape]) -> F64 {
  (edge, seam) = (of_class(piece, "cut")[0], of_class(piece, "seam")[0])
  tab = of_class(piece, "cut").last() else panic("it has no tab")

  // The line round the piece ends where the one round its tab does, so it can be cut out whole.
  for line in [edge, tab] {
    expect (line.points[0] - seam.points[0]).length() < 1e-6
    expect (line.points[line.points.size - 1] - seam.points[1]).length() < 1e-6
  }

  expect (tab.right() - seam.left()).is_near(8.0, 1e-6)
  seam.left() - edge.left()
}

test "the wall closes round the base and the strip, with its slots evenly spaced above the strip" {
  set_time_limit(120s)
  drum = each_drum()
  shapes = printed(drum, ["strip", "wall", "more_wall", "base"]).flat_map(sheet => sheet)
  strip_height = of_class(of_class(shapes, "strip-a"), "cut")[0].height()
  around = pi * F64(drum.diameter)

  var wall = 0.0, slots = 0
  for piece in pieces(shapes, "wall") {
    fold = of_class(piece, "fold")[0]
    for hole in of_class(piece, "hole") {
      along = wall + hole.middle().x - fold.left()
      expect along.is_near((F64(slots) + 0.5) * around / F64(drum.slots), 0.05)
      expect (fold.top() - hole.bottom()).is_near(strip_height, 1e-6)
      expect (hole.top() - joined(piece).top()).is_near(6.0, 1e-6)
      expect hole.width().is_near(3.0, 1e-6)
      slots += 1
    }

    wall += glued_length(piece)
  }

  var strip = 0.0
  for piece in pieces(shapes, "strip") { strip += glued_length(piece) }

  expect slots == drum.slots and wall.is_near(around, 0.05)
  expect 1.0 <= wall - strip <= 2.0
  expect 1.0 <= wall - pi * of_class(shapes, "base")[0].width() <= 2.0
}

test "each part is on its sheet, clear of the heading and of the part above" {
  set_time_limit(120s)
  for sheet in printed(each_drum(), ["strip", "wall", "more_wall", "base"]) {
    parts = (pieces(sheet, "strip") + pieces(sheet, "wall")).map(piece => joined(piece))
      + of_class(sheet, "base")
    expect parts.size > 0

    var above = 10.0
    for part in parts {
      expect 0.0 < part.left() and part.right() < 255.0
      expect above < part.top() and part.bottom() < 186.0
      above = part.bottom()
    }
  }
}

test "the base's pin is at its middle, and its arrow goes the way that the drum is to spin" {
  spin = each(Spin.clockwise, :counterclockwise)
  sheet = printed(Drum { spin }, ["base"])[0]
  middle = of_class(sheet, "base")[0].middle()
  [_, _, across, down] = of_class(sheet, "cut") else panic("expected a ruler, a circle and a cross")
  expect (across.middle() - middle).length() < 1e-6 and (down.middle() - middle).length() < 1e-6

  // The arrow goes over the top, so a clockwise one has its head on the right.
  [_, head] = of_class(sheet, "trim") else panic("expected an arrow's shaft and head")
  expect (head.left() > middle.x) == (spin == :clockwise)
}
