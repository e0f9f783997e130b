// Measures the bare paper between traced outlines, along their curves.
import ./rules/point { Point }
import ./tracing { Shape, joined }

// An outline is traced as its start, and then the steering point and the end of each curve.
pub fn flattened(outline: Shape) -> Shape {
  var points = List<Point>()
  for i in 1..outline.points.size by 2 {
    (start, corner, end) = (outline.points[i - 1], outline.points[i], outline.points[i + 1])
    for step in 0..6 {
      share = F64(step) / 6.0
      points.push(start.toward(corner, share).toward(corner.toward(end, share), share))
    }
  }

  Shape { points }
}

fn sides(polygon: Shape) -> List<(Point, Point)> {
  count = polygon.points.size
  List.filled_by(count, i => (polygon.points[i], polygon.points[(i + 1) % count]))
}

// This is 0 if a corner is inside the polygon, where a ray from it crosses an odd number of sides.
fn distance_to(polygon: Shape, corners: [Point]) -> F64 {
  edges = sides(polygon)
  var least = 1e9
  for point in corners {
    var is_inside = false
    for (a, b) in edges {
      (side, offset) = (b - a, point - a)
      share = (side.x * offset.x + side.y * offset.y) / max(side.square(), 1e-12)
      least = min(least, (offset - side * share.clamp(0.0, 1.0)).square())
      if (a.y > point.y) != (b.y > point.y) and offset.x < side.x * offset.y / side.y {
        is_inside = not is_inside
      }
    }

    if is_inside { return 0.0 }
  }

  least.sqrt()
}

// Those of the outlines whose boxes come within a millimeter of the others' box.
fn close_to(others: [Shape], outlines: [Shape]) -> List<Shape> {
  all = joined(others)
  (left, right, top, bottom) = (all.left(), all.right(), all.top(), all.bottom())
  outlines.filter(
    outline => outline.bottom() > top - 1.0
      and outline.top() < bottom + 1.0
      and outline.right() > left - 1.0
      and outline.left() < right + 1.0
  )
}

// How many millimeters lie between two sets of filled outlines, up to one.
pub fn gap_between(these: [Shape], those: [Shape]) -> F64 {
  var gap = 1.0
  for this in close_to(those, these) {
    for that in close_to([this], those) {
      (a, b) = (flattened(this), flattened(that))
      gap = min(gap, min(distance_to(a, b.points), distance_to(b, a.points)))
    }
  }

  gap
}

// A square with its corners rounded away, which touches the middle of each of its sides.
fn blob(x: F64, radius: F64) -> Shape {
  ring = [(1, 0), (1, 1), (0, 1), (-1, 1), (-1, 0), (-1, -1), (0, -1), (1, -1), (1, 0)]
  Shape { points: ring.map(((across, down)) => Point(F64(across), F64(down)) * radius) }.moved(
    Point(x, 0.0)
  )
}

test "a gap is measured between the curves, and there's none if one is over the other" {
  expect gap_between([blob(0.0, 5.0)], [blob(20.0, 2.0), blob(7.3, 2.0)]).is_near(0.3, 1e-9)
  expect gap_between([blob(0.0, 5.0)], [blob(each(0.0, 6.0), 2.0)]) == 0.0
  expect gap_between([blob(0.0, 5.0)], [blob(20.0, 2.0)]) == 1.0
}
