// The rounded shapes that an animal is cut from. Lengths are in centimeters, and y points up.
import ../rules/point { Point, heading }

// The corners of a polygon, which are rounded off when it's drawn. A corner that's given twice
// stays sharp.
pub type Outline = List<Point>

// Axes of its own for a part of the body. `along` and `up` are the steps for one unit of each.
pub data Frame { origin: Point, along: Point, up: Point }

pub fn Frame.new(origin: Point, along: Point) -> Frame {
  Frame { origin, along, up: along.across() }
}

pub fn Frame.at(self, x: F64, y: F64) -> Point { @origin + @along * x + @up * y }
pub fn Frame.outline(self, corners: [(F64, F64)]) -> Outline { corners.map(((x, y)) => @at(x, y)) }

pub fn dot(center: Point, radius: F64) -> Outline {
  List.filled_by(6, i => center + heading(60.0 * F64(i)) * (radius * 1.15))
}

// A limb with round ends, which may differ in radius.
pub fn capsule(from: Point, from_radius: F64, to: Point, to_radius: F64) -> Outline {
  direction = (to - from).unit()
  cap = [(-0.4, -1.0), (0.4, -1.0), (1.0, -0.5), (1.0, 0.5), (0.4, 1.0), (-0.4, 1.0)]
  Frame(to, direction * to_radius).outline(cap) + Frame(from, direction * -from_radius).outline(cap)
}

// A line of a given length. `degrees_at` gives its heading at each share of the way along.
pub fn curve(start: Point, length: F64, degrees_at: fn(F64) -> F64, steps: Int = 6) -> List<Point> {
  var points: List<Point> = [start]
  for step in 0..steps {
    degrees = degrees_at((F64(step) + 0.5) / F64(steps))
    points.push(points[step] + heading(degrees) * (length / F64(steps)))
  }

  points
}

// Thickens a line. `radius_at` gives half its width at each share of the way along.
pub fn ribbon(line: [Point], radius_at: fn(F64) -> F64) -> Outline {
  last = line.size - 1
  var left = List<Point>(), right = List<Point>()
  for i, point in line {
    direction = (line[min(i + 1, last)] - line[max(i - 1, 0)]).unit()
    aside = direction.across() * radius_at(F64(i) / F64(last))
    left.push(point + aside)
    right.push(point - aside)
  }

  right + left.reversed()
}

// A point as SVG writes it, with y pointing down.
pub fn coordinates(point: Point) -> Text { "{point.x.to_fixed(1)} {(-point.y).to_fixed(1)}" }

fn is_clockwise(outline: [Point]) -> Bool {
  var area = 0.0
  for i, point in outline {
    next = outline[(i + 1) % outline.size]
    area += point.x * next.y - next.x * point.y
  }

  area < 0.0
}

// The curve goes through the middle of each side, so it never strays beyond the corners.
fn rounded(corners: [Point]) -> Text {
  var path = "M{coordinates(corners[corners.size - 1].toward(corners[0], 0.5))}"
  for i, corner in corners {
    next = corners[(i + 1) % corners.size]
    path.add("Q{coordinates(corner)} {coordinates(corner.toward(next, 0.5))}")
  }

  path + "Z"
}

// Cuts the rounded outline into arcs of a few cm, and gives a triangle that each stays inside.
pub fn triangles_round(corners: [Point]) -> List<(Point, Point, Point)> {
  var triangles = List<(Point, Point, Point)>()
  for i, corner in corners {
    start = corners[(i + corners.size - 1) % corners.size].toward(corner, 0.5)
    end = corner.toward(corners[(i + 1) % corners.size], 0.5)
    count = (((corner - start).length() + (end - corner).length()) / 6.0).to_int_clamped() + 1
    for arc in 0..count {
      (from, to) = (F64(arc) / F64(count), F64(arc + 1) / F64(count))

      // At each share of the way, the tangent joins the points at that share of the two sides.
      (a, b) = (start.toward(corner, from), corner.toward(end, from))
      (c, d) = (start.toward(corner, to), corner.toward(end, to))
      triangles.push((a.toward(b, from), a.toward(b, to), c.toward(d, to)))
    }
  }

  triangles
}

// The lowest and the highest that a rounded outline goes, which is short of its corners.
pub fn bottom_and_top(corners: [Point]) -> (F64, F64) {
  var bottom = F64.infinity(), top = -F64.infinity()
  for i, corner in corners {
    start = (corners[(i + corners.size - 1) % corners.size].y + corner.y) / 2.0
    end = (corner.y + corners[(i + 1) % corners.size].y) / 2.0

    // A curve only goes beyond its ends if both are on one side of its corner.
    (a, b) = (start - corner.y, end - corner.y)
    turn = if a * b > 0.0 { corner.y + a * b / (a + b) } else { end }
    (bottom, top) = (min(bottom, min(turn, end)), max(top, max(turn, end)))
  }

  (bottom, top)
}

// One SVG path that fills all the outlines. They're all drawn the same way round, or else they'd
// leave holes where they overlap.
pub fn path_of(outlines: [Outline]) -> Text {
  outlines
    .map(outline => if is_clockwise(outline) {
      rounded(outline.reversed())
    } else {
      rounded(outline)
    })
    .join("")
}
