// A place or a step in the plane.
pub data Point { x: F64 = 0.0, y: F64 = 0.0 }
pub Point is vector

pub fn Point.new(x: F64, y: F64) -> Point { Point { x, y } }

pub fn Point.square(self) -> F64 { @x * @x + @y * @y }
pub fn Point.length(self) -> F64 { @square().sqrt() }

// A quarter turn, from the x axis toward the y axis.
pub fn Point.across(self) -> Point { Point(-@y, @x) }

// Whether two points are this far apart, allowing for rounding.
pub spec fn are_apart(a: Point, b: Point, length: F64) -> Bool {
  ((b - a).square() - length * length).abs() <= 1e-9
}

// The same for points that are in centimeters, whose errors have grown with them. Over 2 cm or
// more, this allows less than a micrometer.
pub spec fn are_cm_apart(a: Point, b: Point, length: F64) -> Bool {
  ((b - a).square() - length * length).abs() <= 1e-4
}

// Rounding errors only have a bound if the numbers do.
pub spec fn is_within(point: Point, limit: F64) -> Bool {
  point.x.abs() <= limit and point.y.abs() <= limit
}

pub proof fn scaling_keeps_lengths(a: Point, b: Point, length: F64, scale: F64) {
  require is_within(a, 4.0), is_within(b, 4.0), 0.0 <= length <= 3.0, 1.0 <= scale <= 160.0
  require are_apart(a, b, length)
  claim are_cm_apart(a * scale, b * scale, length * scale)
}

pub fn Point.unit(self) -> Point { self / @length() }
pub fn Point.degrees(self) -> F64 { @y.atan2(@x).to_degrees() }
pub fn Point.toward(self, other: Point, share: F64) -> Point { self + (other - self) * share }

pub proof fn divides_in_shares(a: Point, b: Point, length: F64, share: F64) {
  require is_within(a, 2000.0), is_within(b, 2000.0), 0.0 <= length <= 60.0, 0.1 <= share <= 0.9
  require are_cm_apart(a, b, length)
  claim are_cm_apart(a, a.toward(b, share), share * length)
  claim are_cm_apart(a.toward(b, share), b, (1.0 - share) * length)
  claim if is_within(a, 700.0) and is_within(b, 700.0) { is_within(a.toward(b, share), 2000.0) }

  rest = 1.0 - share
  prove ((b - a.toward(b, share)).square() - rest * rest * (b - a).square()).abs() <= 1e-6
}

pub fn heading(degrees: F64) -> Point {
  Point(degrees.to_radians().cos(), degrees.to_radians().sin())
}
