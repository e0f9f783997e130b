// Traces an SVG as a printer would, following each `use` and `transform`, so that a test can
// measure what ends up on the paper. It knows nothing about herds or drums.
import test_tabs { BrowserTab, css }
import ./rules/point { Point }

// One outline or one label, with y pointing down. A curve's points include those that steer it.
// `classes` has those of the groups around it too, and `origin` and `scale` are its own axes'.
// The scale is negative if it's mirrored.
pub data Shape {
  points: List<Point>,
  text: Text = "",
  classes: List<Text> = [],
  origin: Point = Point {},
  scale: F64 = 1.0,
}

pub fn Shape.left(self) -> F64 { @points.map(point => point.x).min() else panic("it's empty") }
pub fn Shape.right(self) -> F64 { @points.map(point => point.x).max() else panic("it's empty") }
pub fn Shape.top(self) -> F64 { @points.map(point => point.y).min() else panic("it's empty") }
pub fn Shape.bottom(self) -> F64 { @points.map(point => point.y).max() else panic("it's empty") }
pub fn Shape.width(self) -> F64 { @right() - @left() }
pub fn Shape.height(self) -> F64 { @bottom() - @top() }

pub fn Shape.middle(self) -> Point { Point(@left() + @right(), @top() + @bottom()) / 2.0 }

pub fn Shape.moved(self, step: Point) -> Shape {
  Shape { ..self, points: @points.map(point => point + step), origin: @origin + step }
}

// As it looks in a mirror that stands at x = 0.
pub fn Shape.mirrored(self) -> Shape {
  points = @points.map(point => Point(-point.x, point.y))
  Shape { ..self, points, origin: Point(-@origin.x, @origin.y), scale: -@scale }
}

pub fn of_class(shapes: [Shape], class: Str) -> List<Shape> {
  shapes.filter(shape => shape.classes.has(class))
}

pub fn joined(shapes: [Shape]) -> Shape { Shape { points: shapes.flat_map(shape => shape.points) } }

fn numbers_in(text: Str) -> List<F64> {
  spaced = text.replace("-", " -").replace("e -", "e-").replace("-.", "-0.").replace(" .", " 0.")
  spaced.words().list().map(word => word.to_float() else panic("{word} isn't a number"))
}

// The points that one of a path's commands adds, when the pen is at `pen`.
fn points_of(command: Char, numbers: [F64], pen: Point) -> List<Point> {
  match (command, numbers) {
    ('M' | 'L' | 'Q' | 'C' | 'T', _) =>
      List.filled_by(numbers.size / 2, i => Point(numbers[2 * i], numbers[2 * i + 1]))
    ('H', [x]) => [Point(x, pen.y)]
    ('V', [y]) => [Point(pen.x, y)]
    ('A', [_, _, _, _, _, x, y]) => [Point(x, y)]
    ('h', [x]) => [pen + Point(x, 0.0)]
    ('v', [y]) => [pen + Point(0.0, y)]
    ('m' | 'l', [x, y]) | ('a', [_, _, _, _, _, x, y]) => [pen + Point(x, y)]
    ('Z', []) => []
    else => panic("can't trace the command {command}")
  }
}

fn outlines_in(path: Str) -> List<Shape> {
  var marked = ""
  for letter in path.chars {
    if letter is 'A'..='Z' | 'a'..='z' { marked.push('|') }
    marked.push_char(letter)
  }

  var shapes = List<Shape>(), pen = Point {}
  for step in marked.split('|').list()[1..] {
    if step[0] is 'M' | 'm' { shapes.push(Shape { points: [] }) }
    points = points_of(Char(step[0]), numbers_in(step[1..]), pen)
    pen = points.last() else pen
    shapes[shapes.size - 1].points.append(points)
  }

  shapes
}

fn transformed(point: Point, name: Str, numbers: [F64]) -> Point {
  match (name, numbers) {
    ("translate", [x, y]) => point + Point(x, y)
    ("scale", [factor]) => point * factor
    ("scale", [x, y]) => Point(point.x * x, point.y * y)
    ("matrix", [a, b, c, d, x, y]) => Point(a, b) * point.x + Point(c, d) * point.y + Point(x, y)
    ("rotate", [degrees]) =>
      point * degrees.to_radians().cos() + point.across() * degrees.to_radians().sin()
    else => panic("can't trace the transform {name}")
  }
}

// SVG applies the last transform of a list first.
fn transform(edit shapes: List<Shape>, transforms: Str) {
  for step in transforms.split(')').list().reversed() {
    (name, some(rest)) = step.trim().cut('(') else continue
    numbers = numbers_in(rest)
    for edit shape in shapes {
      shape.points = shape.points.map(point => transformed(point, name, numbers))
      shape.origin = transformed(shape.origin, name, numbers)
      if name == "scale" { shape.scale *= numbers[0] }
    }
  }
}

// What a path would draw, without a page to put it on.
pub fn shapes_of(path: Str, transforms: Str) -> List<Shape> {
  var shapes = outlines_in(path)
  transform(edit shapes, transforms)
  shapes
}

// It keeps each definition that it has traced, since every question to a tab takes a while.
type Tracer { tab: BrowserTab, definitions: Map<Text, List<Shape>> = Map() }

fn Tracer.text(self, element: Str, name: Str) -> Text { @tab.attribute(css(element), name) else "" }

fn Tracer.point(self, element: Str, x: Str, y: Str) -> Point {
  Point(
    numbers_in(@text(element, x)).first() else 0.0,
    numbers_in(@text(element, y)).first() else 0.0,
  )
}

fn Tracer.contents(edit self, element: Str) -> List<Shape> {
  if @tab.attribute(css(element), "d") is some(path) { return outlines_in(path) }

  corner = @point(element, "x", "y")
  if @tab.attribute(css(element), "href") is some(id) {
    used = @definitions.get(id) else @shapes(id)
    @definitions[id] = used
    return used.map(shape => shape.moved(corner))
  }

  if @tab.count(css("{element}:is(text)")) > 0 {
    return [Shape { points: [corner], text: @tab.texts(css(element)).join("") }]
  }

  if @tab.count(css("{element}:is(rect)")) > 0 {
    return [Shape { points: [corner, corner + @point(element, "width", "height")] }]
  }

  if @tab.count(css("{element}:is(circle)")) > 0 {
    (center, radius) = (@point(element, "cx", "cy"), @point(element, "r", "r"))
    return [Shape { points: [center - radius, center + radius] }]
  }

  if @tab.count(css("{element}:is(ellipse)")) > 0 {
    (center, radii) = (@point(element, "cx", "cy"), @point(element, "rx", "ry"))
    return [Shape { points: [center - radii, center + radii] }]
  }

  var shapes = List<Shape>()
  for child in 1..=@tab.count(css("{element} > *")) {
    shapes.append(@shapes("{element} > :nth-child({child})"))
  }

  shapes
}

fn Tracer.shapes(edit self, element: Str) -> List<Shape> {
  var shapes = @contents(element)
  transform(edit shapes, @text(element, "transform"))
  classes = @text(element, "class")
  for edit shape in shapes {
    for class in classes.words() { shape.classes.push(class) }
  }

  shapes
}

// All that an element draws, from the back to the front, in its parent's units. A label has no text
// while it's hidden.
pub fn shapes_in(tab: BrowserTab, element: Str) -> List<Shape> {
  var tracer = Tracer { tab }
  tracer.shapes(element)
}

test "a path is traced through its commands, and then through its transforms" {
  shapes = shapes_of("M-1-.5H3v2ZM 0 0 l 1 1", "translate(10 20) scale(2)")
  expect shapes.size == 2
  expect shapes[0].points == [Point(8.0, 19.0), Point(16.0, 19.0), Point(16.0, 23.0)]
  expect shapes[1] == Shape {
    points: [Point(10.0, 20.0), Point(12.0, 22.0)],
    origin: Point(10.0, 20.0),
    scale: 2.0,
  }
}
