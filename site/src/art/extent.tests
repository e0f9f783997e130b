import ../spacing { flattened }
import ../tracing { shapes_of }
import ./outline { path_of }

test "the boxes of a figure cover each curve that's drawn" (first: (i8, i8), rest: [(i8, i8)]) {
  outline = ([first] + rest).map(((x, y)) => Point(F64(x), F64(y)))
  boxes = boxes_of([[Layer(:coat, [outline])]])
  for point in flattened(shapes_of(path_of([outline]), "scale(1 -1)")[0]).points {
    expect boxes.any(
      box => box.left - 1e-9 <= point.x <= box.right + 1e-9 and point.y <= box.top + 1e-9
    )
  }
}

test "a figure's height is that of the curves that are drawn" (first: (i8, i8), rest: [(i8, i8)]) {
  outline = ([first] + rest).map(((x, y)) => Point(F64(x), F64(y)))
  traced = flattened(shapes_of(path_of([outline]), "")[0]).height()

  // Between two of its six samples, a curve bulges by no more than this at each end.
  expect traced - 1e-9 <= height_of([Layer(:coat, [outline])]) <= traced + 2.0 * 255.0 / 144.0
}

test "a figure that's in the air is no taller for it" {
  diamond = [Point(0.0, 10.0), Point(4.0, 14.0), Point(0.0, 18.0), Point(-4.0, 14.0)]
  expect height_of([Layer(:coat, [diamond])]) == 6.0
}
