test "an outline is rounded, turned over for SVG, and always drawn the same way round" {
  triangle: Outline = [Point(0.0, 2.0), Point(4.0, 2.0), Point(0.0, 6.0)]
  expect path_of([triangle]) == "M0.0 -4.0Q0.0 -2.0 2.0 -2.0Q4.0 -2.0 2.0 -4.0Q0.0 -6.0 0.0 -4.0Z"
  expect path_of([triangle.reversed()]) == path_of([triangle])
}

test "a curve keeps its length however it bends" (turn: i16) {
  line = curve(Point {}, 30.0, share => F64(turn) * share)
  for i in 1..line.size { expect (line[i] - line[i - 1]).length().is_near(5.0, 1e-9) }
}
