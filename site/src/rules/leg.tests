const root = Point(0.0, 0.8)
const foot = Point(0.0, 0.0)

test "a knee bends forward, and a hock bends back" {
  expect bend(root, foot, 0.288, true).lower.x.is_near(0.192, 1e-9)
  expect bend(root, foot, 0.288, false).lower.x.is_near(-0.192, 1e-9)
}

test "the short pair opens when the long pair can't reach by itself" {
  expect bend(root, foot, 0.2, true).middle.y.is_near(0.6, 1e-9)
  expect bend(Point(0.0, 0.99), foot, 0.2, true).middle.y.is_near(0.638, 1e-9)
}
