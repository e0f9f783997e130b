const gait = Gait {
  left_hind: 0,
  left_fore: 10,
  right_hind: 70,
  right_fore: 90,
  stance: 30,
  wanted_stride: 200,
}

test "a stance that runs past the end of the stride goes on at its start" {
  expect gait.stance_spans(:left_fore) == [(10, 40)]
  expect gait.stance_spans(:right_hind) == [(70, 100)]
  expect gait.stance_spans(:right_fore) == [(0, 20), (90, 100)]
}

test "the flight is the time between the last lift and the next landing" {
  expect gait.flight() == 30
  expect Gait { ..gait, stance: 60 }.flight() == 0
}
