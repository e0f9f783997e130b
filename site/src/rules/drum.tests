test "a herd that stays put has a drawing for each slot, whichever way it's spun" (
  spin: Spin,
  facing: Facing,
) {
  expect Drum { slots: 12, travel: :stays_put, spin, facing }.drawings() == 12
}

// Figures drift with the far wall when they outnumber the slots, and against it when they don't.
test "a herd that advances has one more drawing clockwise, and one fewer the other way" {
  expect Drum { slots: 12, travel: :advances, spin: :clockwise }.drawings() == 13
  expect Drum { slots: 12, travel: :advances, spin: :counterclockwise }.drawings() == 11
}

test "a herd that advances to the left has one fewer clockwise, and one more the other way" {
  expect Drum { slots: 12, travel: :advances, spin: :clockwise, facing: :left }.drawings() == 11
  drum = Drum { slots: 12, travel: :advances, spin: :counterclockwise, facing: :left }
  expect drum.drawings() == 13

  // The next drawing still comes in from the right, and stops a notch to the left of the last.
  expect drum.drawing_in(2) == 2
  expect drum.notch_of(1, 0) == 12 and drum.notch_of(2, 1) == 11
}

test "spun counterclockwise, the next drawing comes in from the right" {
  drum = Drum { slots: 10, travel: :stays_put, spin: :counterclockwise }
  expect drum.drawing_in(1) == 1
  expect drum.notch_of(1, 0) == 10 and drum.notch_of(1, 1) == 0
}

test "spun clockwise, the next drawing comes in from the left" {
  drum = Drum { slots: 10, travel: :stays_put, spin: :clockwise }
  expect drum.drawing_in(0) == 9 and drum.drawing_in(9) == 0
  expect drum.notch_of(9, 0) == 90 and drum.notch_of(9, 1) == 0
}
