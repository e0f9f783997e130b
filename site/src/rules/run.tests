import ./named_gaits { NamedGait }

fn walk(legs: Length, wanted_stride: Stride) -> Run {
  Run(
    Animal { ..Animal(:horse), legs, back: 100 },
    Gait { ..NamedGait.walk.gait(), stance: 60, wanted_stride },
  )
}

test "a stride is kept up to the legs' reach, and shortened beyond it" {
  // Legs of 100 cm sweep 75 cm, which is 60% of 125 cm.
  expect walk(100, 125).stride == 125 and walk(100, 126).stride == 125
  expect walk(160, 450).stride == 200
}

test "a foot lands where its hip or shoulder will be halfway through its stance" {
  run = walk(100, 100)
  expect centimeters(run.footprint(:left_hind, 0)) == -50.0 + 30.0
  expect centimeters(run.footprint(:right_fore, 0)) == 50.0 + 75.0 + 30.0
  expect centimeters(run.footprint(:right_fore, 2)) == 355.0
}

test "a foot that's still down from the last stride stays on that stride's print" {
  run = walk(100, 100)
  expect run.is_planted(:right_fore, 3499) and not run.is_planted(:right_fore, 3500)
  expect centimeters(run.print_under(:right_fore, 1000)) == 55.0
  expect centimeters(run.lead(:right_fore, 1000)) == -5.0
}

// At half size, it has legs of 50 cm and a back of 50 cm.
fn foal(stride: Stride) -> Run {
  Run.keeping_up(walk(100, 100).animal, 50, walk(100, 100).gait, stride)
}

test "a small animal takes one stride up to its reach, and two beyond it" {
  // Legs of 50 cm sweep 37.5 cm, which is 60% of 62.5 cm.
  expect (foal(62).strides, foal(62).own_stride()) == (1, 62.0)
  expect (foal(63).strides, foal(63).own_stride()) == (2, 31.5)
  expect reach(2, 60, 100, 50) == 125
}

test "an animal that takes two strides lands each foot twice, half of the herd's stride apart" {
  run = foal(100)
  expect centimeters(run.footprint(:right_fore, 0)) == 25.0 + 37.5 + 15.0
  expect [1000, 4000, 9000].map(tick => centimeters(run.print_under(:right_fore, tick)))
    == [27.5, 77.5, 127.5]
  expect [1749, 1750, 3749, 3750, 6749, 6750].map(tick => run.is_planted(:right_fore, tick))
    == [true, false, false, true, true, false]
  expect [2500, 5000, 9950].map(tick => run.percent_at(tick)) == [50.0, 0.0, 99.0]
}
