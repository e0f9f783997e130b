import ./named_gaits { NamedGait }

fn walk(legs: Length, wanted_stride: Stride) -> Run {
  Run(
    Animal { ..Animal(:horse), legs, back: 100 },
    Gait { ..NamedGait.walk.gait(), stance: 60, wanted_stride },
  )
}

test "a stride is kept up to the legs' reach, and shortened beyond it" {
  // Legs of 100 cm sweep 75 cm, which is 60% of 125 cm.
  expect walk(100, 125).stride == 125 and not walk(100, 125).is_shortened()
  expect walk(100, 126).stride == 125 and walk(100, 126).is_shortened()
  expect walk(160, 450).stride == 200
}

test "a foot lands where its hip or shoulder will be halfway through its stance" {
  run = walk(100, 100)
  expect centimeters(run.footprint(:left_hind, 0)) == -50.0 + 30.0
  expect centimeters(run.footprint(:right_fore, 0)) == 50.0 + 75.0 + 30.0
  expect centimeters(run.footprint(:right_fore, 2)) == 355.0
}

test "a foot that's still down from the last stride stays on that stride's print" {
  run = walk(100, 100)
  expect run.is_planted(:right_fore, 3499) and not run.is_planted(:right_fore, 3500)
  expect centimeters(run.print_under(:right_fore, 1000)) == 55.0
  expect centimeters(run.lead(:right_fore, 1000)) == -5.0
}
