import ./animal { Animal }
import ./gait { Gait }
import ./named_gaits { NamedGait }

fn walk() -> Run {
  Run(Animal { ..Animal(:horse), back: 100 }, Gait { ..NamedGait.walk.gait(), wanted_stride: 100 })
}

test "the ground moves back by a quarter of a stride in a quarter of its time" {
  expect landmarks(walk(), 0, -90.0, 90.0) == [(:stone, -45.0), (:tuft, 0.0), (:stone, 55.0)]
  expect landmarks(walk(), 2500, -90.0, 70.0) == [(:stone, -70.0), (:tuft, -25.0), (:stone, 30.0)]
}

test "the ground joins up as the stride starts over" (animal: Animal, gait: Gait) {
  run = Run(animal, gait)
  before = landmarks(run, 9999, -501.0, 501.0)
  for (kind, x) in landmarks(run, 0, -500.0, 500.0) {
    expect before.any(
      mark => mark.0 == kind and mark.1.is_near(x + F64(run.stride) / 10_000.0, 1e-9)
    )
  }
}

test "a print appears only once its foot has landed" {
  expect prints_behind(walk(), :left_fore, 2400, -150.0) == [-17.0, -117.0]
  expect prints_behind(walk(), :left_fore, 2500, -150.0) == [82.0, -18.0, -118.0]
}

test "the track has the prints that the running animal leaves" (
  animal: Animal,
  gait: Gait,
  foot: Foot,
  tick: Tick,
) {
  run = Run(animal, gait)
  start = prints_behind(run, :left_hind, tick, -1e9)[4]
  left = prints_behind(run, foot, tick, -1e9)
  for x in track(run, foot, 2 * run.stride) {
    expect left.any(print => print.is_near(start + x, 1e-6))
  }
}

test "two strides leave prints that are half as far apart" {
  foal = Run.keeping_up(walk().animal, 50, walk().gait, 101)
  expect track(foal, :left_hind, 202) == [0.0, 50.5, 101.0, 151.5, 202.0]
  expect track(foal, :right_hind, 100) == [25.25, 75.75]
  expect prints_behind(foal, :left_hind, 5000, -100.0) == [-8.84, -59.34]
}
