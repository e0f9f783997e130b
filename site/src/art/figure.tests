import ../rules/animal { Animal }
import ../rules/gait { Gait }

test "every build can be drawn in every gait" (animal: Animal, gait: Gait, tick: Tick) {
  for layer in draw(Run(animal, gait), tick) {
    for outline in layer.outlines { expect outline.all(point => point.length() < 500.0) }
  }
}

test "a hoof stands flat on the ground, and never dips into it" (
  animal: Animal,
  gait: Gait,
  foot: Foot,
  tick: Tick,
) {
  run = Run(animal, gait)
  hoof = Body(run, tick).hoof(foot)
  expect hoof.all(point => point.y > -0.01)
  if run.is_planted(foot, tick) { expect hoof.count(point => point.y < 0.01) == 4 }
}
