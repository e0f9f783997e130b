import ./animal { Animal, Species }
import ./gait { Gait }
import ./named_gaits { NamedGait }

test "no joint jumps as its foot lands or lifts, or as the stride starts over" (
  animal: Animal,
  gait: Gait,
  foot: Foot,
) {
  run = Run(animal, gait)
  for percent in [gait.landing(foot), (gait.landing(foot) + gait.stance) % 100, 0] {
    after = leg_at(run, foot, percent * 100).joints()
    before = leg_at(run, foot, (percent * 100 + 9999) % 10_000).joints()
    for i, joint in after { expect (joint - before[i]).length() < 0.01 }
  }
}

test "a stride that's shortened still stretches a leg nearly straight" (
  species: Species,
  named: NamedGait,
) {
  run = Run(Animal { ..Animal(species), legs: 90 }, Gait { ..named.gait(), wanted_stride: 450 })
  expect run.stride < 450
  landing = leg_at(run, :left_hind, 0)
  expect (landing.foot - landing.root).length() > 0.9
}

test "a foot is well clear of the ground halfway through its swing" (
  animal: Animal,
  gait: Gait,
  foot: Foot,
) {
  halfway = (gait.landing(foot) + (gait.stance + 100) / 2) % 100
  expect leg_at(Run(animal, gait), foot, halfway * 100).foot.y > 0.09
}

fn spine_in(named: NamedGait, percent: Int) -> Spine {
  spine_at(Run(Animal(:horse), named.gait()), percent * 100)
}

test "the hips rise over a planted foot in a walk, and sink onto it in a trot" {
  expect spine_in(:walk, 32).hips.y > spine_in(:walk, 7).hips.y + 0.02
  expect spine_in(:trot, 21).hips.y < spine_in(:trot, 46).hips.y - 0.02
}

test "a gallop rocks the body back onto the hind feet, and then forward onto the forefeet" {
  expect spine_in(:gallop, 18).shoulders.y > spine_in(:gallop, 18).hips.y + 0.05
  expect spine_in(:gallop, 57).hips.y > spine_in(:gallop, 57).shoulders.y + 0.05
}
