import ./animal { Animal, AnimalSize, Species }
import ./design { Follower }
import ./gait { Timing }
import ./named_gaits { NamedGait }

fn pair(leader: Species, follower: Species, size: AnimalSize, named: NamedGait) -> Runners {
  Runners(Design {
    animal: Animal(leader),
    follower: Follower { animal: Animal(follower), size, timing: named.gait().timing() },
  })
}

// The herd's stride, whose legs shortened it, and the length of the follower's.
fn outcome(runners: Runners) -> (Int, Role?, F64?) {
  (runners.leader.stride, runners.shortened_by, runners.follower.map(run => run.own_stride()))
}

test "an animal that's alone is named once its stride is beyond its reach" {
  // Legs of 100 cm sweep 75 cm, which is 60% of 125 cm.
  animal = Animal { ..Animal(:horse), legs: 100 }
  timing = Timing { ..NamedGait.walk.gait().timing(), stance: 60 }
  expect outcome(Runners(Design { animal, gait: timing.gait(125) })) == (125, none, none)
  expect outcome(Runners(Design { animal, gait: timing.gait(126) })) == (125, :leader, none)
}

test "the follower takes one stride up to its very reach" {
  expect outcome(pair(:stag, :stag, 88, :gallop)) == (330, none, 330.0)
  expect outcome(pair(:stag, :stag, 87, :gallop)) == (330, none, 165.0)
}

test "a follower that can't keep up in two strides shortens the herd's" {
  expect outcome(pair(:stag, :ram, 50, :walk)) == (105, :follower, 52.5)
}

test "the follower's strides are counted once the leader's has been shortened" {
  expect outcome(pair(:ram, :stag, 75, :gallop)) == (281, :leader, 281.0)
  expect outcome(pair(:ram, :stag, 74, :gallop)) == (281, :leader, 140.5)
}

test "the leader is named in a tie, even if the follower's reach is less by a fraction" {
  expect outcome(pair(:ram, :ram, 50, :gallop)) == (281, :leader, 140.5)

  // The leader reaches 131.25 cm, and the follower 131.02.
  walker = Animal { ..Animal(:horse), legs: 112 }
  follower = Follower {
    animal: Animal { ..walker, legs: 86 },
    size: 65,
    timing: NamedGait.walk.gait().timing(),
  }

  design = Design { animal: walker, gait: follower.timing.gait(200), follower }
  expect outcome(Runners(design)) == (131, :leader, 65.5)
}

// A foot sweeps the share of a stride for which it's down, and can sweep three quarters of its leg.
fn can_take(stride: F64, stance: Int, legs: F64) -> Bool {
  stride * F64(stance) / 100.0 <= 0.75 * legs + 1e-9
}

test "the stride is the one that's found by trying each centimeter" (
  design: Design,
  follower: Follower,
) {
  legs = F64(follower.animal.legs * follower.size) / 100.0
  var stride = F64(design.gait.wanted_stride), culprit: Role? = none
  loop {
    if not can_take(stride, design.gait.stance, F64(design.animal.legs)) {
      culprit = :leader
    } else if not can_take(stride / 2.0, follower.timing.stance, legs) {
      culprit = :follower
    } else {
      break
    }

    stride -= 1.0
  }

  own = if can_take(stride, follower.timing.stance, legs) { stride } else { stride / 2.0 }
  expect outcome(Runners(Design { ..design, follower })) == (stride.to_int_clamped(), culprit, own)
}
