// The leader and any follower, with the one stride that they share.
import ./animal { full_size }
import ./design { Design, Role }
import ./gait { Foot }
import ./run { Run, Tick, is_within_reach, reach }

pub type Runners {
  pub readonly leader: Run,
  pub readonly follower: Run?,
  // Whose legs shortened the herd's stride, if anyone's did.
  pub readonly shortened_by: Role?,
}
  claim @leader.size == 100 and @leader.strides == 1
  // They run on one ground.
  claim if @follower is some(follower) { follower.stride == @leader.stride }

spec fn leader_can_do(design: Design, stride: Int) -> Bool {
  is_within_reach(stride, 1, design.gait.stance, design.animal.legs, 100)
}

spec fn both_can_do(design: Design, stride: Int) -> Bool {
  leader_can_do(design, stride)
    and if design.follower is some(follower) {
      is_within_reach(stride, 2, follower.timing.stance, follower.animal.legs, follower.size)
    }
}

pub fn Runners.new(design: Design) -> Runners {
  spec stride = result.leader.stride
  claim result.leader.animal == design.animal and result.leader.gait == design.gait
  claim (result.follower is none) == (design.follower is none)

  // The stride is the longest that both can do, up to the one that's wanted.
  claim stride <= design.gait.wanted_stride and both_can_do(design, stride)
  claim stride == design.gait.wanted_stride or not both_can_do(design, stride + 1)

  // The follower is only named if the leader could have gone a centimeter further.
  claim (result.shortened_by is none) == both_can_do(design, design.gait.wanted_stride)
  claim if result.shortened_by is some(role) {
    (role == :follower) == leader_can_do(design, stride + 1)
  }

  // The follower runs as it was designed, and only takes two strides if one is beyond it.
  claim if design.follower is some(follower) and result.follower is some(run) {
    run.animal == follower.animal
      and run.size == follower.size
      and run.gait.timing() == follower.timing
      and (run.strides == 1)
        == is_within_reach(stride, 1, run.gait.stance, run.animal.legs, run.size)
  }

  var leader = Run(design.animal, design.gait)
  var shortened_by: Role? = if leader.stride < design.gait.wanted_stride { :leader } else { none }
  follower = design.follower else return Runners { leader, follower: none, shortened_by }

  most = reach(2, follower.timing.stance, follower.animal.legs, follower.size)
  if most < leader.stride {
    leader = Run.keeping_up(design.animal, full_size, design.gait, most)
    shortened_by = :follower
  }

  gait = follower.timing.gait(design.gait.wanted_stride)
  Runners {
    leader,
    follower: Run.keeping_up(follower.animal, follower.size, gait, leader.stride),
    shortened_by,
  }
}

// The gait's panel and the chart both go by `shortened_by`, for an animal that's alone or a pair.
pub proof fn shortening_is_reported(design: Design) {
  spec runners = Runners(design)
  claim (runners.shortened_by is not none) == (runners.leader.stride < design.gait.wanted_stride)
}

pub fn Runners.run_of(self, role: Role) -> Run {
  if role == :follower { @follower else @leader } else { @leader }
}

// A foot of each that's down goes back by just as much as the other, so neither drags on the ground
// that the other stands on.
pub proof fn planted_feet_keep_together(
  runners: Runners,
  foot: Foot,
  other: Foot,
  tick: Tick,
  next: Tick,
) {
  require next == (tick + 1) % 10_000

  spec leader = runners.leader
  claim if runners.follower is some(follower)
      and leader.is_planted(foot, tick)
      and leader.is_planted(foot, next)
      and follower.is_planted(other, tick)
      and follower.is_planted(other, next) {
    follower.lead(other, tick) - follower.lead(other, next)
      == leader.lead(foot, tick) - leader.lead(foot, next)
  }
}
