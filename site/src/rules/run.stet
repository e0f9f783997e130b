// An animal and a gait together: how long its stride can be, and where its feet meet the ground.
//
// Time is counted in ticks, and distance along the ground in micrometers. There are as many ticks
// in a stride as micrometers in a centimeter, so the ground moves by a whole number at each tick,
// and rounding can never make a foot slip.
import ./animal { Animal, Length }
import ./gait { Foot, Gait, Stance, Stride }

pub const ticks_per_stride = 10_000
pub const ticks_per_percent = 100
pub const micrometers_per_cm = 10_000

pub type Tick = Int where 0 <= it < ticks_per_stride

// How much ground a planted foot can sweep, as a percentage of its leg's length. At each end of
// such a sweep, with the body at the top of its bounce, the leg is all but straight.
const sweep_percent = 75

// This has its own three quarters, so that a slip in `sweep_percent` can't change the rule too.
spec fn is_within_reach(stride: Int, stance: Stance, legs: Length) -> Bool {
  4 * stride * stance <= 3 * legs * 100
}

pub type Run { pub readonly animal: Animal, pub readonly gait: Gait, pub readonly stride: Stride }
  claim is_within_reach(@stride, @gait.stance, @animal.legs)

pub fn Run.new(animal: Animal, gait: Gait) -> Run {
  claim result.animal == animal and result.gait == gait

  // A stride is never lengthened, and is shortened no more than it has to be.
  claim result.stride <= gait.wanted_stride
  claim if result.stride < gait.wanted_stride {
    not is_within_reach(result.stride + 1, gait.stance, animal.legs)
  }

  Run { animal, gait, stride: min(gait.wanted_stride, animal.legs * sweep_percent / gait.stance) }
}

pub fn Run.is_shortened(self) -> Bool { @stride < @gait.wanted_stride }

pub proof fn shortening_is_reported(animal: Animal, gait: Gait) {
  claim Run(animal, gait).is_shortened()
    == not is_within_reach(gait.wanted_stride, gait.stance, animal.legs)
}

// How far the ground has moved back since the stride began.
pub fn Run.traveled(self, tick: Tick) -> Int { @stride * tick }

pub fn Run.stance_ticks(self) -> Int { @gait.stance * ticks_per_percent }

pub fn Run.since_landing(self, foot: Foot, tick: Tick) -> Tick {
  (tick - @gait.landing(foot) * ticks_per_percent).floor_mod(ticks_per_stride)
}

pub fn Run.is_planted(self, foot: Foot, tick: Tick) -> Bool {
  claim result == @gait.is_down(foot, tick / ticks_per_percent)

  @since_landing(foot, tick) < @stance_ticks()
}

// Where a foot would be if the animal stood still, ahead of the middle of its back.
pub fn Run.home(self, foot: Foot) -> Int {
  half_back = @animal.back * micrometers_per_cm / 2
  if foot.is_fore { half_back } else { -half_back }
}

// How far ahead of its home a planted foot is.
pub fn Run.lead(self, foot: Foot, tick: Tick) -> Int {
  require @is_planted(foot, tick)
  claim @home(foot) + result == @print_under(foot, tick) - @traveled(tick)
  claim result.abs() * 2 * 100 <= @animal.legs * micrometers_per_cm * sweep_percent

  @stride * (@stance_ticks() / 2 - @since_landing(foot, tick))
}

// Where a foot lands in a stride, ahead of where the middle of the back was as stride 0 began.
pub fn Run.footprint(self, foot: Foot, stride_number: i8) -> Int {
  midway = @gait.landing(foot) * ticks_per_percent + @stance_ticks() / 2
  @home(foot) + @stride * (Int(stride_number) * ticks_per_stride + midway)
}

// The latest print that a foot has made.
pub fn Run.print_under(self, foot: Foot, tick: Tick) -> Int {
  @footprint(foot, if tick < @gait.landing(foot) * ticks_per_percent { -1 } else { 0 })
}

// While a foot is down, it goes back by just as much as the ground at every tick, even as the loop
// of drawings starts over.
pub proof fn feet_never_skid(run: Run, foot: Foot, tick: Tick, next: Tick) {
  require next == (tick + 1) % ticks_per_stride
  require run.is_planted(foot, tick) and run.is_planted(foot, next)
  claim (run.lead(foot, tick) - run.lead(foot, next)) * ticks_per_stride
    == run.stride * micrometers_per_cm
}

pub fn centimeters(micrometers: Int) -> F64 { F64(micrometers) / F64(micrometers_per_cm) }
