// An animal and a gait together: how long its stride can be, and where its feet meet the ground.
//
// Time is counted in ticks, and distance along the ground in micrometers. There are as many ticks
// in the herd's stride as micrometers in a centimeter, so the ground moves by a whole number at
// each tick, and rounding can never make a foot slip. An animal that takes two strides to keep up
// has half as many ticks for each.
import ./animal { Animal, AnimalSize, Length, full_size }
import ./gait { Foot, Gait, Stance, Stride, Strides }

pub const ticks_per_stride = 10_000
pub const micrometers_per_cm = 10_000

pub type Tick = Int where 0 <= it < ticks_per_stride

// How much ground a planted foot can sweep, as a percentage of its leg's length. At each end of
// such a sweep, with the body at the top of its bounce, the leg is all but straight.
const sweep_percent = 75

// This has its own three quarters, so that a slip in `sweep_percent` can't change the rule too.
pub spec fn is_within_reach(
  stride: Int,
  strides: Strides,
  stance: Stance,
  legs: Length,
  size: AnimalSize,
) -> Bool {
  4 * stride * stance <= 3 * legs * size * strides
}

// The most whole centimeters that an animal can cover in so many strides.
pub fn reach(strides: Strides, stance: Stance, legs: Length, size: AnimalSize) -> Int {
  claim is_within_reach(result, strides, stance, legs, size)
  claim not is_within_reach(result + 1, strides, stance, legs, size)

  legs * size * strides * sweep_percent / (full_size * stance)
}

// `stride` is the herd's, which this animal covers in `strides` of its own.
pub type Run {
  pub readonly animal: Animal,
  pub readonly size: AnimalSize,
  pub readonly gait: Gait,
  pub readonly stride: Stride,
  pub readonly strides: Strides,
}
  claim is_within_reach(@stride, @strides, @gait.stance, @animal.legs, @size)

// An animal that runs alone.
pub fn Run.new(animal: Animal, gait: Gait) -> Run {
  claim result.animal == animal and result.gait == gait
  claim result.size == 100 and result.strides == 1

  // A stride is never lengthened, and is shortened no more than it has to be.
  claim result.stride <= gait.wanted_stride
  claim if result.stride < gait.wanted_stride {
    not is_within_reach(result.stride + 1, 1, gait.stance, animal.legs, 100)
  }

  stride = min(gait.wanted_stride, reach(1, gait.stance, animal.legs, full_size))
  Run.keeping_up(animal, full_size, gait, stride)
}

// An animal that covers the herd's stride in one of its own if it can, and otherwise in two.
pub fn Run.keeping_up(animal: Animal, size: AnimalSize, gait: Gait, stride: Stride) -> Run {
  proved require is_within_reach(stride, 2, gait.stance, animal.legs, size)
  claim result.animal == animal and result.size == size and result.gait == gait
  claim result.stride == stride
  claim (result.strides == 1) == is_within_reach(stride, 1, gait.stance, animal.legs, size)

  strides = if stride <= reach(1, gait.stance, animal.legs, size) { 1 } else { 2 }
  Run { animal, size, gait, stride, strides }
}

// How far the ground has moved back since the herd's stride began.
pub fn Run.traveled(self, tick: Tick) -> Int { @stride * tick }

// The centimeters on the ground for each one of the build.
pub fn Run.scale(self) -> F64 { F64(@size) / F64(full_size) }

// A length of the build, as it is on the ground.
pub fn Run.micrometers(self, length: Length) -> Int {
  claim 350_000 <= result <= 1_600_000

  length * @size * (micrometers_per_cm / full_size)
}

// How long one of its own strides takes.
pub fn Run.period(self) -> Int {
  claim result * @strides == ticks_per_stride

  if @strides == 1 { ticks_per_stride } else { ticks_per_stride / 2 }
}

// How long a percentage of its own stride takes.
fn Run.ticks_in(self, percent: Int) -> Int {
  proved require 0 <= percent <= 100

  if @strides == 1 { percent * 100 } else { percent * 50 }
}

// How far through its own stride it is, as a percentage.
pub fn Run.percent_at(self, tick: Tick) -> F64 { F64(tick % @period()) / F64(@ticks_in(1)) }

// How far one of its own strides goes, in centimeters.
pub fn Run.own_stride(self) -> F64 { F64(@stride) / F64(@strides) }

pub fn Run.stance_ticks(self) -> Int { @ticks_in(@gait.stance) }

pub fn Run.since_landing(self, foot: Foot, tick: Tick) -> Tick {
  (tick - @ticks_in(@gait.landing(foot))).floor_mod(@period())
}

pub fn Run.is_planted(self, foot: Foot, tick: Tick) -> Bool {
  // Its footfalls are shares of its own strides, the first of which begins with the herd's.
  claim result == @gait.is_down(foot, tick * @strides / 100 % 100)

  @since_landing(foot, tick) < @stance_ticks()
}

// Where a foot would be if the animal stood still, ahead of the middle of its back.
pub fn Run.home(self, foot: Foot) -> Int {
  half_back = @micrometers(@animal.back) / 2
  if foot.is_fore { half_back } else { -half_back }
}

// How far ahead of its home a planted foot is.
pub fn Run.lead(self, foot: Foot, tick: Tick) -> Int {
  require @is_planted(foot, tick)
  claim @home(foot) + result == @print_under(foot, tick) - @traveled(tick)
  claim result.abs() * 2 * 100 <= @micrometers(@animal.legs) * sweep_percent

  @stride * (@stance_ticks() / 2 - @since_landing(foot, tick))
}

// Where a foot lands in one of its own strides, ahead of where the middle of the back was as stride
// 0 began.
pub fn Run.footprint(self, foot: Foot, stride_number: i8) -> Int {
  midway = @ticks_in(@gait.landing(foot)) + @stance_ticks() / 2
  @home(foot) + @stride * (Int(stride_number) * @period() + midway)
}

// The latest print that a foot has made.
pub fn Run.print_under(self, foot: Foot, tick: Tick) -> Int {
  @footprint(foot, i8((tick - @ticks_in(@gait.landing(foot))).floor_div(@period())))
}

// While a foot is down, it goes back by just as much as the ground at every tick, even as the loop
// of drawings starts over.
pub proof fn feet_never_skid(run: Run, foot: Foot, tick: Tick, next: Tick) {
  require next == (tick + 1) % ticks_per_stride
  require run.is_planted(foot, tick) and run.is_planted(foot, next)
  claim (run.lead(foot, tick) - run.lead(foot, next)) * ticks_per_stride
    == run.stride * micrometers_per_cm
}

pub fn centimeters(micrometers: Int) -> F64 { F64(micrometers) / F64(micrometers_per_cm) }
