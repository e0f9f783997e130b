// How the body rises and falls. The shoulders follow the forefeet and the hips follow the hind
// feet, so an uneven gait rocks the back. Heights are shares of a straight leg.
import math { tau }
import ./gait { Foot }
import ./run { Run, Tick }

// How far one foot raises its end of the body, from about -1 to 1.
fn push(run: Run, foot: Foot, tick: Tick) -> F64 {
  past_midway = run.since_landing(foot, tick) - run.stance_ticks() / 2
  angle = tau * F64(past_midway) / F64(run.period())

  // A walker vaults over a planted leg, and a runner sinks onto it as onto a spring.
  vaulting = (F64(run.gait.stance - 54) / 30.0).clamp(-0.4, 0.25)

  // The first wave cancels out if the pair take even turns, and makes a leap if they land together.
  -0.8 * angle.cos() + vaulting * (2.0 * angle).cos()
}

// The height of the end of the body that these two feet carry.
pub fn height(run: Run, left: Foot, right: Foot, tick: Tick) -> F64 {
  claim 0.809 <= result <= 0.911

  0.86 + limited(0.025 * (push(run, left, tick) + push(run, right, tick)), 0.05)
}

// Keeps a number within a limit on each side of zero. Unlike `clamp`, it never gives NaN.
pub fn limited(number: F64, limit: F64) -> F64 {
  proved require 0.0 <= limit <= 1.0
  claim -limit <= result <= limit

  if number >= limit { limit } else if number >= -limit { number } else { -limit }
}
