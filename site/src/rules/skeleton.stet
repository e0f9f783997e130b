// Where every joint is at a moment of the stride. The unit is the length of a straight leg, and the
// origin is on the ground under the middle of the back.
import ./bounce { limited }
import ./gait { Foot }
import ./leg { Leg, bend, can_reach, has_bones_for, has_true_bones, lies_within }
import ./point { Point, are_apart, are_cm_apart, scaling_keeps_lengths, is_within }
import ./run { Run, Tick, centimeters }

pub data Spine { hips: Point, shoulders: Point }

pub fn Spine.root_of(self, foot: Foot) -> Point {
  if foot.is_fore { @shoulders } else { @hips }
}

fn in_legs(run: Run, micrometers: Int) -> F64 {
  F64(micrometers) / F64(run.micrometers(run.animal.legs))
}

// Whether a leg's root is close enough to its usual place to reach the whole of a stance.
spec fn is_over_home(root: Point, home: F64) -> Bool {
  (root.x - home).abs() <= 0.007 and 0.809 <= root.y <= 0.911
}

// How much ground half of the back covers while it's tilted.
fn level_length(half_back: F64, rise: F64) -> F64 {
  proved require 0.218 <= half_back <= 1.15, rise.abs() <= 0.052
  claim (result - half_back).abs() <= 0.0065
  claim (result * result + rise * rise - half_back * half_back).abs() <= 1e-12

  (half_back * half_back - rise * rise).sqrt()
}

fn tilted_spine(back: F64, hips: F64, shoulders: F64) -> Spine {
  proved require 0.437 <= back <= 2.29, 0.809 <= hips <= 0.911, 0.809 <= shoulders <= 0.911
  claim are_apart(result.hips, result.shoulders, back)
  claim is_over_home(result.hips, -back / 2.0) and is_over_home(result.shoulders, back / 2.0)
  claim is_within(result.hips, 4.0) and is_within(result.shoulders, 4.0)

  half = level_length(back / 2.0, (shoulders - hips) / 2.0)
  Spine { hips: Point(-half, hips), shoulders: Point(half, shoulders) }
}

fn back_length(run: Run) -> F64 {
  claim 0.437 <= result <= 2.29

  F64(run.animal.back) / F64(run.animal.legs)
}

spec fn home_of(run: Run, foot: Foot) -> F64 {
  if foot.is_fore { back_length(run) / 2.0 } else { -back_length(run) / 2.0 }
}

pub fn spine_at(run: Run, tick: Tick) -> Spine {
  claim are_apart(result.hips, result.shoulders, back_length(run))
  claim every foot: Foot { is_over_home(result.root_of(foot), home_of(run, foot)) }
  claim is_within(result.hips, 4.0) and is_within(result.shoulders, 4.0)

  hips = bounce.height(run, :left_hind, :right_hind, tick)
  shoulders = bounce.height(run, :left_fore, :right_fore, tick)
  tilted_spine(back_length(run), hips, shoulders)
}

proof fn stance_is_within_reach(root: Point, place: Point, home: F64) {
  require home.abs() <= 1.2, is_over_home(root, home)
  require (place.x - home).abs() <= 0.376, place.y == 0.0
  claim can_reach(root, place) and is_within(place, 3.0)
}

proof fn size_cancels_out(run: Run, foot: Foot) {
  claim (in_legs(run, run.home(foot)) - home_of(run, foot)).abs() <= 1e-6

  spec (back, legs) = (run.micrometers(run.animal.back), run.micrometers(run.animal.legs))
  prove 2 * run.home(foot) == if foot.is_fore { back } else { -back }
  prove back * run.animal.legs == legs * run.animal.back
  prove (F64(back) / F64(legs) - back_length(run)).abs() <= 1e-9
}

proof fn lead_is_a_share_of_the_leg(home: Int, lead: Int, leg: Int) {
  require 350_000 <= leg <= 1_600_000, home.abs() <= 800_000, 8 * lead.abs() <= 3 * leg
  claim (F64(home + lead) / F64(leg) - F64(home) / F64(leg)).abs() <= 0.3752

  prove (F64(lead) / F64(leg)).abs() <= 0.3751
}

fn planted_foot(run: Run, foot: Foot, tick: Tick) -> Point {
  proved require run.is_planted(foot, tick)
  claim identical(
    result,
    Point(in_legs(run, run.print_under(foot, tick) - run.traveled(tick)), 0.0),
  )
  claim (result.x - home_of(run, foot)).abs() <= 0.376

  (home, lead) = (run.home(foot), run.lead(foot, tick))
  proof size_cancels_out(run, foot)
  proof lead_is_a_share_of_the_leg(home, lead, run.micrometers(run.animal.legs))
  Point(in_legs(run, home + lead), 0.0)
}

// Whether a foot is swinging, and isn't within a tenth of its swing from lifting or landing.
spec fn is_in_mid_swing(run: Run, foot: Foot, tick: Tick) -> Bool {
  swing = run.period() - run.stance_ticks()
  swing <= 10 * (run.since_landing(foot, tick) - run.stance_ticks()) <= 9 * swing
}

// Goes from 0 up to 1 and back.
fn arch(done: F64) -> F64 {
  claim if 0.099 <= done <= 0.901 { 0.35 <= result <= 1.01 }

  4.0 * done * (1.0 - done)
}

// The path of a foot through the air, from where it lifted to where it will land.
fn swinging_foot(run: Run, foot: Foot, tick: Tick) -> Point {
  claim if is_in_mid_swing(run, foot, tick) { result.y >= 0.03 }

  (stance, swing) = (run.stance_ticks(), run.period() - run.stance_ticks())
  done = F64(run.since_landing(foot, tick) - stance) / F64(swing)
  arc = arch(done)

  // The more time a foot has in the air, the higher it goes, and the further it's flung behind
  // and ahead.
  vigor = min(F64(swing) / F64(stance), 3.2)
  eased = 2.0 * done * done * (3.0 - 2.0 * done) - 1.0
  fling = 0.75 * vigor * arc * (2.0 * done - 1.0)
  half_sweep = in_legs(run, run.stride * stance / 2)
  prove if is_in_mid_swing(run, foot, tick) { 0.099 <= done <= 0.901 and 0.24 <= vigor <= 3.2 }
  Point(in_legs(run, run.home(foot)) + half_sweep * (eased + fling), (0.08 + 0.08 * vigor) * arc)
}

// Raises a foot that's too far from its root, and lowers one that's too close.
fn brought_within_reach(root: Point, wanted: Point) -> Point {
  proved require root.x.abs() <= 2.0, 0.809 <= root.y <= 0.911
  claim can_reach(root, result) and is_within(result, 3.0) and result.y >= 0.0
  claim if wanted.y >= 0.03 { result.y >= 0.03 }

  ahead = limited(wanted.x - root.x, 0.75)
  lowest = root.y - (0.98 - ahead * ahead).sqrt()
  Point(root.x + ahead, max(0.0, max(lowest, min(limited(wanted.y, 1.0), root.y - 0.5))))
}

pub fn leg_at(run: Run, foot: Foot, tick: Tick) -> Leg {
  claim has_true_bones(result) and lies_within(result, 4.0)
  claim identical(result.root, spine_at(run, tick).root_of(foot))

  // A planted foot is on its print, which moves back with the ground.
  claim if run.is_planted(foot, tick) {
    identical(
      result.foot,
      Point(in_legs(run, run.print_under(foot, tick) - run.traveled(tick)), 0.0),
    )
  }

  // No foot ever sinks into the ground, and one that's swinging doesn't drag along it.
  claim result.foot.y >= 0.0
  claim if is_in_mid_swing(run, foot, tick) { result.foot.y >= 0.03 }

  root = spine_at(run, tick).root_of(foot)
  place = if run.is_planted(foot, tick) {
    planted = planted_foot(run, foot, tick)
    proof stance_is_within_reach(root, planted, home_of(run, foot))
    planted
  } else {
    brought_within_reach(root, swinging_foot(run, foot, tick))
  }

  // A foreleg stands straight, and a hind leg keeps a bend at the hock.
  drop = if foot.is_fore { 0.17 } else { 0.235 }
  bend(root, place, drop, foot.is_fore)
}

proof fn legs_convert_back(run: Run, micrometers: Int) {
  require micrometers.abs() <= 20_000_000
  claim (
    in_legs(run, micrometers) * F64(run.animal.legs) * run.scale() - centimeters(micrometers)
  ).abs() <= 1e-9
}

proof fn lift_in_cm(foot: Point, legs: F64) {
  require is_within(foot, 4.0), 70.0 <= legs <= 160.0
  claim if foot.y >= 0.03 { (foot * legs).y >= 2.0 }
}

// A leg as it's drawn, before the whole animal is scaled to its size. These claims are in the units
// of the sliders and the ground, so that they don't share `in_legs` with the code.
pub fn leg_in_cm(run: Run, foot: Foot, tick: Tick) -> Leg {
  claim has_bones_for(result, F64(run.animal.legs)) and lies_within(result, 700.0)
  claim identical(result.root, spine_at(run, tick).root_of(foot) * F64(run.animal.legs))
  claim result.foot.y >= 0.0
  claim if is_in_mid_swing(run, foot, tick) { result.foot.y >= 2.0 }
  claim if run.is_planted(foot, tick) {
    result.foot.y == 0.0
      and (
        result.foot.x * run.scale() - centimeters(run.print_under(foot, tick) - run.traveled(tick))
      ).abs() <= 1e-9
  }

  proof legs_convert_back(run, run.print_under(foot, tick) - run.traveled(tick))
  proof lift_in_cm(leg_at(run, foot, tick).foot, F64(run.animal.legs))
  leg_at(run, foot, tick).scaled(F64(run.animal.legs))
}

pub proof fn back_keeps_its_length(run: Run, tick: Tick) {
  spec spine = spine_at(run, tick)
  spec legs = F64(run.animal.legs)
  spec drawn = back_length(run) * legs
  claim are_cm_apart(spine.hips * legs, spine.shoulders * legs, drawn)
  claim (drawn - F64(run.animal.back)).abs() <= 1e-9

  scaling_keeps_lengths(spine.hips, spine.shoulders, back_length(run), legs)
}
