// Bends a leg so that it joins the body to a foot. The unit is the length of a straight leg, and y
// points up.
//
// A leg is two pairs of equal bones. The short pair lies inside the body, as a shoulder blade and
// an upper arm do, or a pelvis and a thigh. It takes up the slack, so that the long pair can stand
// nearly straight.
import ./point { Point, are_apart, are_cm_apart, is_within, scaling_keeps_lengths }

const short_bone = 0.18
pub const long_bone = 0.32
const straightest_long_pair = 0.638

// In a foreleg, `upper` is the shoulder, `middle` the elbow and `lower` the knee. In a hind leg
// they're the hip, the stifle and the hock.
pub data Leg { root: Point, upper: Point, middle: Point, lower: Point, foot: Point }

pub fn Leg.joints(self) -> List<Point> { [@root, @upper, @middle, @lower, @foot] }

pub spec fn has_true_bones(leg: Leg) -> Bool {
  are_apart(leg.root, leg.upper, short_bone)
    and are_apart(leg.upper, leg.middle, short_bone)
    and are_apart(leg.middle, leg.lower, long_bone)
    and are_apart(leg.lower, leg.foot, long_bone)
}

// The same in centimeters. The four bones add up to the length of the straight leg.
pub spec fn has_bones_for(leg: Leg, length: F64) -> Bool {
  are_cm_apart(leg.root, leg.upper, 0.18 * length)
    and are_cm_apart(leg.upper, leg.middle, 0.18 * length)
    and are_cm_apart(leg.middle, leg.lower, 0.32 * length)
    and are_cm_apart(leg.lower, leg.foot, 0.32 * length)
}

pub spec fn lies_within(leg: Leg, limit: F64) -> Bool {
  is_within(leg.root, limit)
    and is_within(leg.upper, limit)
    and is_within(leg.middle, limit)
    and is_within(leg.lower, limit)
    and is_within(leg.foot, limit)
}

pub spec fn can_reach(root: Point, foot: Point) -> Bool { 0.24 <= (foot - root).square() <= 0.985 }

// How far the joint between two equal bones stands out, as a share of the span between their ends.
fn bulge(span_squared: F64, bone: F64) -> F64 {
  proved require 0.1 <= bone <= 0.4, 0.01 <= span_squared <= 3.99 * bone * bone
  claim 0.0 <= result <= 5.0
  claim ((0.25 + result * result) * span_squared - bone * bone).abs() <= 1e-11

  (bone * bone / span_squared - 0.25).sqrt()
}

// The point that's `along` the way from `from` to `to` and `aside` to the left, as shares of it.
fn beside(from: Point, to: Point, along: F64, aside: F64) -> Point {
  proved require is_within(from, 10.0), is_within(to, 10.0), 0.0 <= along <= 1.0, aside.abs() <= 5.0
  spec span_squared = (to - from).square()
  spec rest = 1.0 - along
  claim ((result - from).square() - (along * along + aside * aside) * span_squared).abs() <= 1e-10
  claim ((to - result).square() - (rest * rest + aside * aside) * span_squared).abs() <= 1e-10

  from + (to - from) * along + (to - from).across() * aside
}

// The joint between two equal bones, in a leg that hangs down.
fn joint(top: Point, bottom: Point, bone: F64, bends_forward: Bool) -> Point {
  proved require is_within(top, 10.0), is_within(bottom, 10.0), 0.1 <= bone <= 0.4
  proved require 0.01 <= (bottom - top).square() <= 3.99 * bone * bone
  claim are_apart(top, result, bone) and are_apart(result, bottom, bone)

  aside = bulge((bottom - top).square(), bone)
  beside(top, bottom, 0.5, if bends_forward { aside } else { -aside })
}

// The short pair's share of the way from the root to the foot.
fn short_share(distance_squared: F64, drop: F64) -> F64 {
  proved require 0.24 <= distance_squared <= 0.985, 0.16 <= drop <= 0.3
  claim 0.0 <= result <= 1.0

  // Neither pair is folded flat, or asked to span more than its two bones.
  claim 0.02 <= result * result * distance_squared <= 0.128
  claim 0.02 <= (1.0 - result) * (1.0 - result) * distance_squared <= 0.408

  distance = distance_squared.sqrt()
  max(drop, distance - straightest_long_pair) / distance
}

// `drop` is the least that the short pair spans. The more it is, the more the long pair folds.
pub fn bend(root: Point, foot: Point, drop: F64, is_fore: Bool) -> Leg {
  proved require is_within(root, 3.0), is_within(foot, 3.0), 0.16 <= drop <= 0.3
  proved require can_reach(root, foot)
  claim identical(result.root, root) and identical(result.foot, foot)
  claim has_true_bones(result)
  claim lies_within(result, 4.0)

  middle = beside(root, foot, short_share((foot - root).square(), drop), 0.0)
  upper = joint(root, middle, short_bone, is_fore)
  lower = joint(middle, foot, long_bone, is_fore)
  Leg { root, upper, middle, lower, foot }
}

// The leg in centimeters, for an animal whose straight legs have this length.
pub fn Leg.scaled(self, length: F64) -> Leg {
  proved require has_true_bones(self), lies_within(self, 4.0), 1.0 <= length <= 160.0
  claim has_bones_for(result, length) and lies_within(result, 700.0)
  claim identical(result.root, @root * length) and identical(result.foot, @foot * length)

  proof scaling_keeps_lengths(@root, @upper, short_bone, length)
  proof scaling_keeps_lengths(@upper, @middle, short_bone, length)
  proof scaling_keeps_lengths(@middle, @lower, long_bone, length)
  proof scaling_keeps_lengths(@lower, @foot, long_bone, length)
  Leg {
    root: @root * length,
    upper: @upper * length,
    middle: @middle * length,
    lower: @lower * length,
    foot: @foot * length,
  }
}
