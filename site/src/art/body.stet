// Puts flesh on a skeleton. Lengths are in the build's centimeters, at full size, and y points up.
import math { tau }
import ../rules/animal { Animal, Species }
import ../rules/gait { Foot }
import ../rules/leg { Leg, has_bones_for, lies_within, long_bone }
import ../rules/point { Point, are_cm_apart, divides_in_shares, heading }
import ../rules/run { Run, Tick }
import ../rules/skeleton
import ./outline { Frame, Outline, capsule, curve, dot, ribbon }

// How high a species carries its neck and its muzzle, in degrees, and how long its head is.
table carriage(species: Species) -> (F64, F64, F64) {
  :gazelle => (58.0, -24.0, 29.0)
  :stag    => (52.0, -14.0, 35.0)
  :ram     => (42.0, -34.0, 31.0)
  :bison   => (20.0, -58.0, 52.0)
  :horse   => (48.0, -46.0, 48.0)
  :giraffe => (62.0, -24.0, 38.0)
}

// An animal at one moment. In `trunk`, x runs from the hips at 0 to the shoulders at 1, and y from
// the belly at -1 to the top of the back at 1. In `head`, the muzzle is at x = 1.
pub type Body {
  pub readonly animal: Animal,
  pub readonly trunk: Frame,
  neck_base: Point,
  pub readonly head: Frame,
  legs: List<Leg>,
  // This goes from 0 in a walk to 1 in a gallop, as the feet spend less time on the ground.
  pub readonly effort: F64,
  // How far through the stride it is, in radians, for whatever flutters.
  pub readonly phase: F64,
}
  claim @legs.size == 4
  claim every leg in @legs {
    has_bones_for(leg, F64(@animal.legs)) and lies_within(leg, 700.0)
  }

pub fn Body.new(run: Run, tick: Tick) -> Body {
  claim result.animal == run.animal
  claim every foot: Foot {
    identical(result.leg(foot), skeleton.leg_in_cm(run, foot, tick))
  }

  animal = run.animal
  trunk = trunk_frame(animal, skeleton.spine_at(run, tick))
  effort = (F64(64 - run.gait.stance) / 40.0).clamp(0.0, 1.0)

  (neck_degrees, head_degrees, head_length) = carriage(animal.species)
  pitch = trunk.along.degrees()
  neck_base = trunk.at(1.0, 0.1)
  poll = neck_base + heading(neck_degrees - 12.0 * effort + pitch) * F64(animal.neck + 8)
  head = Frame(poll, heading(head_degrees + 10.0 * effort + pitch / 2.0) * head_length)

  legs = Foot.all.map(foot => skeleton.leg_in_cm(run, foot, tick))
  Body { animal, trunk, neck_base, head, legs, effort, phase: tau * F64(tick) / F64(run.period()) }
}

fn half_depth(animal: Animal) -> F64 { 8.0 + 0.08 * F64(animal.legs) + 0.13 * F64(animal.bulk) }

fn trunk_frame(animal: Animal, spine: skeleton.Spine) -> Frame {
  legs = F64(animal.legs)
  along = (spine.shoulders - spine.hips) * legs
  up = along.unit().across()
  Frame { origin: spine.hips * legs - up * (0.09 * legs), along, up: up * half_depth(animal) }
}

pub fn Body.leg(self, foot: Foot) -> Leg { @legs[Int(foot)] }

// Half the depth of the trunk, which sets how thick everything else is.
pub fn Body.girth(self) -> F64 { half_depth(@animal) }

// The height of the withers, in the trunk's frame.
pub fn Body.withers(self) -> F64 { 1.0 + 0.011 * F64(@animal.hump) }

// How far the trunk sticks out past the hips and the shoulders, in its own frame.
pub fn Body.overhang(self) -> F64 { 0.85 * @girth() / F64(@animal.back) }

pub fn Body.torso(self) -> Outline {
  (end, withers) = (@overhang(), @withers())
  waist = -0.45 - 0.004 * F64(@animal.bulk)
  back = @trunk.outline([
    (-end, 0.75),
    (0.05, 1.1),
    (0.45, 0.55 + 0.25 * withers),
    (0.85, withers),
    (1.0 + end * 0.6, withers * 0.8),
  ])
  chest = @trunk.outline([(1.0 + end * 1.1, 0.0), (1.0 + end * 0.7, -0.85), (0.85, -1.12)])
  belly = @trunk.outline([(0.5, -1.0), (0.2, waist), (-end * 0.9, -0.5)])
  back + chest + belly
}

// In this frame, the neck runs from x = 0 to 1, and its crest is toward y = 1.
pub fn Body.neck_frame(self) -> Frame {
  along = @head.at(0.08, -0.05) - @neck_base
  Frame { origin: @neck_base, along, up: along.unit().across() * @girth() }
}

// Half the width of the neck at a share of the way up it, in its own frame.
pub fn Body.neck_width(self, x: F64) -> F64 {
  top = 0.24 * @head.along.length() / @girth()
  top + (0.92 - top) * (1.0 - x).pow(0.4 + F64(@animal.neck) / 70.0)
}

pub fn Body.neck(self) -> Outline {
  frame = @neck_frame()
  crest = [0.4, 1.0, 1.0].map(x => frame.at(x, @neck_width(x)))
  throat = [1.0, 1.0, 0.5, 0.1].map(x => frame.at(x, -@neck_width(x)))
  crest + throat + @trunk.outline([(1.0, -0.8), (0.7, 0.5), (0.85, @withers() * 0.9)])
}

pub fn Body.skull(self) -> Outline {
  brow = @head.outline([(-0.16, -0.08), (-0.08, 0.19), (0.3, 0.21), (0.68, 0.08), (1.0, 0.05)])
  brow + @head.outline([(1.02, -0.16), (0.86, -0.22), (0.56, -0.22), (0.2, -0.38)])
}

pub fn Body.ear(self) -> Outline {
  degrees = @head.along.degrees() + 150.0 + @effort * (16.0 + 6.0 * @phase.sin())
  ribbon(
    curve(@head.at(0.06, 0.08), 19.0, _ => degrees, steps: 4),
    share => 3.4 * (0.5 + 2.6 * share).sin(),
  )
}

pub fn Body.eye(self) -> Outline { dot(@head.at(0.33, 0.04), 1.7) }

// A tail hangs in a walk, and streams out in a gallop. On short legs, it's cut to clear the ground.
pub fn Body.tail_line(self, length: F64) -> List<Point> {
  curve(
    @trunk.at(-@overhang() * 0.55, 0.7),
    min(length, 0.9 * F64(@animal.legs)),
    share => 205.0
      - 50.0 * @effort
      + share * (70.0 - 25.0 * @effort)
      + (6.0 + 14.0 * @effort) * (@phase - 4.0 * share).sin(),
  )
}

// The way that a hoof's top points. It's flat on the ground, and follows the leg in the air.
fn hoof_up(leg: Leg) -> Point {
  standing = 90.0
  along_leg = 90.0 + (leg.foot - leg.lower).across().degrees()
  heading(standing + (along_leg - 20.0 - standing) * min(leg.foot.y / 16.0, 1.0))
}

fn shin_radius(animal: Animal) -> F64 {
  claim 1.8 <= result <= 4.2

  0.3 + 0.115 * half_depth(animal)
}

// A length of leg, with the radius of each end.
data Segment { from: Point, from_radius: F64, to: Point, to_radius: F64 }

fn Segment.new(from: Point, from_radius: F64, to: Point, to_radius: F64) -> Segment {
  Segment { from, from_radius, to, to_radius }
}

// How far down the lowest bone the fetlock is, as a share of it. It's on the bone, or else the shin
// would stretch as the leg leans over a flat hoof.
fn fetlock_share(animal: Animal) -> F64 {
  claim 0.3 <= result <= 0.9

  1.0 - 3.4 * shin_radius(animal) / (long_bone * F64(animal.legs))
}

spec fn has_length(part: Segment, length: F64) -> Bool { are_cm_apart(part.from, part.to, length) }

// The parts of a leg that hang below the trunk, from the top down.
fn Body.segments(self, foot: Foot, thigh: F64) -> List<Segment> {
  // Each has a length that only the build decides.
  spec bone = 0.32 * F64(@animal.legs)
  spec pastern = (1.0 - fetlock_share(@animal)) * bone
  claim result.size == 4
  claim has_length(result[0], 0.7 * bone) and has_length(result[1], bone)
  claim has_length(result[2], fetlock_share(@animal) * bone)
  claim has_length(result[3], 0.6 * pastern)

  // They hang from this foot's own elbow or stifle, and each joins the one above.
  claim identical(result[0].from, @leg(foot).middle)
    and identical(result[1].from, @leg(foot).middle)
  claim identical(result[2].from, result[1].to) and identical(result[3].from, result[2].to)

  (leg, shin) = (@leg(foot), shin_radius(@animal))
  fetlock = leg.lower.toward(leg.foot, fetlock_share(@animal))
  proof divides_in_shares(leg.middle, leg.lower, bone, 0.7)
  proof divides_in_shares(leg.lower, leg.foot, bone, fetlock_share(@animal))
  proof divides_in_shares(fetlock, leg.foot, pastern, 0.6)
  [
    Segment(leg.middle, thigh, leg.middle.toward(leg.lower, 0.7), shin * 1.25),
    Segment(leg.middle, shin, leg.lower, shin * 1.25),
    Segment(leg.lower, shin, fetlock, shin * 0.8),
    Segment(fetlock, shin * 1.05, fetlock.toward(leg.foot, 0.6), shin * 0.9),
  ]
}

pub fn Body.limb(self, foot: Foot) -> List<Outline> {
  (top, thigh) = if foot.is_fore {
    (0.55 * @girth(), 0.29 * @girth())
  } else {
    (0.8 * @girth(), 0.42 * @girth())
  }

  // This muscle covers both of the short bones, so it stretches as they open.
  haunch =
    capsule(@trunk.at(if foot.is_fore { 1.0 } else { 0.02 }, 0.1), top, @leg(foot).middle, thigh)
  [haunch] + @segments(foot, thigh)
    .map(part => capsule(part.from, part.from_radius, part.to, part.to_radius))
}

pub fn Body.hoof(self, foot: Foot) -> Outline {
  leg = @leg(foot)
  frame = Frame(leg.foot, -hoof_up(leg).across() * shin_radius(@animal))
  frame.outline([(-1.2, 0.0), (-1.2, 0.0), (1.7, 0.0), (1.7, 0.0), (1.0, 1.9), (-1.1, 1.7)])
}
