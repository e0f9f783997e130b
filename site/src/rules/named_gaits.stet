// The gaits that have names, and the path that leads through them from a walk to a gallop.
import ./gait { Foot, Gait, Landing, Stance, Stride }

// Each landing is counted from the left hind foot's.
pub table NamedGait | label: Str | left_fore: Landing | right_hind: Landing | right_fore: Landing
    | stance: Stance | stride: Stride {
  walk   | "Walk"   | 25 | 50 | 75 | 64 | 120
  trot   | "Trot"   | 50 | 50 | 0  | 42 | 180
  canter | "Canter" | 30 | 30 | 56 | 34 | 230
  gallop | "Gallop" | 38 | 13 | 52 | 24 | 330
  pace   | "Pace"   | 0  | 50 | 50 | 44 | 180
  bound  | "Bound"  | 48 | 3  | 51 | 24 | 320
  pronk  | "Pronk"  | 0  | 0  | 0  | 28 | 150
}

pub fn NamedGait.gait(self) -> Gait {
  Gait {
    left_hind: 0,
    left_fore: @left_fore,
    right_hind: @right_hind,
    right_fore: @right_fore,
    stance: @stance,
    wanted_stride: @stride,
  }
}

// The shorter way round a stride from one landing to another, which is negative if it's backward.
fn shift(from: Int, to: Int) -> Int { (to - from + 50).floor_mod(100) - 50 }

// How far the footfalls are from another gait's, in all, whichever moment each stride begins at.
fn difference(gait: Gait, other: Gait) -> Int {
  Foot.all.sum(
    foot => shift(gait.landing(foot) - gait.left_hind, other.landing(foot) - other.left_hind).abs()
  )
}

// The same gait, led by the other side.
fn mirrored(gait: Gait) -> Gait {
  Gait {
    ..gait,
    left_hind: gait.right_hind,
    left_fore: gait.right_fore,
    right_hind: gait.left_hind,
    right_fore: gait.left_fore,
  }
}

// Footfalls alone don't tell a walk from a run. A walker has each foot down for at least half of
// the stride, and never leaves the ground.
fn could_be_a_walk(gait: Gait) -> Bool { gait.stance >= 50 and gait.flight() == 0 }

// This is wide enough that every gait on the way from a walk to a gallop has a name.
const likeness = 42

pub fn name_of(gait: Gait) -> NamedGait? {
  // Whatever is called a walk has a foot on the ground at every moment.
  claim if result == :walk {
    every percent: Landing {
      any foot: Foot { gait.is_down(foot, percent) }
    }
  }

  candidates = NamedGait.all.filter(named => named != :walk or could_be_a_walk(gait))
  gaps = candidates.map(named => {
    (named, min(difference(gait, named.gait()), difference(mirrored(gait), named.gait())))
  })

  (nearest, gap) = try gaps.min_by(pair => pair.1)
  if gap <= likeness { nearest } else { none }
}

pub const path: List<NamedGait> = [:walk, :trot, :canter, :gallop]
const steps_between = 15
pub const top_haste = 3 * steps_between

// A place on the path, where 0 is a walk.
pub type Haste = Int where 0 <= it <= top_haste

pub fn gait_at(haste: Haste) -> Gait {
  stage = min(haste / steps_between, path.size - 2)
  steps = haste - stage * steps_between
  (from, to) = (path[stage].gait(), path[stage + 1].gait())

  var gait = from
  gait.stance += (to.stance - from.stance) * steps / steps_between
  gait.wanted_stride += (to.wanted_stride - from.wanted_stride) * steps / steps_between
  for foot in Foot.all {
    moved = shift(from.landing(foot), to.landing(foot)) * steps / steps_between
    gait.set_landing(foot, (from.landing(foot) + moved).floor_mod(100))
  }

  gait
}

// The place on the path whose footfalls are most like these.
pub fn haste_of(gait: Gait) -> Haste {
  var best: Haste = 0
  for haste in 1..=top_haste {
    if difference(gait, gait_at(haste)) < difference(gait, gait_at(best)) { best = haste }
  }

  best
}
