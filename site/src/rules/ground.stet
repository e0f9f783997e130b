// What lies on the ground, and shows how it moves. Places are in centimeters ahead of the middle of
// the animal's back.
import ./gait { Foot }
import ./run { Run, Tick, centimeters, micrometers_per_cm }

// This many of the herd's shortest strides cover the widest picture, on each side of an animal.
const strides_in_view = 16

// `percent` is how far along a stride the landmark lies.
pub table Landmark | percent: Int {
  tuft             | 0
  stone            | 55
  sprout           | 30
  pebbles          | 80
}

// A strip is a loop, so its ground has to repeat with each stride. The landmarks within a stride
// all differ, or the eye could take one for the next, and see the ground go the wrong way.
pub fn landmarks(run: Run, tick: Tick, left: F64, right: F64) -> List<(Landmark, F64)> {
  kinds = Landmark.all[..min(run.stride / 50, Landmark.all.size)]
  var found = List<(Landmark, F64)>()
  for number in -strides_in_view..=strides_in_view {
    for kind in kinds {
      start = run.stride * micrometers_per_cm * (100 * number + kind.percent) / 100
      x = centimeters(start - run.traveled(tick))
      if left < x < right { found.push((kind, x)) }
    }
  }

  found
}

// The prints that a foot has made so far, from the latest back to `left`.
pub fn prints_behind(run: Run, foot: Foot, tick: Tick, left: F64) -> List<F64> {
  latest = centimeters(run.print_under(foot, tick) - run.traveled(tick))
  List
    .filled_by(strides_in_view * run.strides, age => latest - F64(age) * run.own_stride())
    .filter(x => x > left)
}

// All of a foot's prints on a length of track, in centimeters from a print of the left hind foot.
pub fn track(run: Run, foot: Foot, length: Int) -> List<F64> {
  ahead = run.footprint(foot, 0) - run.footprint(:left_hind, 0)
  first = centimeters(ahead.floor_mod(run.stride * run.period()))
  prints = List.filled_by(
    length * run.strides / run.stride + 1,
    number => first + F64(number) * run.own_stride(),
  )
  prints.filter(x => x <= F64(length))
}
