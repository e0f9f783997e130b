// Draws the grass and the stones, in centimeters, on the ground at y = 0.
import ../rules/ground { Landmark }
import ../rules/run { Run, Tick }

table shape(kind: Landmark) -> Str {
  :tuft    => "M-5 1Q-6-8-13-13Q-4-11-2-4Q-3-14 1-22Q2-12 3-5Q6-12 13-14Q7-8 6 1Z"
  :stone   => "M-10 9Q-10 1-2 1Q8 0 11 9Z"
  :sprout  => "M-2 1Q-3-5-8-8Q-2-8 0-3Q2-10 7-11Q3-5 2 1Z"
  :pebbles => "M-9 14a4 3 0 0 1 8 0ZM2 11a3 3 0 0 1 6 0Z"
}

// A landmark shrinks away over this distance from an edge, so that it doesn't blink out.
const fringe = 20.0

// At full size, the pebbles need this much earth to lie in.
const full_depth = 15.0

// `depth` is how much earth the picture has.
pub view Landmarks(run: Run, tick: Tick, left: F64, right: F64, depth: F64 = full_depth) {
  for i, (kind, x) in ground.landmarks(run, tick, left, right) key i {
    size = min(min(x - left, right - x) / fringe, min(depth / full_depth, 1.0))

    // Rounding could carry a speck over the edge.
    if size < 0.02 { continue }
    <path
      class="landmark-{kind.name}"
      d={shape(kind)}
      transform="translate({x.to_fixed(2)} 0) scale({size.to_fixed(2)})"
    />
  }
}
