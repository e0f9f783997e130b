// The one clock that every moving picture follows.
import ./rules/drum { Drum, Glimpse }
import ./rules/run { Tick, ticks_per_stride }

const slowdown = 4.0

pub var is_playing = not Window.matches_media("(prefers-reduced-motion: reduce)")
pub var is_slow = false

// Whether a hand is on the drum.
var is_held = false
live is_running = @is_playing and not @is_held

// How many ticks have passed. At full speed, a stride takes a second.
var clock = 0
pub live tick: Tick = @clock.floor_mod(ticks_per_stride)

pub fn toggle() { @is_playing = not @is_playing }
pub fn toggle_slow() { @is_slow = not @is_slow }

// A stride takes one glimpse for each drawing.
fn glimpses_by(ticks: Int, drum: Drum) -> Int {
  (ticks * drum.drawings()).floor_div(ticks_per_stride)
}

pub fn glimpse(drum: Drum) -> Glimpse { glimpses_by(@clock, drum).floor_mod(drum.slots) }

// Stops at the start of the next glimpse.
pub fn step(drum: Drum) {
  @is_playing = false
  @clock = ((glimpses_by(@clock, drum) + 1) * ticks_per_stride).ceil_div(drum.drawings())
}

// The share of the way to the next glimpse. A running drum is only shown at its glimpses, as if
// under a strobe, since it would otherwise be a blur.
pub fn past_glimpse(drum: Drum) -> F64 {
  if @is_running { return 0.0 }

  F64((@clock * drum.drawings()).floor_mod(ticks_per_stride)) / F64(ticks_per_stride)
}

pub fn hold() { @is_held = true }
pub fn let_go() { @is_held = false }

// Turns a drum that's held, clockwise by a share of a turn.
pub fn turn(drum: Drum, turns: F64) {
  if @is_held {
    advance(turns * F64(drum.spin.far_wall * drum.slots) / F64(drum.drawings()))
  }
}

fn advance(strides: F64) {
  @clock += (strides * F64(ticks_per_stride)).round().to_int_clamped()
}

task play {
  run while @is_running

  var last_frame = await Window.next_frame()
  loop {
    now = await Window.next_frame()

    // A hidden tab gets no frames, so a long gap counts as a short one.
    seconds = min(now - last_frame, 100.0) / 1000.0
    advance(if @is_slow { seconds / slowdown } else { seconds })
    last_frame = now
  }
}
