// When each foot lands, how long it stays down, and how far the animal would like to go.
import json { Json }

pub table Foot | label: Str   | is_fore: Bool | is_left: Bool {
  left_hind    | "Left hind"  | false         | true
  left_fore    | "Left fore"  | true          | true
  right_hind   | "Right hind" | false         | false
  right_fore   | "Right fore" | true          | false
}

// These two are percentages of the time that a stride takes.
pub type Landing = Int where 0 <= it < 100
pub const shortest_stance = 20
pub const longest_stance = 80
pub type Stance = Int where shortest_stance <= it <= longest_stance

// In centimeters, from one print of a foot to its next.
pub const shortest_stride = 60
pub const longest_stride = 450
pub type Stride = Int where shortest_stride <= it <= longest_stride

pub data Gait {
  left_hind: Landing,
  left_fore: Landing,
  right_hind: Landing,
  right_fore: Landing,
  stance: Stance,
  wanted_stride: Stride,
}

pub Gait is Json

// A gait without a stride, for an animal that takes its stride from the herd.
pub data Timing {
  left_hind: Landing,
  left_fore: Landing,
  right_hind: Landing,
  right_fore: Landing,
  stance: Stance,
}

pub Timing is Json

pub fn Gait.timing(self) -> Timing {
  claim result.gait(@wanted_stride) == self

  Timing {
    left_hind: @left_hind,
    left_fore: @left_fore,
    right_hind: @right_hind,
    right_fore: @right_fore,
    stance: @stance,
  }
}

pub fn Timing.gait(self, wanted_stride: Stride) -> Gait {
  Gait {
    left_hind: @left_hind,
    left_fore: @left_fore,
    right_hind: @right_hind,
    right_fore: @right_fore,
    stance: @stance,
    wanted_stride,
  }
}

pub fn Gait.landing(self, foot: Foot) -> Landing {
  match foot {
    :left_hind => @left_hind
    :left_fore => @left_fore
    :right_hind => @right_hind
    :right_fore => @right_fore
  }
}

pub fn Gait.set_landing(edit self, foot: Foot, landing: Landing) {
  claim every other: Foot {
    @landing(other) == if other == foot { landing } else { (old self).landing(other) }
  }

  match foot {
    :left_hind => @left_hind = landing
    :left_fore => @left_fore = landing
    :right_hind => @right_hind = landing
    :right_fore => @right_fore = landing
  }
}

pub fn Gait.is_down(self, foot: Foot, percent: Landing) -> Bool {
  (percent - @landing(foot)).floor_mod(100) < @stance
}

// How many strides an animal takes in each of the herd's.
pub type Strides = Int where 1 <= it <= 2

// The parts of some strides for which a foot is down, each as its start and its end. There's one
// more if the foot is still down when the next stride begins.
pub fn Gait.stance_spans(self, foot: Foot, strides: Strides = 1) -> List<(Int, Int)> {
  claim every percent in 0..100 * strides {
    @is_down(foot, percent % 100) == any span in result { span.0 <= percent < span.1 }
  }

  start: Int = @landing(foot)
  end = start + @stance
  match (strides, end > 100) {
    (1, false) => [(start, end)]
    (1, true) => [(0, end - 100), (start, 100)]
    (_, false) => [(start, end), (start + 100, end + 100)]
    (_, true) => [(0, end - 100), (start, end), (start + 100, 200)]
  }
}

// For what percentage of a stride no foot is down.
pub fn Gait.flight(self) -> Int {
  claim (result == 0) == every percent: Landing {
    any foot: Foot { @is_down(foot, percent) }
  }

  var total = 0
  for percent in 0..100 {
    if not Foot.all.any(foot => @is_down(foot, percent)) { total += 1 }
  }

  total
}
