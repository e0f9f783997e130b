// The drawings of one stride, scaled to fit their cells. Lengths on the strip are in millimeters.
// A cell is laid out facing right, and is mirrored as a whole if the herd faces left.
import ../rules/drum { Drum }
import ../rules/measures { Measures, millimeters }
import ../rules/run { Run, Tick, ticks_per_stride }
import ../rules/runners { Runners }
import ./extent { Extent, boxes_of, extent_of, height_of }
import ./figure { Figure }
import ./layout { Cell, Layout, is_large_enough, keeps_apart }

// One animal in each of the drawings. The figures are at full size, and `extent` is at its own.
pub data Poses { run: Run, figures: List<Figure>, extent: Extent }
  where -1000.0 <= extent.left <= 0.0 <= extent.right <= 1000.0 and 0.0 <= extent.top <= 1000.0

// The middle of the follower's back is `x` centimeters ahead of the leader's, which is negative.
pub data Following { poses: Poses, x: F64 }

// `extent` is the room that the leader and any follower take up together.
pub type Strip {
  pub readonly drum: Drum,
  pub readonly leader: Poses,
  pub readonly follower: Following?,
  pub readonly extent: Extent,
  pub readonly cell_width: F64,
  pub readonly height: F64,
  pub readonly layout: Layout,
}
  // Each drawing has the animals at its own moment of the stride, whichever way the drum spins,
  // and shows the same side of them all.
  claim has_each_moment(@leader, @drum)
  claim if @follower is some(follower) { has_each_moment(follower.poses, @drum) }
  // Its cells have the size that's proved to fit the drum.
  claim @cell_width == millimeters(Measures(@drum).cell_width)
  claim @height == millimeters(Measures(@drum).strip_height)
  // The distant animal is apart from the near ones, whichever of the figures each of them is.
  claim keeps_apart(cell_for(@cell_width, @height, @leader, @follower), @layout)
  // The follower is on the leader's ground, and wholly behind it.
  claim if @follower is some(Following { poses, x }) {
    poses.run.stride == @leader.run.stride
      and (@leader.extent.left - (x + poses.extent.right)) * @layout.scale >= 0.55
  }
  // The pair is large enough for its own length, which leaves out the ground between the two.
  claim if @follower is some(Following { poses, .. }) {
    is_large_enough(
      @cell_width,
      @height,
      @leader.extent.width() + poses.extent.width(),
      max(@leader.extent.top, poses.extent.top),
      @layout.scale,
    )
  }

spec fn has_each_moment(poses: Poses, drum: Drum) -> Bool {
  poses.figures.size == drum.drawings() and every drawing in 0..poses.figures.size {
    identical(poses.figures[drawing], figure.draw(poses.run, tick_of(drum, drawing), drum.facing))
  }
}

// The moment of the stride that a drawing shows.
pub fn tick_of(drum: Drum, drawing: Int) -> Tick {
  require 0 <= drawing < drum.drawings()

  drawing * ticks_per_stride / drum.drawings()
}

// Which figure a drawing has in the distance. It's a third of a stride ahead, so that the herd
// isn't in step.
pub fn distant_figure(drum: Drum, drawing: Int) -> Int {
  require 0 <= drawing < drum.drawings()
  claim 0 <= result < drum.drawings() and result != drawing

  (drawing + drum.drawings() / 3) % drum.drawings()
}

// Whether one figure is later than another by a drawing's share of the stride, to within a tick.
spec fn is_a_step_on(drum: Drum, earlier: Int, later: Int) -> Bool {
  elapsed = (tick_of(drum, later) - tick_of(drum, earlier) + ticks_per_stride) % ticks_per_stride
  (elapsed * drum.drawings() - ticks_per_stride).abs() < drum.drawings()
}

// From each drawing to the next, and from the last to the first, the leader and the distant animal
// each take an even step on.
pub proof fn both_animals_run_forward(drum: Drum, drawing: Int, next: Int) {
  require 0 <= drawing < drum.drawings() and next == (drawing + 1) % drum.drawings()
  claim is_a_step_on(drum, drawing, next)
  claim is_a_step_on(drum, distant_figure(drum, drawing), distant_figure(drum, next))
}

fn Poses.new(run: Run, drum: Drum) -> Poses {
  claim result.run == run and has_each_moment(result, drum)

  figures = List.filled_by(
    drum.drawings(),
    drawing => figure.draw(run, tick_of(drum, drawing), drum.facing),
  )
  extent = extent_of(figures).scaled(run.scale())
  Poses { run, figures, extent }
}

// Puts a follower behind its leader, in a cell of this width and height.
fn Following.new(take poses: Poses, ahead: Extent, width: F64, height: F64) -> Following {
  own = poses.extent
  spacing = layout.spacing(width, height, ahead.width() + own.width(), max(ahead.top, own.top))
  Following { poses, x: own.place_behind(ahead, spacing) }
}

fn cell_for(width: F64, height: F64, leader: Poses, follower: Following?) -> Cell {
  // It leaves out no box of either animal.
  claim result.width == width and result.height == height and result.leader == leader.extent
  claim every box in boxes_of(leader.figures) { result.boxes.has(box) }
  claim if follower is some(Following { poses, x }) {
    every box in boxes_of(poses.figures) {
      result.boxes.has(box.scaled(poses.run.scale()).moved(x))
    }
  }

  var extent = leader.extent, nose_to_tail = leader.extent.width()
  var boxes = boxes_of(leader.figures)
  if follower is some(Following { poses, x }) {
    extent = extent.joined(poses.extent.moved(x))
    nose_to_tail += poses.extent.width()
    boxes += boxes_of(poses.figures).map(box => box.scaled(poses.run.scale()).moved(x))
  }

  // allow(slow-guard): Checking the boxes once costs far less than finding them.
  Cell {
    width,
    height,
    extent,
    nose_to_tail,
    leader: leader.extent,
    boxes,
    legs: leader.run.animal.legs,
  }
}

pub fn Strip.new(runners: Runners, drum: Drum) -> Strip {
  claim result.leader.run == runners.leader and result.drum == drum
  claim result.follower?.poses.run == runners.follower

  sizes = Measures(drum)
  (cell_width, height) = (millimeters(sizes.cell_width), millimeters(sizes.strip_height))
  leader = Poses(runners.leader, drum)
  follower =
    runners.follower.map(run => Following(Poses(run, drum), leader.extent, cell_width, height))
  cell = cell_for(cell_width, height, leader, follower)
  arranged = Layout(cell)
  if follower is some(behind) {
    proof layout.spacing_is_enough(cell, behind.poses.extent, arranged.scale)
  }

  Strip { drum, leader, follower, extent: cell.extent, cell_width, height, layout: arranged }
}

pub fn Strip.length(self) -> F64 { @cell_width * F64(@drum.drawings()) }

// The height on paper of the leader's tallest drawing.
pub fn Strip.leaders_height(self) -> F64 {
  tallest =
    @leader.figures.map(layers => height_of(layers)).max() else panic("a strip has drawings")
  tallest * @layout.scale
}
