// A chart of where one animal's feet land, and when.
import ../art/extent { Extent }
import ../art/strip { Poses, tick_of }
import ../rules/design { Role }
import ../rules/drum { Drum }
import ../rules/gait { Foot }
import ../rules/ground
import ../rules/run { Run, ticks_per_stride }
import ../views/drawings { figure_id }
import ../views/stance_bars { StanceBars }
import ../views/wording
import ./paper { Paper }

const left = 24.0
const width = 222.0

// `shortened_by` is whose legs shortened the herd's stride, which only the leader's chart mentions.
pub view FootprintSheet(poses: Poses, role: Role, drum: Drum, shortened_by: Role? = none) {
  live gait = poses.run.gait
  live whose = if role == :leader { poses.run.animal.species.label } else { "The follower's" }

  <Paper title="{@whose} tracks" note="{wording.gait_name(@gait)}, {wording.flight(@gait)}.">
    <g transform="translate({left} 52)">
      <Track run={poses.run} role={role} shortened_by={shortened_by}/>
    </g>
    <g transform="translate({left} 136)"><FeetDown poses={poses} role={role} drum={drum}/></g>
  </Paper>
}

// Seen from above, the left feet are at the top. Each has its own line, so no print hides another.
table line_of(foot: Foot) -> F64 {
  :left_hind  => -15.0
  :left_fore  => -6.0
  :right_fore => 6.0
  :right_hind => 15.0
}

const cloven_hoof = "M-3.5-.4Q-4.5-4-1-3.4T4.5-.6ZM-3.5 .4Q-4.5 4-1 3.4T4.5 .6Z"
const whole_hoof = "M-3.5-2.6C6.5-7.5 6.5 7.5-3.5 2.6V1.2L0 0L-3.5-1.2Z"

view Track(run: Run, role: Role, shortened_by: Role?) {
  // It shows at least two of the herd's strides, so both animals' charts have one scale.
  live meters = (2 * run.stride).ceil_div(100)
  live scale = width / F64(100 * @meters)
  live stride = run.own_stride() * @scale
  live hoof = if run.animal.species == :horse { whole_hoof } else { cloven_hoof }

  <rect class="sky" x="-6" y="-23" width={width + 12.0} height="46" rx="2"/>
  <path class="cut bracket" d="M 0 -24 v -3 h {@stride} v 3"/>
  <text class="stride" y="-29">
    "One stride is {wording.length(run.own_stride())}"
    if role == :follower {
      if run.strides == 1 { ", the same as the leader's" } else { ", half of the leader's" }
    } else if shortened_by is not none {
      ", shortened from {run.gait.wanted_stride} cm"
    }
  </text>
  for foot in Foot.all {
    <g class="track foot-{foot.name}" transform="translate(0 {line_of(foot)})">
      <text x={1.0 - left} y="1.2">{foot.label}</text>
      for i, x in ground.track(run, foot, 100 * @meters) key i {
        <path class="print" d={@hoof} transform="translate({x * @scale} 0)"/>
      }
    </g>
  }
  for decimeter in 0..=10 * @meters {
    x = F64(10 * decimeter) * @scale
    is_meter = decimeter % 10 == 0
    <path class="cut" d="M {x} 24 v {if is_meter { 4 } else { 2 }}"/>
    if is_meter {
      <text class="centered meter" x={x} y="32">"{decimeter / 10} m"</text>
    }
  }
}

fn figure_scale(extent: Extent, drum: Drum) -> F64 {
  fitting = min(width / F64(drum.drawings()) / extent.width(), 25.0 / extent.top)

  // Facing left, the first one has its head in the margin, which a long neck could overshoot.
  if drum.facing == :left { min(fitting, (left - 1.0) / extent.right) } else { fitting }
}

// Each drawing stands over its moment in the herd's stride.
view FeetDown(poses: Poses, role: Role, drum: Drum) {
  live scale = figure_scale(poses.extent, drum)

  <text class="title" x={1.0 - left} y="-36">"Which feet are down in each drawing"</text>
  for row, foot in Foot.all key row {
    <g class="timing foot-{foot.name}" transform="translate(0 {10 * row})">
      <text x={1.0 - left} y="5.2">{foot.label}</text>
      <rect class="sky" width={width} height="8"/>
      <g transform="scale({width / F64(100 * poses.run.strides)} 0.8)">
        <StanceBars gait={poses.run.gait} foot={foot} strides={poses.run.strides}/>
      </g>
    </g>
  }
  for drawing in 0..drum.drawings() {
    x = width * F64(tick_of(drum, drawing)) / F64(ticks_per_stride)
    <use
      href="#{figure_id(role, drawing)}"
      transform="translate({x} -5) scale({F64(drum.facing.ahead) * @scale} {@scale})"
    />
    <path class="cut" d="M {x} -3 v 44"/>
    <text class="centered" x={x} y="45.5">"{drawing + 1}"</text>
  }
}
