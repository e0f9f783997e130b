// The leader and any follower, large and moving smoothly, with the buttons that play them.
import icons { Icon }
import ../art/body { Body }
import ../art/extent { Extent, extent_of }
import ../art/figure
import ../art/outline { coordinates }
import ../player
import ../rules/facing { Facing }
import ../rules/ground
import ../rules/run { Run }
import ../rules/runners { Runners }
import ./beast { Beast }
import ./landmarks { Landmarks }

// The picture's width over its height. style.css has this number too, to work out how much of a
// phone's screen the stage covers, so change both together.
const aspect_ratio = 2.2

// The view only draws back for a large animal, so that most changes of build show at one scale.
fn view_height(extent: Extent) -> F64 { max(240.0, max(extent.top * 1.17, extent.width() * 0.5)) }

// An animal can reach a dozen centimeters further between the moments that are measured, so the
// follower stays this far back.
const spacing = 35.0

// It takes the same room from either side.
fn room_for(run: Run) -> Extent {
  extent_of(List.filled_by(8, i => figure.draw(run, i * run.period() / 8, :right)))
    .scaled(run.scale())
}

// The middle of the follower's back is `x` centimeters ahead of the leader's, which is negative.
data Following { run: Run, x: F64 }

// `extent` is the room that the leader and any follower take up together.
data Lineup { extent: Extent, follower: Following? = none }

fn Lineup.new(runners: Runners) -> Lineup {
  ahead = room_for(runners.leader)
  run = runners.follower else return Lineup { extent: ahead }
  behind = room_for(run)
  x = behind.place_behind(ahead, spacing)
  Lineup { extent: ahead.joined(behind.moved(x)), follower: Following { run, x } }
}

fn description(runners: Runners) -> Text {
  leader = runners.leader.animal.species.name
  follower = runners.follower else return "One {leader} on the move"
  "A {leader} on the move, with a {follower.animal.species.name} behind it"
}

// The scene is laid out facing right, and is mirrored as a whole if the herd faces left.
pub view Stage(runners: Runners, facing: Facing, on.step) {
  var shows_bones = false
  live lineup = Lineup(runners)
  live extent = @lineup.extent
  live height = view_height(@extent)
  live width = @height * aspect_ratio
  live left = @extent.middle() - @width / 2.0

  <div class="stage">
    <svg
      viewBox="{F64(facing.ahead) * @extent.middle() - @width / 2.0} {-0.89 * @height} {@width} {@height}"
      role="img"
      aria-label={description(runners)}
    >
      <g class="scene" transform="scale({facing.ahead} 1)">
        <circle class="sun" cx={@left + 0.84 * @width} cy={-0.64 * @height} r={0.13 * @height}/>
        <path
          class="hills"
          transform="translate({@left} 0) scale({@width / 100.0})"
          d="M0 0V-8Q12-16 27-9T55-7T82-10T100-7V0Z"
        />
        <rect class="earth" x={@left} width={@width} height={@height}/>
        <Prints run={runners.leader} facing={facing} left={@left - 10.0}/>
        if @lineup.follower is some(Following { run, x }) {
          <g class="trail" transform="translate({x} 0)">
            <Prints run={run} facing={facing} left={@left - x - 10.0}/>
          </g>
        }
        <Landmarks
          run={runners.leader}
          tick={player.tick}
          left={@left - 40.0}
          right={@left + @width + 40.0}
        />
        <g class="leader">
          <Runner run={runners.leader} facing={facing} shows_bones={@shows_bones}/>
        </g>
        if @lineup.follower is some(Following { run, x }) {
          <g
            class="follower coat-{run.animal.species.name}"
            transform="translate({x} 0) scale({run.scale()})"
          >
            <Runner run={run} facing={facing} shows_bones={@shows_bones}/>
          </g>
        }
      </g>
    </svg>
    <div class="row">
      <button class="small play" on.click={player.toggle()}>
        if player.is_playing {
          <Icon name={icons.pause}/> "Pause"
        } else {
          <Icon name={icons.play}/> "Play"
        }
      </button>
      <button class="small ghost" on.click={on.step()}>
        <Icon name={icons.step_forward}/> "Step"
      </button>
      <button class="small ghost end" aria-pressed={player.is_slow} on.click={player.toggle_slow()}>
        <Icon name={icons.snail}/> "Slow"
      </button>
      <button
        class="small ghost"
        aria-pressed={@shows_bones}
        on.click={@shows_bones = not @shows_bones}
      >
        <Icon name={icons.bone}/> "Bones"
      </button>
    </div>
  </div>
}

view Runner(run: Run, facing: Facing, shows_bones: Bool) {
  <g class="beast" class.faint={shows_bones}>
    <Beast figure={figure.draw(run, player.tick, facing)}/>
  </g>
  if shows_bones { <Bones body={Body(run, player.tick)} facing={facing}/> }
}

view Prints(run: Run, facing: Facing, left: F64) {
  for foot in facing.feet() {
    for age, x in ground.prints_behind(run, foot, player.tick, left) key age {
      <ellipse
        class="print foot-{foot.name}"
        class.latest={age == 0}
        cx={x}
        cy={if facing.is_near(foot) { 3.0 } else { 1.5 }}
        rx={6.5 * run.scale()}
        ry="1.8"
      />
    }
  }
}

view Bones(body: Body, facing: Facing) {
  <path
    class="bones spine"
    d="M {coordinates(body.leg(:left_hind).root)} {coordinates(body.leg(:left_fore).root)}"
  />
  for foot in facing.feet() {
    joints = body.leg(foot).joints()
    <path class="bones foot-{foot.name}" d="M {joints.map(coordinates).join(" ")}"/>
    for i, joint in joints key i {
      <circle class="joint foot-{foot.name}" cx={joint.x} cy={-joint.y} r="2.2"/>
    }
  }
}
