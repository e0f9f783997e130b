// The controls for when the feet fall.
import ../player
import ../rules/design { Design, Role }
import ../rules/gait {
  Foot, Gait, Landing, longest_stance, longest_stride, shortest_stance, shortest_stride,
}
import ../rules/named_gaits { NamedGait, gait_at, haste_of, name_of, top_haste }
import ../rules/run { Run }
import ../rules/runners { Runners }
import ./slider { Slider }
import ./stance_bars { StanceBars }
import ./wording

pub view GaitPanel(edit design: Design, role: Role, runners: Runners) {
  live gait = @design.gait_of(role)

  fn retime(changed: Gait) { @design.set_gait(role, changed) }

  fn land(foot: Foot, landing: Landing) {
    var changed = copy @gait
    changed.set_landing(foot, landing)
    retime(changed)
  }

  <section class="panel gait-panel">
    <header class="row">
      <h2>
        if @design.follower is none { "Time its feet" } else { "Time the {role.name}'s feet" }
      </h2>
      <div class="chips end" role="group" aria-label="Other gaits">
        for named in NamedGait.all if not named_gaits.path.has(named) {
          <GaitButton named={named} gait={@gait} on.choose={retime(value)}/>
        }
      </div>
    </header>
    <div class="haste">
      <div class="chips" role="group" aria-label="Gaits">
        for named in named_gaits.path {
          <GaitButton named={named} gait={@gait} on.choose={retime(value)}/>
        }
      </div>
      <input
        type="range"
        aria-label="From a walk to a gallop"
        aria-valuetext={wording.gait_name(@gait)}
        min="0"
        max={top_haste}
        value={haste_of(@gait)}
        on.input={retime(gait_at(value))}
      />
    </div>
    <div class="footfalls">
      for foot in Foot.all {
        <Footfall foot={foot} run={runners.run_of(role)} on.land={land(foot, value)}/>
      }
    </div>
    <p class="hint">"Drag a dot to change when that foot lands."</p>
    <Slider
      label="Time on the ground"
      unit="%"
      amount={@gait.stance}
      low={shortest_stance}
      high={longest_stance}
      on.slide={retime(Gait { ..@gait, stance: value })}
    />
    <Slider
      label="Stride"
      unit=" cm"
      amount={@gait.wanted_stride}
      low={shortest_stride}
      high={longest_stride}
      on.slide={@design.gait.wanted_stride = value}
    />
    <p class="gait-summary">
      <strong>{wording.gait_name(@gait)}</strong> ", {wording.flight(@gait)}."
    </p>
    <p class="reach" class.warning={runners.shortened_by is not none} role="status">
      if runners.shortened_by is some(culprit) {
        "Shortened to {runners.leader.stride} cm"
        if runners.follower is not none { " by the {culprit.name}'s legs" }
        ". A longer stride needs longer legs, or less time on the ground."
      } else {
        "The stride is within the legs' reach."
      }
    </p>
    if runners.follower is some(follower) {
      <p class="keeping-up" role="status">
        "The follower takes "
        <strong>
          "{if follower.strides == 1 { "one stride" } else { "two strides" }} of {wording.length(follower.own_stride())}"
        </strong>
        " for each of the leader's."
      </p>
    }
  </section>
}

view GaitButton(named: NamedGait, gait: Gait, on.choose: Gait) {
  <button class="small" aria-pressed={name_of(gait) == named} on.click={on.choose(named.gait())}>
    {named.label}
  </button>
}

// The browser's own slider lies over a bar that shows when the foot is down.
view Footfall(foot: Foot, run: Run, on.land: Landing) {
  <label class="slider footfall foot-{foot.name}" class.down={run.is_planted(foot, player.tick)}>
    <span>{foot.label}</span>
    <span class="lane">
      <svg viewBox="0 0 100 10" preserveAspectRatio="none" aria-hidden="true">
        <StanceBars gait={run.gait} foot={foot}/>
        <path class="playhead" d="M {run.percent_at(player.tick)} 0 v 10"/>
      </svg>
      <input
        type="range"
        aria-label={foot.label}
        aria-valuetext="lands {run.gait.landing(foot)}% into the stride"
        min="0"
        max="99"
        value={run.gait.landing(foot)}
        on.input={on.land(value)}
      />
    </span>
    <span class="reading" aria-hidden="true">"{run.gait.landing(foot)}%"</span>
  </label>
}
