// The controls for when the feet fall.
import ../player
import ../rules/gait {
  Foot, Gait, longest_stance, longest_stride, shortest_stance, shortest_stride,
}
import ../rules/named_gaits { NamedGait, gait_at, haste_of, name_of, top_haste }
import ../rules/run { Run }
import ./slider { Slider }
import ./wording

pub view GaitPanel(edit gait: Gait, run: Run) {
  <section class="panel gait-panel">
    <header class="row">
      <h2>"Time its feet"</h2>
      <div class="chips end" role="group" aria-label="Other gaits">
        for named in NamedGait.all if not named_gaits.path.has(named) {
          <GaitButton named={named} gait={edit @gait}/>
        }
      </div>
    </header>
    <div class="haste">
      <div class="chips" role="group" aria-label="Gaits">
        for named in named_gaits.path { <GaitButton named={named} gait={edit @gait}/> }
      </div>
      <input
        type="range"
        aria-label="From a walk to a gallop"
        aria-valuetext={wording.gait_name(@gait)}
        min="0"
        max={top_haste}
        value={haste_of(@gait)}
        on.input={@gait = gait_at(value)}
      />
    </div>
    <div class="footfalls">
      for foot in Foot.all { <Footfall foot={foot} gait={edit @gait} run={run}/> }
    </div>
    <p class="hint">"Drag a dot to change when that foot lands."</p>
    <Slider
      label="Time on the ground"
      unit="%"
      amount={@gait.stance}
      low={shortest_stance}
      high={longest_stance}
      on.slide={@gait.stance = value}
    />
    <Slider
      label="Stride"
      unit=" cm"
      amount={@gait.wanted_stride}
      low={shortest_stride}
      high={longest_stride}
      on.slide={@gait.wanted_stride = value}
    />
    <p class="gait-summary">
      <strong>{wording.gait_name(@gait)}</strong> ", {wording.flight(@gait)}."
    </p>
    <p class="reach" class.warning={run.is_shortened()} role="status">
      if run.is_shortened() {
        "Shortened to {run.stride} cm. A longer stride needs longer legs, or less time on the ground."
      } else {
        "The stride is within the legs' reach."
      }
    </p>
  </section>
}

view GaitButton(named: NamedGait, edit gait: Gait) {
  <button class="small" aria-pressed={name_of(@gait) == named} on.click={@gait = named.gait()}>
    {named.label}
  </button>
}

// The browser's own slider lies over a bar that shows when the foot is down.
view Footfall(foot: Foot, edit gait: Gait, run: Run) {
  <label class="slider footfall foot-{foot.name}" class.down={run.is_planted(foot, player.tick)}>
    <span>{foot.label}</span>
    <span class="lane">
      <svg viewBox="0 0 100 10" preserveAspectRatio="none" aria-hidden="true">
        <StanceBars gait={@gait} foot={foot}/>
        <path class="playhead" d="M {run.percent_at(player.tick)} 0 v 10"/>
      </svg>
      <input
        type="range"
        aria-label={foot.label}
        aria-valuetext="lands {@gait.landing(foot)}% into the stride"
        min="0"
        max="99"
        value={@gait.landing(foot)}
        on.input={@gait.set_landing(foot, value)}
      />
    </span>
    <span class="reading" aria-hidden="true">"{@gait.landing(foot)}%"</span>
  </label>
}

// The bars fit a lane that's 100 wide and 10 high.
pub view StanceBars(gait: Gait, foot: Foot) {
  for i, (start, end) in gait.stance_spans(foot) key i {
    <rect class="stance" x={start} width={end - start} height="10"/>
  }
}
