// The controls for the drum, and the count of drawings that follows from them.
import ../art/strip { Strip }
import ../rules/drum { Drum, Spin, Travel, fewest_slots, most_slots, narrowest, widest }
import ../rules/facing { Facing }
import ./drum_picture { DrumPicture }
import ./slider { Slider }

fn explanation(drum: Drum) -> Text {
  if drum.drawings() == drum.slots { return "With one for each slot, the herd runs on the spot." }

  difference = if drum.drawings() > drum.slots { "more" } else { "fewer" }
  "With one {difference}, the herd gains a place at each {drum.spin.name} turn."
}

pub view DrumPanel(edit drum: Drum, strip: Strip) {
  <section class="panel drum-panel">
    <h2>"Fit it to a drum"</h2>
    <figure>
      <DrumPicture strip={strip}/>
      <figcaption class="hint">"Drag the drum to turn it by hand."</figcaption>
    </figure>
    <div class="panel">
      <div class="chips" role="group" aria-label="The way that the herd faces">
        <span>"Way"</span>
        for facing in Facing.all {
          <button
            class="small"
            aria-pressed={facing == @drum.facing}
            on.click={@drum.facing = facing}
          >
            {facing.label}
          </button>
        }
      </div>
      <div class="chips" role="group" aria-label="The herd">
        <span>"Herd"</span>
        for travel in Travel.all {
          <button
            class="small"
            aria-pressed={travel == @drum.travel}
            on.click={@drum.travel = travel}
          >
            {travel.label}
          </button>
        }
      </div>
      <div class="chips" role="group" aria-label="The spin, seen from above">
        <span>"Spin"</span>
        for spin in Spin.all {
          <button class="small" aria-pressed={spin == @drum.spin} on.click={@drum.spin = spin}>
            {spin.label}
          </button>
        }
      </div>
      <Slider
        label="Slots"
        amount={@drum.slots}
        low={fewest_slots}
        high={most_slots}
        on.slide={@drum.slots = value}
      />
      <Slider
        label="Width"
        unit=" mm"
        amount={@drum.diameter}
        low={narrowest}
        high={widest}
        on.slide={@drum.diameter = value}
      />
      <p class="count" role="status">
        <strong>"{@drum.drawings()} drawings for {@drum.slots} slots. "</strong> {explanation(
          @drum
        )}
      </p>
      <p class="height muted">
        "On paper, the {if strip.follower is none { "near animal" } else { "leader" }}'s tallest drawing is "
        <strong>"{strip.leaders_height().to_fixed(0)} mm"</strong>
        " high."
      </p>
    </div>
  </section>
}
