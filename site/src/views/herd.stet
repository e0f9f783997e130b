// The herd as it looks through the slots: the strip itself, moved on by one slot at each glimpse.
import ../art/strip { Strip }
import ../player
import ./drawings { Backdrop }

pub view Herd(strip: Strip) {
  live glimpse = player.glimpse(strip.drum)

  // One cell is left out of view, where the two ends of the ring meet.
  live width = strip.length() - strip.cell_width

  <figure class="herd">
    <svg
      viewBox="{-@width / 2.0} {-strip.height} {@width} {strip.height}"
      preserveAspectRatio="xMidYMax slice"
      role="img"
      aria-label="The herd"
    >
      <Backdrop strip={strip} left={-@width / 2.0} width={@width}/>
      for cell in 0..strip.drum.drawings() {
        <use
          href="#drawing-{strip.drum.drawing_in(cell)}"
          x={strip.drum.turns_to(cell, @glimpse) * strip.length()}
        />
      }
    </svg>
    <figcaption>"Through the slots"</figcaption>
  </figure>
}
