// The drum's round base, with an arrow that shows which way to spin it.
import ../rules/drum { Drum }
import ../rules/measures { Measures, millimeters }
import ../rules/pieces { base_top }
import ./paper { Paper }

pub view BaseSheet(drum: Drum) {
  live radius = millimeters(Measures(drum).base_diameter) / 2.0

  <Paper title="The base" note="For a {drum.diameter} mm drum. This side faces up.">
    <g transform="translate({paper.width / 2.0} {millimeters(base_top) + @radius})">
      <circle class="cut base" r={@radius}/>
      <path class="cut" d="M -4 0 H 4 M 0 -4 V 4"/>
      <text class="fine centered" y="9">"Pin"</text>

      // The arrow is drawn clockwise, and mirrored for the other spin.
      <path
        class="trim"
        transform="scale({drum.spin.far_wall} 1)"
        d="M -30 30 A 42.4 42.4 0 1 1 30 30 m 1.5 -8 l -1.5 8 l 8 -1.5"
      />
      <text class="title centered" y="-14">"Spin {drum.spin.name}"</text>
    </g>
  </Paper>
}
