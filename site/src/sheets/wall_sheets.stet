// The drum's slotted wall, on two sheets. The second has room for the instructions.
import ../rules/drum { Drum }
import ../rules/measures { Measures, millimeters, rim_height, slot_height, slot_width }
import ../rules/pieces { Piece, left_edge, tooth_height }
import ../views/wording
import ./paper { Paper, Tab }

fn note(drum: Drum) -> Text {
  "{drum.slots} slots for a {drum.diameter} mm drum. This side faces out."
}

pub view FirstWallSheet(drum: Drum, is_inked: Bool) {
  <Paper title="The wall" note={note(drum)}>
    <WallPiece drum={drum} piece={:a} is_inked={is_inked}/>
    <WallPiece drum={drum} piece={:b} is_inked={is_inked}/>
  </Paper>
}

pub view SecondWallSheet(drum: Drum, is_inked: Bool) {
  <Paper title="The rest of the wall" note={note(drum)}>
    <WallPiece drum={drum} piece={:c} is_inked={is_inked}/>
    <text class="title" x="1" y="118">"Putting it together"</text>
    for i, step in wording.assembly(drum) key i {
      <text class="step" x="1" y={128 + 9 * i}>"{i + 1}. {step}"</text>
    }
  </Paper>
}

// A row of teeth, drawn from left to right. They're narrow enough to fold round a curve.
fn teeth(width: F64) -> Text {
  count = (width / 13.0).to_int_clamped(1, 100)
  (third, height) = (width / F64(count) / 3.0, millimeters(tooth_height))
  "l {third} {height} h {third} l {third} {-height} ".repeat(count)
}

view WallPiece(drum: Drum, piece: Piece, is_inked: Bool) {
  live panel_width = millimeters(Measures(drum).panel_width)
  live height = millimeters(Measures(drum).wall_height())
  live width = F64(piece.count(drum.slots)) * @panel_width

  <g
    class="wall-{piece.name}"
    transform="translate({millimeters(left_edge)} {millimeters(piece.wall_top)})"
  >
    if is_inked { <rect class="wall" width={@width} height={@height}/> }
    <path class="cut" d="M {@width} 0 H 0 V {@height} {teeth(@width)}"/>
    <path class="cut fold" d="M 0 {@height} H {@width}"/>
    for panel in 0..piece.count(drum.slots) {
      <rect
        class="cut hole"
        x={(F64(panel) + 0.5) * @panel_width - millimeters(slot_width) / 2.0}
        y={millimeters(rim_height)}
        width={millimeters(slot_width)}
        height={millimeters(slot_height)}
      />
    }
    <Tab piece={piece} x={@width} length={@height}/>
  </g>
}
