// The strip of drawings, in three pieces to cut out.
import ../art/strip { Strip }
import ../rules/measures { millimeters }
import ../rules/pieces { Piece, left_edge }
import ../views/drawings { Backdrop }
import ./paper { Paper, Tab }

pub view StripSheet(strip: Strip) {
  live drum = strip.drum

  <Paper
    title="The strip"
    note="{@drum.drawings()} drawings for a {@drum.diameter} mm drum with {@drum.slots} slots, spun {@drum.spin.name}."
  >
    for piece in Piece.all { <StripPiece strip={strip} piece={piece}/> }
  </Paper>
}

view StripPiece(strip: Strip, piece: Piece) {
  live cells = strip.drum.drawings()
  live width = F64(piece.count(@cells)) * strip.cell_width

  <g
    class="strip-{piece.name}"
    transform="translate({millimeters(left_edge)} {millimeters(piece.strip_top)})"
  >
    <g transform="translate(0 {strip.height})">
      <Backdrop strip={strip} left={0.0} width={@width}/>
    </g>
    for place in 0..piece.count(@cells) {
      drawing = strip.drum.drawing_in(piece.start(@cells) + place)
      x = (F64(place) + 0.5) * strip.cell_width
      <use href="#drawing-{drawing}" x={x} y={strip.height}/>
      <text class="fine centered numeral" x={x} y="-1.2">"{drawing + 1}"</text>
    }
    <path class="cut" d="M {@width} 0 H 0 V {strip.height} H {@width}"/>
    <Tab piece={piece} x={@width} length={strip.height}/>
  </g>
}
