// What the printed sheets have in common. Their unit is the millimeter.
import ../rules/measures { millimeters }
import ../rules/pieces { Piece, sheet_height, sheet_width, tab_width }

pub const width = millimeters(sheet_width)
pub const height = millimeters(sheet_height)

// The ruler shows whether a printer has shrunk the sheet.
pub view Paper(title: Str, note: Str, children: view()) {
  <svg
    class="paper"
    viewBox="0 0 {width} {height}"
    width="{width}mm"
    height="{height}mm"
    role="img"
    aria-label="{title}. {note}"
  >
    <text x="1" y="7">
      <tspan class="title">{title}</tspan> <tspan class="note" dx="3">{note}</tspan>
    </text>
    <path class="cut ruler" d="M {width - 51.0} 5 v 2 h 50 v -2"/>
    <text class="fine centered" x={width - 26.0} y="5.5">"This should measure 50 mm"</text>
    children()
  </svg>
}

// The tab at the right end of a piece, whose top is at y = 0.
pub view Tab(piece: Piece, x: F64, length: F64) {
  live across = millimeters(tab_width)

  <path class="cut seam" d="M {x} 0 v {length}"/>
  <path class="cut" d="M {x} 0 l {@across} 3 v {length - 6.0} l {-@across} 3"/>
  <text class="fine centered tab-words" transform="translate({x + 3.0} {length / 2.0}) rotate(90)">
    "{piece.letter}: glue behind {piece.next().letter}"
  </text>
}
