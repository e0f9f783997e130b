// The strip's drawings. Each is defined once, and then used by the previews and the printed sheets
// alike. A drawing's origin is the middle of the bottom of its cell.
import ../art/extent { Extent }
import ../art/layout { earth_height }
import ../art/strip { Strip, distant_figure, tick_of }
import ../rules/design { Role }
import ./beast { Beast }
import ./landmarks { Landmarks }

// The definition of one animal as it is in a drawing, with its own coat and size.
pub fn figure_id(role: Role, drawing: Int) -> HtmlName { "figure-{role.name}-{drawing}" }

pub view Definitions(strip: Strip) {
  <svg class="definitions" aria-hidden="true">
    <defs>
      for drawing, figure in strip.leader.figures key drawing {
        <g id={figure_id(:leader, drawing)}><Beast figure={figure}/></g>
        <Drawing strip={strip} drawing={drawing}/>
      }
      if strip.follower is some(follower) {
        run = follower.poses.run
        for drawing, figure in follower.poses.figures key drawing {
          <g
            id={figure_id(:follower, drawing)}
            class="coat-{run.animal.species.name}"
            transform="scale({run.scale()})"
          >
            <Beast figure={figure}/>
          </g>
        }
      }
    </defs>
  </svg>
}

fn centered(extent: Extent) -> Text { "translate({-extent.middle()} 0)" }

view Drawing(strip: Strip, drawing: Int) {
  live half_cell = strip.cell_width / strip.layout.scale / 2.0

  <g id="drawing-{drawing}" transform="scale({strip.drum.facing.ahead} 1)">
    <use
      class="distant"
      href="#{figure_id(:leader, distant_figure(strip.drum, drawing))}"
      transform="translate({strip.layout.distant_x} {-strip.layout.horizon}) scale({strip.layout.distant_scale}) {centered(strip.leader.extent)}"
    />
    <g
      class="near"
      transform="translate(0 {-earth_height}) scale({strip.layout.scale}) {centered(strip.extent)}"
    >
      <Landmarks
        run={strip.leader.run}
        tick={tick_of(strip.drum, drawing)}
        left={strip.extent.middle() - @half_cell}
        right={strip.extent.middle() + @half_cell}
        depth={earth_height / strip.layout.scale}
      />
      <use class="leader" href="#{figure_id(:leader, drawing)}"/>
      if strip.follower is some(follower) {
        <use class="follower" href="#{figure_id(:follower, drawing)}" x={follower.x}/>
      }
    </g>
  </g>
}

// The sky, the plain and the earth, for a flat length of strip whose bottom is at y = 0.
pub view Backdrop(strip: Strip, left: F64, width: F64) {
  <rect class="sky" x={left} y={-strip.height} width={width} height={strip.height}/>
  <rect
    class="hills"
    x={left}
    y={-strip.layout.horizon}
    width={width}
    height={strip.layout.horizon}
  />
  <rect class="earth" x={left} y={-earth_height} width={width} height={earth_height}/>
}
