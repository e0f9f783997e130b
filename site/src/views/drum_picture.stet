// The finished drum, seen from above and in front, in millimeters. Places round it are in turns
// clockwise from the middle of the far wall.
import math { tau }
import ../art/layout { earth_height }
import ../art/strip { Strip }
import ../player
import ../rules/measures { Measures, millimeters, rim_height, slot_width }

// Looking down by 37 degrees foreshortens depths and heights by these shares.
const depth_share = 0.6
const height_share = 0.8

fn place(radius: F64, turns: F64, height: F64) -> Text {
  x = radius * (tau * turns).sin()
  y = -radius * (tau * turns).cos() * depth_share - height * height_share
  "{x.to_fixed(2)} {y.to_fixed(2)}"
}

fn arc(radius: F64, turns: F64, height: F64, is_clockwise: Bool) -> Text {
  "A {radius} {radius * depth_share} 0 0 {if is_clockwise { 1 } else { 0 }} {place(radius, turns, height)}"
}

// A patch of the wall, of up to half a turn.
fn patch(radius: F64, from: F64, to: F64, bottom: F64, top: F64) -> Text {
  "M {place(radius, from, bottom)} {arc(radius, to, bottom, true)}"
    + " L {place(radius, to, top)} {arc(radius, from, top, false)} Z"
}

// Stands a flat drawing against the wall.
fn against_wall(radius: F64, turns: F64) -> Text {
  (across, down) = ((tau * turns).cos(), (tau * turns).sin() * depth_share)
  "matrix({across} {down} 0 {height_share} {place(radius, turns, 0.0)})"
}

fn is_far(turns: F64) -> Bool { (tau * turns).cos() > 0.0 }

pub view DrumPicture(strip: Strip) {
  live radius = strip.length() / tau
  live top = millimeters(Measures(strip.drum).wall_height())
  live rim_y = -@top * height_share
  live depth = @radius * depth_share

  // How far the drum has turned since the last glimpse.
  live extra =
    player.past_glimpse(strip.drum) * F64(strip.drum.spin.far_wall) / F64(strip.drum.slots)

  // This is 1 if the far wall was grabbed, and -1 for the near one, which goes the other way.
  var grip = 1.0

  <svg
    class="drum"
    viewBox="{-1.04 * @radius} {@rim_y - @depth - 3.0} {2.08 * @radius} {2.0 * @depth - @rim_y + 10.0}"
    role="img"
    aria-label="The drum"
    on.pointerdown={
      if event.button != 0 { return }
      @grip = if event.y < event.height / 2.0 { 1.0 } else { -1.0 }
      player.hold()
    }
    on.pointermove={player.turn(strip.drum, @grip * event.dx * 2.08 / (tau * event.width))}
    on.pointerup={player.let_go()}
    on.pointercancel={player.let_go()}
  >
    <clipPath id="opening"><ellipse cy={@rim_y} rx={@radius} ry={@depth}/></clipPath>
    <ellipse class="drum-shadow" cy="6" rx={@radius} ry={@depth}/>
    <g clip-path="url(#opening)">
      <path class="wall inside" d={patch(@radius, -0.25, 0.25, 0.0, @top)}/>
      <ellipse class="floor" rx={@radius} ry={@depth + 0.5}/>
      <ellipse class="pin" rx="4" ry={4.0 * depth_share}/>
      <Lining strip={strip} radius={@radius} extra={@extra}/>
    </g>
    <path class="wall" d={patch(@radius, 0.25, 0.75, 0.0, @top)}/>
    for slot in 0..strip.drum.slots {
      turns = 0.5 + F64(slot) / F64(strip.drum.slots) + @extra
      half = millimeters(slot_width) / strip.length() / 2.0
      <path
        class="slot"
        d={patch(@radius, turns - half, turns + half, strip.height, @top - millimeters(rim_height))}
      />
    }
    <ellipse class="trim" cy={@rim_y} rx={@radius} ry={@depth}/>
    <SpinArrow radius={@radius} height={strip.height / 2.0} way={F64(strip.drum.spin.far_wall)}/>
  </svg>
}

// The half of the strip that faces the viewer.
view Lining(strip: Strip, radius: F64, extra: F64) {
  live glimpse = player.glimpse(strip.drum)

  <path class="sky" d={patch(radius, -0.25, 0.25, 0.0, strip.height)}/>
  <path class="hills" d={patch(radius, -0.25, 0.25, 0.0, strip.layout.horizon)}/>
  <path class="earth" d={patch(radius, -0.25, 0.25, 0.0, earth_height)}/>
  for cell in 0..strip.drum.drawings() {
    turns = strip.drum.turns_to(cell, @glimpse) + extra
    if is_far(turns) {
      <use href="#drawing-{strip.drum.drawing_in(cell)}" transform={against_wall(radius, turns)}/>
    }
  }
}

view SpinArrow(radius: F64, height: F64, way: F64) {
  live tip = 0.5 + 0.05 * way
  live barb = 0.5 + 0.038 * way

  <path
    class="trim shaft"
    d="M {place(radius, 1.0 - @tip, height)} {arc(radius, @tip, height, way > 0.0)}"
  />
  <path
    class="trim"
    d="M {place(radius, @barb, height + 5.0)} {place(radius, @tip, height)} {place(radius, @barb, height - 5.0)}"
  />
}
