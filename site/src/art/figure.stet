// A whole animal, as layers of flat color from the back to the front.
import ../rules/facing { Facing }
import ../rules/gait { Foot }
import ../rules/run { Run, Tick }
import ./body { Body }
import ./coats
import ./horns { horn }
import ./outline { Outline }

// The style sheet gives each species a color for each ink.
pub type Ink = coat | shade | pale | dark | horn | black

pub data Layer { ink: Ink, outlines: List<Outline> }

pub fn Layer.new(ink: Ink, take outlines: List<Outline>) -> Layer { Layer { ink, outlines } }

pub type Figure = List<Layer>

spec fn holds(layer: Layer, outline: Outline) -> Bool {
  any drawn in layer.outlines { identical(drawn, outline) }
}

spec fn shows(figure: [Layer], outline: Outline) -> Bool {
  any layer in figure { holds(layer, outline) }
}

spec fn shows_in(figure: [Layer], ink: Ink, outline: Outline) -> Bool {
  any layer in figure { layer.ink == ink and holds(layer, outline) }
}

// Whether a foot is on the side that's toward the viewer.
spec fn is_seen(foot: Foot, facing: Facing) -> Bool {
  if facing == :left { foot is :left_hind | :left_fore } else { foot is :right_hind | :right_fore }
}

// Puts the layers in order, and loses no part of the body.
fn stacked(
  take far_side: Figure,
  take behind: Figure,
  take flesh: Layer,
  take markings: Figure,
  take details: Figure,
) -> Figure {
  claim every outline: Outline {
    if shows(far_side, outline) or holds(flesh, outline) or shows(details, outline) {
      shows(result, outline)
    }
  }

  claim every outline: Outline {
    if holds(flesh, outline) { shows_in(result, flesh.ink, outline) }
  }

  claim if far_side.size > 0 { identical(result[0], far_side[0]) }

  far_side + behind + [flesh] + markings + details
}

// The figure is at full size and runs to the right, so whatever shows it scales it by
// `run.scale()`, and mirrors it if it faces left.
pub fn draw(run: Run, tick: Tick, facing: Facing) -> Figure {
  // Nothing is left out: it has four whole legs with their hooves, a trunk, a neck and a head.
  spec posed = Body(run, tick)
  claim every foot: Foot { shows(result, posed.hoof(foot)) }
  claim every foot: Foot {
    every part in posed.limb(foot) { shows(result, part) }
  }

  claim shows(result, posed.torso())
    and shows(result, posed.neck())
    and shows(result, posed.skull())

  // The legs on the side that we see have the coat's color, and the others are darker, at the back.
  claim result.size > 0 and result[0].ink == :shade
  claim every foot: Foot {
    every part in posed.limb(foot) {
      if is_seen(foot, facing) { shows_in(result, :coat, part) } else { holds(result[0], part) }
    }
  }

  body = Body(run, tick)
  [far_hind, far_fore, near_hind, near_fore] = facing.feet()
  far_side: Figure = [
    Layer(:shade, body.limb(far_hind) + body.limb(far_fore)),
    Layer(:black, [body.hoof(far_hind), body.hoof(far_fore)]),
    Layer(:horn, horn(body, false)),
  ]

  near_legs = body.limb(near_hind) + body.limb(near_fore)
  flesh = Layer(:coat, near_legs + [body.torso(), body.neck(), body.skull(), body.ear()])
  details: Figure = [
    Layer(:horn, horn(body, true)),
    Layer(:black, [body.hoof(near_hind), body.hoof(near_fore), body.eye()]),
  ]

  prove holds(far_side[1], body.hoof(far_hind)) and holds(far_side[1], body.hoof(far_fore))
  prove every part in body.limb(far_hind) { holds(far_side[0], part) }
  prove every part in body.limb(far_fore) { holds(far_side[0], part) }
  prove every part in body.limb(near_hind) { holds(flesh, part) }
  prove every part in body.limb(near_fore) { holds(flesh, part) }
  stacked(far_side, coats.behind(body), flesh, coats.markings(body), details)
}
