// A whole animal, as layers of flat color from the back to the front.
import ../rules/run { Run, Tick }
import ./body { Body }
import ./coats
import ./horns { horn }
import ./outline { Outline }

// The style sheet gives each species a color for each ink.
pub type Ink = coat | shade | pale | dark | horn | black

pub data Layer { ink: Ink, outlines: List<Outline> }

pub fn Layer.new(ink: Ink, take outlines: List<Outline>) -> Layer { Layer { ink, outlines } }

pub type Figure = List<Layer>

pub fn draw(run: Run, tick: Tick) -> Figure {
  body = Body(run, tick)
  far_side: Figure = [
    Layer(:shade, body.limb(:left_hind) + body.limb(:left_fore)),
    Layer(:black, [body.hoof(:left_hind), body.hoof(:left_fore)]),
    Layer(:horn, horn(body, false)),
  ]

  near_legs = body.limb(:right_hind) + body.limb(:right_fore)
  flesh = Layer(:coat, near_legs + [body.torso(), body.neck(), body.skull(), body.ear()])
  details: Figure = [
    Layer(:horn, horn(body, true)),
    Layer(:black, [body.hoof(:right_hind), body.hoof(:right_fore), body.eye()]),
  ]

  far_side + coats.behind(body) + [flesh] + coats.markings(body) + details
}

// The room that some figures take up, above the ground.
pub data Extent { left: F64 = 0.0, right: F64 = 0.0, top: F64 = 0.0 }

pub fn Extent.width(self) -> F64 { @right - @left }
pub fn Extent.middle(self) -> F64 { (@left + @right) / 2.0 }

pub fn extent_of(figures: [Figure]) -> Extent {
  var extent = Extent {}
  for figure in figures {
    for layer in figure {
      for outline in layer.outlines {
        for point in outline {
          extent.left = min(extent.left, point.x)
          extent.right = max(extent.right, point.x)
          extent.top = max(extent.top, point.y)
        }
      }
    }
  }

  extent
}
