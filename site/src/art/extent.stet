// Measures figures. Lengths are in centimeters, and y points up.
import ../rules/point { Point }
import ./figure { Figure, Layer }
import ./outline { bottom_and_top, triangles_round }

// The room that some figures take up, above the ground.
pub data Extent { left: F64 = 0.0, right: F64 = 0.0, top: F64 = 0.0 }

pub fn Extent.width(self) -> F64 { @right - @left }
pub fn Extent.middle(self) -> F64 { (@left + @right) / 2.0 }

pub fn Extent.scaled(self, factor: F64) -> Extent {
  Extent { left: @left * factor, right: @right * factor, top: @top * factor }
}

pub fn Extent.moved(self, x: F64) -> Extent {
  Extent { left: @left + x, right: @right + x, top: @top }
}

pub fn Extent.joined(self, other: Extent) -> Extent {
  Extent {
    left: min(@left, other.left),
    right: max(@right, other.right),
    top: max(@top, other.top),
  }
}

// How far it has to be moved to leave this much bare ground between it and one that's ahead.
pub fn Extent.place_behind(self, ahead: Extent, spacing: F64) -> F64 {
  ahead.left - spacing - @right
}

fn visit_outlines(figure: [Layer], visit: fn([Point])) {
  for layer in figure {
    for outline in layer.outlines { visit(outline) }
  }
}

pub fn extent_of(figures: [Figure]) -> Extent {
  var extent = Extent {}
  for figure in figures {
    visit_outlines(figure, outline => {
      for point in outline {
        extent.left = min(extent.left, point.x)
        extent.right = max(extent.right, point.x)
        extent.top = max(extent.top, point.y)
      }
    })
  }

  extent
}

// From a figure's lowest point to its highest, whether or not it's on the ground.
pub fn height_of(figure: [Layer]) -> F64 {
  var bottom = F64.infinity(), top = -F64.infinity()
  visit_outlines(figure, outline => {
    (low, high) = bottom_and_top(outline)
    (bottom, top) = (min(bottom, low), max(top, high))
  })

  top - bottom
}

// Small extents that cover the figures' curves between them, and little else.
pub fn boxes_of(figures: [Figure]) -> List<Extent> {
  var boxes = List<Extent>()
  for figure in figures {
    visit_outlines(figure, outline => {
      for (a, b, c) in triangles_round(outline) {
        boxes.push(Extent {
          left: min(a.x, min(b.x, c.x)),
          right: max(a.x, max(b.x, c.x)),
          top: max(a.y, max(b.y, c.y)),
        })
      }
    })
  }

  boxes
}
