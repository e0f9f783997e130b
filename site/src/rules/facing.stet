// Which way the herd faces, and so which side of it we see. An animal is always worked out running
// to the right, and a view mirrors it to face left.
import ./gait { Foot }

// `ahead` is 1 if the animals' heads are to the viewer's right.
pub table Facing | label: Str    | ahead: Int {
  left           | "Faces left"  | -1
  right          | "Faces right" | 1
}

// An animal that faces left shows its left side.
pub fn Facing.is_near(self, foot: Foot) -> Bool { foot.is_left == (self == :left) }

// The feet in the order that they're drawn: the far hind and fore, and then the near ones.
pub fn Facing.feet(self) -> [Foot; 4] {
  match self {
    :left => [:right_hind, :right_fore, :left_hind, :left_fore]
    :right => [:left_hind, :left_fore, :right_hind, :right_fore]
  }
}
