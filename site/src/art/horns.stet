// Grows horns from a head. Each style is a line that bends in its own way.
import math { tau }
import ../rules/animal { Horns }
import ../rules/point { Point }
import ./body { Body }
import ./outline { Outline, curve, ribbon }

// The heading at a share of the way to the tip, in degrees from the way that the muzzle points.
fn bearing(horns: Horns, share: F64, length: F64) -> F64 {
  match horns {
    :spears => 140.0 + 0.25 * length * share
    :lyre => 132.0 + 34.0 * (0.9 * tau * share - 0.9).sin()
    :curl => 150.0 + share * (0.6 + 0.4 * share) * (90.0 + 3.6 * length)
    :crescent => 205.0 - 125.0 * share
    :antlers => 178.0 - 80.0 * share
  }
}

fn tapered(line: [Point], radius: F64) -> Outline {
  ribbon(line, share => radius * (1.0 - 0.85 * share * share))
}

// An antler has more tines the longer it is, and they all point forward.
fn tines(beam: [Point], length: F64) -> List<Outline> {
  count = (length / 19.0).to_int_clamped(0, 5)
  List.filled_by(count, i => {
    at = 1 + i * (beam.size - 2) / count
    degrees = (beam[at + 1] - beam[at]).degrees()
    tapered(curve(beam[at], 0.3 * length, share => degrees - 95.0 + 60.0 * share, steps: 4), 1.9)
  })
}

// The far horn leans forward a little, so that it shows.
pub fn horn(body: Body, is_near: Bool) -> List<Outline> {
  if body.animal.horn_length == 0 { return [] }

  (style, length) = (body.animal.horns, F64(body.animal.horn_length))
  (base, lean) = if is_near {
    (body.head.at(0.14, 0.1), 0.0)
  } else {
    (body.head.at(0.26, 0.1), -20.0)
  }

  muzzle = body.head.along.degrees() + lean

  // The first few centimeters are inside the skull.
  line = curve(base, length + 5.0, share => muzzle + bearing(style, share, length), steps: 12)
  match style {
    :antlers => [tapered(line, 2.6)] + tines(line, length)
    :curl => [tapered(line, 2.5 + length / 24.0)]
    :crescent => [tapered(line, 3.4 + length / 50.0)]
    :spears | :lyre => [tapered(line, 2.4)]
  }
}
