// What tells the species apart: their tails, manes and markings.
import math { pi }
import ./body { Body }
import ./figure { Layer }
import ./outline { Frame, Outline, capsule, curve, dot, ribbon }

// What's drawn behind the body.
pub fn behind(body: Body) -> List<Layer> {
  match body.animal.species {
    :gazelle => [Layer(:dark, [plume(body, 28.0, 3.0)])]
    :stag => [Layer(:pale, [plume(body, 26.0, 5.0)])]
    :ram => [Layer(:pale, [plume(body, 28.0, 5.5)])]
    :bison => [Layer(:dark, tassel(body, 52.0) + [beard(body)])]
    :horse => [Layer(:dark, [plume(body, 76.0, 9.0)] + mane(body, 22.0))]
    :giraffe => [Layer(:dark, tassel(body, 66.0) + mane(body, 11.0))]
  }
}

// What's drawn over the body.
pub fn markings(body: Body) -> List<Layer> {
  match body.animal.species {
    :gazelle => [Layer(:pale, [belly(body), rump(body)]), Layer(:dark, [flank_stripe(body)])]
    :stag => [Layer(:pale, [rump(body)]), Layer(:dark, ruff(body))]
    :ram => [Layer(:pale, fleece(body))]
    :bison => [Layer(:dark, ruff(body) + [body.skull()]), Layer(:pale, [cape(body)])]
    :horse => [
      Layer(:pale, [capsule(body.head.at(0.36, 0.14), 1.6, body.head.at(0.86, 0.01), 1.8)]),
    ]
    :giraffe => [Layer(:dark, patches(body))]
  }
}

fn plume(body: Body, length: F64, radius: F64) -> Outline {
  ribbon(body.tail_line(length), share => radius * (0.3 + (pi - 0.3) * share).sin())
}

fn tassel(body: Body, length: F64) -> List<Outline> {
  line = body.tail_line(length)
  [ribbon(line, _ => 1.5), ribbon(line[3..], share => 5.0 * (pi * share).sin())]
}

fn lock_of_hair(frame: Frame, x: F64, y: F64, length: F64, degrees: F64) -> Outline {
  ribbon(
    curve(frame.at(x, y), length, share => degrees + 25.0 * share, steps: 3),
    share => 6.0 * (1.0 - share),
  )
}

fn beard(body: Body) -> Outline {
  lock_of_hair(body.head, 0.6, -0.12, 26.0, 240.0 - 8.0 * body.phase.sin())
}

// Places along the neck, as shares of it, that are about `spacing` apart.
fn along_neck(body: Body, spacing: Int) -> List<F64> {
  count = body.animal.neck / spacing + 1
  List.filled_by(count, i => F64(i + 1) / F64(count))
}

fn mane(body: Body, length: F64) -> List<Outline> {
  neck = body.neck_frame()
  along_neck(body, 8).map(x => {
    flutter = 14.0 * body.effort * (body.phase + 5.0 * x).sin()
    lock_of_hair(neck, x, body.neck_width(x) - 0.1, length, neck.along.degrees() + 110.0 + flutter)
  })
}

fn ruff(body: Body) -> List<Outline> {
  along_neck(body, 7).map(
    x => lock_of_hair(
      body.neck_frame(),
      x * 0.85,
      0.25 - body.neck_width(x * 0.85),
      22.0,
      258.0 - 12.0 * body.effort,
    )
  )
}

fn belly(body: Body) -> Outline {
  body.trunk.outline([
    (0.2, -0.4), (0.55, -0.45), (0.88, -0.6), (0.85, -1.08), (0.5, -0.97), (0.24, -0.58),
  ])
}

fn flank_stripe(body: Body) -> Outline {
  body.trunk.outline([(0.17, -0.25), (0.5, -0.28), (0.9, -0.36), (0.86, -0.68), (0.45, -0.68)])
}

fn rump(body: Body) -> Outline {
  end = body.overhang()
  body.trunk.outline([
    (-0.92 * end, 0.7),
    (-0.3 * end, 0.55),
    (-0.4 * end, -0.1),
    (-0.82 * end, -0.4),
  ])
}

fn cape(body: Body) -> Outline {
  (end, withers) = (body.overhang(), body.withers())
  top = body.trunk.outline([
    (0.45, 0.58 + 0.25 * withers),
    (0.85, withers + 0.08),
    (1.0 + end * 0.9, withers * 0.8),
  ])
  fringe = List.filled_by(
    9,
    i => body.trunk.at(1.0 + end * 0.7 - 0.06 * F64(i), if i % 2 == 0 { -0.5 } else { -1.15 }),
  )
  top + fringe + [body.trunk.at(0.6, 0.3)]
}

fn fleece(body: Body) -> List<Outline> {
  torso = body.torso()
  var curls: List<Outline> = [torso]
  for i, corner in torso {
    next = torso[(i + 1) % torso.size]
    for share in [0.25, 0.75] {
      curls.push(dot(corner.toward(next, share).toward(body.trunk.at(0.5, 0.0), 0.1), 8.5))
    }
  }

  curls
}

fn patches(body: Body) -> List<Outline> {
  var spots = List<Outline>()
  columns = body.animal.back / 15
  for row, y in [0.58, 0.04, -0.48] {
    for column in 0..=columns - row % 2 {
      x = (F64(column) + 0.5 * F64(row % 2)) / F64(columns) * 1.1 - 0.05
      radius = body.girth() * (0.2 + 0.025 * F64((column * 2 + row) % 3))
      spots.push(dot(body.trunk.at(x, y - 0.12 * x * F64(row) + 0.06 * F64(row)), radius))
    }
  }

  for i, share in along_neck(body, 15) {
    x = 0.08 + 0.82 * share
    width = body.neck_width(x)
    spots.push(
      dot(
        body.neck_frame().at(x, width * (0.5 * F64(i % 2) - 0.25)),
        1.5 + 0.3 * width * body.girth(),
      )
    )
  }

  spots
}
