import ../rules/gait { Gait }
import ../rules/named_gaits { NamedGait }
import ./horns { horn }

// The animal at five moments that are spread over its stride.
fn poses(run: Run, start: Tick) -> List<Body> {
  List.filled_by(5, i => Body(run, (start + 2000 * i) % 10_000))
}

// Each bone's joints, together with all that's drawn on that bone.
fn rigid_parts(body: Body) -> List<Outline> {
  horns = (horn(body, true) + horn(body, false)).flat_map(outline => outline)

  // An eye is round, and its corners don't turn with the head, so this is its middle.
  eye = body.eye()[0].toward(body.eye()[3], 0.5)
  var parts: List<Outline> = [
    [body.leg(:left_hind).root, body.leg(:left_fore).root, body.neck_frame().origin] + body.torso(),
    [body.head.origin, eye, body.neck_frame().at(1.0, 0.0)] + body.skull() + horns,
    body.ear(),
  ]
  for foot in Foot.all {
    (leg, limb) = (body.leg(foot), body.limb(foot))
    parts.push([leg.middle, leg.lower] + limb[1] + limb[2])
    parts.push([leg.lower, leg.foot] + limb[3] + limb[4])
    parts.push([leg.foot] + body.hoof(foot))
  }

  parts
}

// How far each point of a part is from the first two, which fixes its shape.
fn spans(body: Body) -> List<F64> {
  rigid_parts(body)
    .flat_map(part => part.flat_map(point => part[..2].map(joint => (point - joint).length())))
}

// The most that anything grows or shrinks, in centimeters.
fn stretch(bodies: [Body]) -> F64 {
  first = spans(bodies[0])
  var most = 0.0
  for body in bodies {
    for i, span in spans(body) { most = max(most, (span - first[i]).abs()) }
  }

  most
}

test "the trunk, head, horns, legs and hooves keep their shapes" (
  animal: Animal,
  gait: Gait,
  start: Tick,
) {
  expect stretch(poses(Run(animal, gait), start)) < 1e-6
}

test "a bison's shin doesn't stretch as it leans over its hoof" {
  expect stretch(poses(Run(Animal(:bison), NamedGait.walk.gait()), 0)) < 1e-6
}

test "the neck is as long as its slider says, with 8 cm more inside the trunk" (
  animal: Animal,
  gait: Gait,
  start: Tick,
) {
  for body in poses(Run(animal, gait), start) {
    expect (body.head.origin - body.neck_base).length().is_near(F64(animal.neck + 8), 1e-9)
  }
}

test "a tail keeps its length as it swishes" (animal: Animal, gait: Gait, start: Tick) {
  for body in poses(Run(animal, gait), start) {
    line = body.tail_line(60.0)
    for i in 1..=6 { expect (line[i] - line[i - 1]).length().is_near(10.0, 1e-9) }
  }
}

// A ray from a point that's inside an outline crosses it an odd number of times.
fn is_inside(point: Point, outline: Outline) -> Bool {
  var crossings = 0
  for i, a in outline {
    b = outline[(i + 1) % outline.size]
    if (a.y > point.y) != (b.y > point.y)
        and point.x < a.toward(b, (point.y - a.y) / (b.y - a.y)).x {
      crossings += 1
    }
  }

  crossings % 2 == 1
}

fn covers(outlines: [Outline], from: Point, to: Point) -> Bool {
  List
    .filled_by(20, i => from.toward(to, F64(i) / 20.0))
    .all(point => outlines.any(outline => is_inside(point, outline)))
}

test "flesh joins the head and each hoof to the trunk, with no gap" (
  animal: Animal,
  gait: Gait,
  foot: Foot,
  start: Tick,
) {
  for body in poses(Run(animal, gait), start) {
    expect covers([body.torso(), body.neck(), body.skull()], body.neck_base, body.head.origin)

    (leg, limb) = (body.leg(foot), body.limb(foot) + [body.hoof(foot)])
    top = body.trunk.at(if foot.is_fore { 1.0 } else { 0.0 }, 0.0)
    expect is_inside(top, body.torso()) and is_inside(body.neck_base, body.torso())
    expect covers(limb, top, leg.middle)
    expect covers(limb, leg.middle, leg.lower) and covers(limb, leg.lower, leg.foot)
  }
}

test "no part of a leg dips into the ground" (animal: Animal, gait: Gait, foot: Foot, start: Tick) {
  for body in poses(Run(animal, gait), start) {
    for outline in body.limb(foot) { expect outline.all(point => point.y >= 0.0) }
  }
}
