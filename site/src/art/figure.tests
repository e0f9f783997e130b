import ../rules/animal { Animal, Horns }
import ../rules/named_gaits { NamedGait }
import ../rules/gait { Foot, Gait }

test "every build can be drawn in every gait" (
  animal: Animal,
  gait: Gait,
  tick: Tick,
  facing: Facing,
) {
  for layer in draw(Run(animal, gait), tick, facing) {
    for outline in layer.outlines { expect outline.all(point => point.length() < 500.0) }
  }
}

test "seen from its left, an animal has the same outlines, with its right legs darker and behind" (
  animal: Animal,
  gait: Gait,
  tick: Tick,
) {
  run = Run(animal, gait)
  (body, left, right) = (Body(run, tick), draw(run, tick, :left), draw(run, tick, :right))
  expect left[0] == Layer(:shade, body.limb(:right_hind) + body.limb(:right_fore))
  expect left[1] == Layer(:black, [body.hoof(:right_hind), body.hoof(:right_fore)])
  coat = left.first_where(layer => layer.ink == :coat) else panic("it has no coat")
  expect coat.outlines[..10] == body.limb(:left_hind) + body.limb(:left_fore)

  (these, those) = (left.flat_map(layer => layer.outlines), right.flat_map(layer => layer.outlines))
  expect these.size == those.size and those.all(outline => these.has(outline))
}

test "a hoof stands flat on the ground, and never dips into it" (
  animal: Animal,
  gait: Gait,
  foot: Foot,
  tick: Tick,
) {
  run = Run(animal, gait)
  hoof = Body(run, tick).hoof(foot)
  expect hoof.all(point => point.y > -0.01)
  if run.is_planted(foot, tick) { expect hoof.count(point => point.y < 0.01) == 4 }
}

test "however low the head is carried, it stays above the ground" {
  animal = Animal { ..Animal(:bison), legs: each(70, 160), back: 70, neck: each(25, 140) }
  body = Body(Run(animal, NamedGait.bound.gait()), each(0..10) * 1000)
  expect body.skull().all(point => point.y > 0.0)
}

test "horns grow with their length, and at 0 there are none" (style: Horns) {
  reaches = [0, 20, 100].map(length => {
    body = Body(
      Run(Animal { ..Animal(:stag), horns: style, horn_length: length }, NamedGait.walk.gait()),
      0,
    )
    horn(body, true)
      .flat_map(outline => outline.map(point => (point - body.head.origin).length()))
      .max()
  })

  expect reaches is [none, some(short), some(long)] and short < long
}

// How far the lowest point of a figure is above the ground, over a whole stride.
fn clearance(run: Run) -> F64 {
  figures = List.filled_by(20, i => draw(run, 500 * i, :right))
  outlines = figures.flat_map(layers => layers.flat_map(layer => layer.outlines))
  outlines.flat_map(outline => outline.map(point => point.y)).min() else panic("nothing was drawn")
}

test "a short horse's tail doesn't go into the ground" {
  pony = Animal { ..Animal(:horse), legs: 70, back: 70, bulk: 0 }
  expect clearance(Run(pony, NamedGait.walk.gait())) > -0.01
}

// Half of these have the shortest legs, since whatever hangs down is then nearest to the ground.
test "nothing that's drawn goes into the ground" (animal: Animal, gait: Gait, is_short: Bool) {
  build = if is_short { Animal { ..animal, legs: 70 } } else { animal }
  expect clearance(Run(build, gait)) > -0.01
}

test "at half size, two strides are each drawn as the full size's one" (
  animal: Animal,
  gait: Gait,
  tick: Tick,
) {
  whole = Run(animal, Gait { ..gait, wanted_stride: 450, stance: max(gait.stance, 30) })
  half = Run.keeping_up(animal, 50, whole.gait, whole.stride)
  expect half.strides == 2

  corners = [draw(half, tick, :right), draw(whole, 2 * tick % 10_000, :right)].map(
    layers => layers.flat_map(layer => layer.outlines.flat_map(outline => outline))
  )
  expect corners[0].size == corners[1].size
  for i, corner in corners[0] { expect (corner - corners[1][i]).length() < 1e-6 }
}
