import test_tabs { BrowserTab, css, role }
import ../helpers {
  features_of_each, hooves_facing, number, numbers, open_design, open_paused, open_with_calf,
}
import ../rules/animal { Animal }
import ../rules/design { Design, Follower }
import ../rules/drum { Drum, Spin }
import ../rules/facing { Facing }
import ../rules/gait { Gait }
import ../tracing { Shape, joined, of_class, shapes_in }

with test_tabs

// A foot's prints in whole centimeters, as they'd be read off the chart's own ruler.
fn prints(tab: BrowserTab, foot: Foot) -> List<Int> {
  mark = tab.attribute(css(".shown .meter", text: "1 m"), "x") else ""
  meter = mark.to_float() else panic("no ruler")
  List.filled_by(tab.count(css(".shown .track.foot-{foot.name} path")), i => {
    x = number(tab, ".shown .track.foot-{foot.name} path:nth-of-type({i + 1})", "transform")
    (100.0 * x / meter).round().to_int_clamped()
  })
}

test "a gallop leaves its prints in the order that the feet land" {
  tab = open_paused()
  tab.click(role(:tab, "Footprints"))
  expect tab.texts(css(".stride")) == ["One stride is 330 cm"]
  expect prints(tab, :left_hind) == [0, 330, 660]
  expect prints(tab, :right_hind) == [43, 373]

  // A forefoot lands a back's length, 95 cm, further on.
  expect prints(tab, :left_fore) == [220, 550]
  expect prints(tab, :right_fore) == [267, 597]
}

test "the chart shows the stride that's taken, and not the one that was asked for" {
  tab = open_paused()
  tab.click(role(:tab, "Footprints"))
  tab.click("Walk")
  tab.type("Stride", "400")
  expect tab.texts(css(".stride")) == ["One stride is 140 cm, shortened from 400 cm"]
  expect tab.texts(css(".shown .note")) == ["A walk, with a foot always on the ground."]
  expect prints(tab, :left_hind) == [0, 140, 280]
  expect prints(tab, :right_fore) == [60, 200]
  second_print = number(tab, ".track.foot-left_hind path:nth-of-type(2)", "transform")
  expect numbers(tab, ".bracket", "d")[3] == second_print
}

test "each drawing stands over its own moment of the stride" {
  tab = open_paused()
  tab.type("Slots", "11")
  expect number(tab, ".printout-footprints use[href='#figure-leader-5']", "transform") == 111.0
  expect number(tab, ".timing.foot-right_fore .stance", "x") == 52.0
}

// The left hind foot isn't the first to land, and two feet are still down as the stride ends.
const limp = Gait {
  left_hind: 83,
  left_fore: 14,
  right_hind: 46,
  right_fore: 95,
  stance: 31,
  wanted_stride: 200,
}

test "the prints are measured from the left hind foot's, whenever that lands" {
  tab = open_design(Design { gait: limp })
  tab.click(role(:tab, "Footprints"))
  expect prints(tab, :left_hind) == [0, 200, 400]
  expect prints(tab, :right_hind) == [126, 326]
  expect prints(tab, :left_fore) == [157, 357]
  expect prints(tab, :right_fore) == [119, 319]
}

test "a drawing's line crosses the bars of just the feet that it has on the ground" {
  set_time_limit(120s)
  (spin, facing, count) = each(
    (Spin.clockwise, Facing.right, 10),
    (Spin.counterclockwise, Facing.right, 8),
    (Spin.clockwise, Facing.left, 8),
    (Spin.counterclockwise, Facing.left, 10),
  )
  tab = open_design(Design { gait: limp, drum: Drum { slots: 9, spin, facing } })
  tab.click(role(:tab, "Footprints"))
  _ = drawings_with_each_foot_down(
    shapes_in(tab, ".printout-footprints .paper"),
    count,
    facing: facing,
  )
}

// Their numerals, by the bars that their lines cross, which have to agree with their hooves.
fn drawings_with_each_foot_down(
  sheet: [Shape],
  count: Int,
  facing: Facing = :right,
) -> List<List<Int>> {
  var numerals = List.filled(4, List<Int>())
  figures = features_of_each(sheet)
  expect figures.size == count
  for drawing, figure in figures {
    x = figure.hooves[0].origin.x
    expect (figure.eye.left() < x) == (facing == :left)
    expect sheet.any(label => label.text == "{drawing + 1}" and label.left().is_near(x, 1e-6))
    expect of_class(sheet, "cut").any(line => line.height() > 40.0 and line.left().is_near(x, 1e-6))
    for i, foot in hooves_facing(facing) {
      hoof = figure.hooves[i]
      bars = of_class(of_class(sheet, "stance"), "foot-{foot.name}")
      is_down = bars.any(bar => bar.left() <= x < bar.right())
      expect is_down == hoof.bottom().is_near(hoof.origin.y, 1e-6)
      if is_down { numerals[Int(foot)].push(drawing + 1) }
    }
  }

  numerals
}

test "the follower's chart has which of its feet are down in each of the strip's drawings" {
  set_time_limit(120s)
  tab = open_with_calf()
  tab.click("Follower's footprints")
  expect drawings_with_each_foot_down(shapes_in(tab, ".shown .paper"), 11)
    == [[1, 2, 7], [4, 9], [2, 3, 8], [4, 5, 10]]
}

test "a follower's foot can be down from one of its strides into the next" {
  set_time_limit(120s)
  follower = Follower { ..Design {}.calf(), timing: limp.timing() }
  tab = open_design(Design { follower, drum: Drum { slots: 9, spin: :clockwise } })
  tab.click("Follower's footprints")

  // The drawings are 20% of its stride apart.
  expect drawings_with_each_foot_down(shapes_in(tab, ".shown .paper"), 10)
    == [[1, 6], [2, 3, 7, 8], [4, 9], [1, 2, 6, 7]]
}

test "the follower's prints are to the leader's scale, and half as far apart if it takes two strides" {
  tab = open_with_calf()
  tab.click("Follower's footprints")
  expect tab.texts(css(".shown .stride")) == ["One stride is 165 cm, half of the leader's"]
  expect prints(tab, :left_hind) == [0, 165, 330, 495, 660]

  // A forefoot lands 38% of a stride later, and a back of 57 cm further on.
  expect prints(tab, :left_fore) == [120, 285, 450, 615]

  second = ".track.foot-left_hind path:nth-of-type(2)"
  leaders = number(tab, ".printout-footprints {second}", "transform")
  expect number(tab, ".shown {second}", "transform").is_near(leaders / 2.0, 1e-9)
  expect numbers(tab, ".shown .bracket", "d")[3].is_near(leaders / 2.0, 1e-9)

  tab.type("Size", "88")
  expect tab.texts(css(".shown .stride")) == ["One stride is 330 cm, the same as the leader's"]
  expect number(tab, ".shown {second}", "transform") == leaders
}

test "facing left turns a chart's little animals, and leaves the rest of it as it is" {
  set_time_limit(120s)
  (label, feet_down) = each(
    ("Footprints", "1 2 3, 6 7 8, 3 4 5, 8 9 10"),
    ("Follower's footprints", "1 2 7 8, 4 10, 2 3 8 9, 5 11"),
  )
  charts = [Facing.left, :right].map(facing => {
    tab = open_design(Design {
      follower: Design {}.calf(),
      drum: Drum { travel: :stays_put, facing },
    })

    tab.click(role(:tab, label))
    chart = shapes_in(tab, ".shown .paper")
    numerals = drawings_with_each_foot_down(chart, 12, facing: facing)
    expect numerals.map(row => row.map(numeral => "{numeral}").join(" ")).join(", ") == feet_down
    chart
  })

  expect charts[0].filter(shape => not is_of_an_animal(shape))
    == charts[1].filter(shape => not is_of_an_animal(shape))
  expect of_class(charts[0], "ink-coat")[0].scale == -of_class(charts[1], "ink-coat")[0].scale
}

fn is_of_an_animal(shape: Shape) -> Bool { shape.classes.any(class => class.starts_with("ink-")) }

test "the longest neck stays on the chart, whichever way it faces" {
  set_time_limit(120s)
  animal = Animal {
    ..Animal(:bison),
    legs: 70,
    back: 70,
    neck: 140,
    bulk: 0,
    hump: 0,
    horns: :lyre,
    horn_length: 100,
  }

  gait = Gait { ..limp, stance: 64, wanted_stride: 60 }
  (facing, spin) = each((Facing.left, Spin.clockwise), (Facing.right, Spin.counterclockwise))
  tab = open_design(Design { animal, gait, drum: Drum { slots: 8, spin, facing } })
  herd = joined(shapes_in(tab, ".printout-footprints .paper").filter(is_of_an_animal))
  expect 0.9 < herd.left() and herd.right() < paper.width
}

test "the panel and both charts agree when the follower's legs shorten the stride" {
  tab = open_paused()
  for button in ["Giraffe", "Add a follower", "Gazelle"] { tab.click(button) }
  tab.type("Size", "50")
  tab.click("Pace")
  expect tab.value("Stride") == "330"
  expect tab.has_text(css(".reach"), "Shortened to 187 cm by the follower's legs.")
  expect tab.texts(css(".keeping-up"))
    == ["The follower takes two strides of 93.5 cm for each of the leader's."]

  for (label, caption) in [
    ("Footprints", "One stride is 187 cm, shortened from 330 cm"),
    ("Follower's footprints", "One stride is 93.5 cm, half of the leader's"),
  ] {
    tab.click(role(:tab, label))
    expect tab.texts(css(".shown .stride")) == [caption]
    expect tab.texts(css(".shown .meter")).last() == "4 m"
  }
}
