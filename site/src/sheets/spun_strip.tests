// The designs whose printed strips are cut out and spun, by ring.tests, and held to what
// strip_model.tests expects.
import random
import test_tabs { css }
import ../helpers { features_of, open_design, open_paused }
import ../rules/animal { Animal, Horns, Species }
import ../rules/design { Design, Follower }
import ../rules/drum { Drum, Spin, Travel }
import ../rules/facing { Facing }
import ../rules/gait { Gait }
import ../rules/named_gaits { NamedGait }
import ../tracing { joined, of_class }
import ./ring { cut_out, gaps, panels_height, tallest_leader, watch }
import ./strip_model { expect_a_running_herd, expect_nothing_cut_off, rounding }

with test_tabs

test "the printed herd runs forward on the ground, for each spin, travel and facing" {
  set_time_limit(120s)
  expect_a_running_herd(Design {
    drum: Drum {
      spin: each(Spin.clockwise, :counterclockwise),
      travel: each(Travel.stays_put, :advances),
      facing: each(Facing.right, :left),
    },
  })
}

test "the smallest animal runs in the largest cells, with its pebbles still on the strip" {
  set_time_limit(120s)
  expect_a_running_herd(Design {
    animal: Animal { ..Animal(:ram), legs: 70, back: 70, neck: 25, bulk: 0, horn_length: 0 },
    drum: Drum { slots: 8, diameter: 175 },
  })
}

test "the largest animal runs in the smallest cells, with its stride shortened" {
  set_time_limit(120s)
  expect_a_running_herd(Design {
    animal: Animal { ..Animal(:bison), legs: 160, back: 160, neck: 140, horn_length: 100 },
    gait: Gait { ..NamedGait.walk.gait(), wanted_stride: 450 },
    drum: Drum { slots: 16, diameter: 120, spin: :clockwise },
  })
}

test "a tuft at the very edge of a cell stays inside it" {
  set_time_limit(120s)
  expect_a_running_herd(Design {
    animal: Animal {
      species: :ram,
      legs: 73,
      back: 90,
      neck: 90,
      bulk: 0,
      hump: 0,
      horns: :spears,
      horn_length: 10,
    },
    gait: Gait {
      left_hind: 30,
      left_fore: 11,
      right_hind: 63,
      right_fore: 16,
      stance: 64,
      wanted_stride: 441,
    },
    drum: Drum { slots: 15, diameter: 121, travel: :stays_put, spin: :clockwise },
  })
}

test "the strip is regrown as the controls change, with nothing left of the one before" {
  set_time_limit(120s)
  tab = open_paused()
  tab.click("Giraffe")
  tab.click("Clockwise")
  tab.type("Slots", "8")
  tab.click("Trot")
  design = Design {
    animal: Animal(:giraffe),
    gait: NamedGait.trot.gait(),
    drum: Drum { slots: 8, spin: :clockwise },
  }

  expect_a_running_herd(design, shown_in: tab)
}

test "in wide cells, the distant animal doesn't stand on the near one's back" {
  set_time_limit(120s)
  tab = open_paused()
  tab.click(each("Ram", "Horse", "Bison"))
  tab.type("Slots", "8")
  ring = cut_out(tab)
  expect ring.size == 7 and gaps(ring).filter(gap => gap < 0.5) == []
}

test "two tall, humped horses keep apart on the lowest strip" {
  set_time_limit(120s)
  ring = cut_out(open_design(Design {
    animal: Animal {
      species: :horse,
      legs: 160,
      back: 128,
      neck: 25,
      bulk: 100,
      hump: 70,
      horns: :curl,
      horn_length: 12,
    },
    gait: Gait {
      left_hind: 99,
      left_fore: 5,
      right_hind: 31,
      right_fore: 51,
      stance: 20,
      wanted_stride: 60,
    },
    drum: Drum { slots: 8, diameter: 120, travel: :stays_put, spin: :clockwise },
  }))

  expect ring.size == 8 and ring.all(cell => cell.height.is_near(33.6, 1e-9))
  expect gaps(ring).filter(gap => gap < 0.5) == []
  expect_nothing_cut_off(ring)
}

test "a near animal that has room fills its cell" {
  set_time_limit(120s)
  (species, tallest) = each(("Stag", 36.4), ("Ram", 25.1))
  tab = open_paused()
  tab.click(species)
  expect tallest_leader(cut_out(tab)).is_near(tallest, 0.2)
}

fn random_design(seed: Int) -> Design {
  var rng = random.new(seed)
  Design {
    animal: Animal {
      species: Species.all[seed % 6],
      legs: 70 + rng.below(91),
      back: 70 + rng.below(91),
      neck: 25 + rng.below(116),
      bulk: rng.below(101),
      hump: rng.below(101),
      horns: Horns.all[seed % 5],
      horn_length: rng.below(101),
    },
    gait: Gait {
      left_hind: rng.below(100),
      left_fore: rng.below(100),
      right_hind: rng.below(100),
      right_fore: rng.below(100),
      stance: 20 + rng.below(61),
      wanted_stride: 60 + rng.below(391),
    },
    drum: Drum {
      slots: 8 + seed % 9,
      diameter: 120 + rng.below(56),
      travel: Travel.all[seed / 2 % 2],
      spin: Spin.all[seed % 2],
    },
  }
}

// A strip takes seconds to trace, so this has far fewer designs than a parameter would give it.
test "a random herd runs forward on the ground, for each count of slots and each spin" {
  set_time_limit(120s)
  expect_a_running_herd(random_design(each(0..18)))
}

test "a random follower runs behind its leader, on the same ground" {
  set_time_limit(120s)
  seed = each(0..6)
  other = random_design(101 + 2 * seed)
  follower = Follower { animal: other.animal, size: 50 + 10 * seed, timing: other.gait.timing() }
  expect_a_running_herd(Design { ..random_design(20 + seed), follower })
}

test "a random herd runs to the left, alone or with a follower, on the fewest and the most slots" {
  set_time_limit(120s)
  seed = each(0..4)
  var design = random_design(40 + seed)
  design.drum = Drum {
    ..design.drum,
    slots: if seed < 2 { 8 } else { 16 },
    travel: :advances,
    facing: :left,
  }

  if seed is 1 | 2 {
    other = random_design(201 + seed)
    design.follower = Follower {
      animal: other.animal,
      size: 35 * seed + 20,
      timing: other.gait.timing(),
    }
  }

  expect_a_running_herd(design)
}

const leftward = Drum { travel: :stays_put, facing: :left }

test "a stag that faces left lands on its near hind leg, and pushes off from its far foreleg" {
  set_time_limit(120s)
  tab = open_design(Design { drum: leftward })
  ring = cut_out(tab)
  expect ring.map(cell => cell.numeral).join(" ") == "1 2 3 4 5 6 7 8 9 10 11 12"
  expect ring[0].planted_hooves() == [("ink-coat", 8)]
  expect ring[8].planted_hooves() == [("ink-shade", -39)]
  for cell in ring {
    expect joined(cell.animal(:distant)).left() > 0.0
    for stag in [cell.animal(:leader), cell.animal(:distant)] {
      eye = features_of(stag).eye
      expect eye.right() < eye.origin.x
    }
  }

  expect panels_height(tab) == 33.0
  expect panels_height(open_design(Design { drum: Drum { travel: :stays_put } })) == 33.0
}

test "a calf that faces left is on its leader's right" {
  set_time_limit(120s)
  design = Design { drum: leftward, follower: Design {}.calf() }
  tab = open_design(design)
  expect_a_running_herd(design, shown_in: tab)
  expect panels_height(tab) == 21.0
  expect tab.texts(css(".keeping-up strong")) == ["two strides of 165 cm"]
}

test "a calf takes two strides to its leader's one, and the grass goes by with both" {
  set_time_limit(120s)
  design = Design { follower: Design {}.calf() }
  tab = open_design(design)
  expect_a_running_herd(design, shown_in: tab)

  film = watch(cut_out(tab), design.drum)
  numerals = [0, 1, 2, 3].map(foot => {
    down = film.filter(cell => cell.hooves(:follower)[foot].bottom().is_near(cell.ground, 1e-9))
    down.map(cell => cell.numeral).join(" ")
  })

  expect film.size == 11 and numerals == ["1 2 7", "4 9", "2 3 8", "4 5 10"]

  expect tallest_leader(film) >= 18.0

  // From drawing 1 to drawing 2, the left hind hooves and a tuft all go back by 30 cm.
  places = film[..2].map(cell => [
    cell.hooves(:leader)[0].left(),
    cell.hooves(:follower)[0].left(),
    (of_class(cell.shapes, "landmark-tuft").last() else panic("there's no tuft")).origin.x,
  ])
  scale = film[0].animal(:leader)[0].scale
  for i in 0..3 {
    expect ((places[0][i] - places[1][i]) / scale).is_near(30.0, 2.0 * rounding)
  }
}

test "a huge giraffe follows a small ram, in wide cells and in the narrowest" {
  set_time_limit(120s)
  giraffe = Animal { ..Animal(:giraffe), neck: 140, horns: :antlers, horn_length: 100 }
  expect_a_running_herd(Design {
    animal: Animal { ..Animal(:ram), legs: 70 },
    follower: Follower { ..Design {}.calf(), animal: giraffe, size: 100 },
    drum: each(
      Drum { slots: 8, diameter: 175 },
      Drum { slots: 16, diameter: 120, spin: :clockwise },
    ),
  })
}
