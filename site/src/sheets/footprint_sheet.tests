import test_tabs { BrowserTab, css, role }
import ../helpers { number, numbers, open_paused }

with test_tabs

// A foot's prints in whole centimeters, as they'd be read off the chart's own ruler.
fn prints(tab: BrowserTab, foot: Foot) -> List<Int> {
  meter = (tab.attribute(css(".meter", text: "1 m"), "x") else "").to_float() else panic("no ruler")
  List.filled_by(tab.count(css(".track.foot-{foot.name} path")), i => {
    x = number(tab, ".track.foot-{foot.name} path:nth-of-type({i + 1})", "transform")
    (100.0 * x / meter).round().to_int_clamped()
  })
}

test "a gallop leaves its prints in the order that the feet land" {
  tab = open_paused()
  tab.click(role(:tab, "Footprints"))
  expect tab.texts(css(".stride")) == ["One stride is 330 cm"]
  expect prints(tab, :left_hind) == [0, 330, 660]
  expect prints(tab, :right_hind) == [43, 373]

  // A forefoot lands a back's length, 95 cm, further on.
  expect prints(tab, :left_fore) == [220, 550]
  expect prints(tab, :right_fore) == [267, 597]
}

test "the chart shows the stride that's taken, and not the one that was asked for" {
  tab = open_paused()
  tab.click(role(:tab, "Footprints"))
  tab.click("Walk")
  tab.type("Stride", "400")
  expect tab.texts(css(".stride")) == ["One stride is 140 cm, shortened from 400 cm"]
  expect tab.texts(css(".shown .note")) == ["A walk, with a foot always on the ground."]
  expect prints(tab, :left_hind) == [0, 140, 280]
  expect prints(tab, :right_fore) == [60, 200]
  second_print = number(tab, ".track.foot-left_hind path:nth-of-type(2)", "transform")
  expect numbers(tab, ".bracket", "d")[3] == second_print
}

test "each drawing stands over its own moment of the stride" {
  tab = open_paused()
  tab.type("Slots", "11")
  expect number(tab, ".printout-footprints use[href='#figure-5']", "transform") == 111.0
  expect number(tab, ".timing.foot-right_fore .stance", "x") == 52.0
}
