// Saves, links and a list of replaced designs, just as the page wrote them before it had followers,
// before the herd could face left, or before they had checksums.
import codec
import sha256
import test_tabs { BrowserTab, css }
import ./helpers { is_pressed, notices, open_paused }
import ./tracing { shapes_in }

with test_tabs

const stag = `{"species":"stag","legs":120,"back":95,"neck":50,"bulk":45,"hump":15,"horns":"antlers","horn_length":70}`
const bison = `{"species":"bison","legs":112,"back":110,"neck":44,"bulk":100,"hump":90,"horns":"crescent","horn_length":32}`

const gallop =
  `{"left_hind":0,"left_fore":38,"right_hind":13,"right_fore":52,"stance":24,"wanted_stride":330}`

fn written(animal: Str, slots: Int) -> Text {
  drum = `{"slots":` + "{slots}" + `,"diameter":160,"travel":"advances","spin":"counterclockwise"}`
  `{"animal":` + animal + `,"gait":` + gallop + `,"drum":` + drum + "}"
}

fn open_saved(design: Str) -> BrowserTab {
  tab = open_paused()
  tab.store(:local, "design", design)
  tab.store(:local, "past", `{"designs":[` + "{written(stag, 12)},{written(bison, 12)}" + "]}")
  tab.reload()
  tab.click("Pause")
  tab
}

// A digest of every word and outline on a sheet, with its ink, to a hundredth of a millimeter.
fn fingerprint(tab: BrowserTab, label: Str) -> Text {
  tab.click(label)
  var marks = ""
  for shape in shapes_in(tab, ".shown .paper") {
    marks.add("{shape.text} {shape.classes.first() else ""}")
    for point in shape.points { marks.add(" {point.x.to_fixed(2)} {point.y.to_fixed(2)}") }
  }

  codec.hex(sha256.sha256(marks)[..4])
}

// The digests were taken from that page too. They only change if a sheet does.
test "an earlier save or link of a bison on 10 slots prints the five sheets that it did" {
  set_time_limit(120s)
  is_linked = each(false, true)
  link = "/?herd={codec.base64_url(written(bison, 10))}"
  tab = if is_linked { open_paused(link) } else { open_saved(written(bison, 10)) }
  expect tab.value("Hump") == "90" and tab.value("Slots") == "10"
  expect tab.is_visible("Add a follower")
  expect tab.is_visible("Print 5 sheets") and tab.count(css(".paper")) == 5
  expect ["Strip", "Wall", "More wall", "Base", "Footprints"].map(label => fingerprint(tab, label))
    == ["d1d683e0", "da567b60", "81446e0d", "8ef42acf", "59948314"]
}

const calf = `{"animal":{"species":"bison","legs":112,"back":110,"neck":44,"bulk":100,"hump":90,"horns":"crescent","horn_length":0},"size":60,"timing":{"left_hind":0,"left_fore":38,"right_hind":13,"right_fore":52,"stance":24}}`

// These digests are from the last page whose herds all faced right.
test "an earlier save or link of a bison with a calf prints the six sheets that it did" {
  set_time_limit(120s)
  text = written(bison, 10).replace("}}", `},"follower":` + calf + "}")
  tab = if each(false, true) {
    open_paused("/?herd={codec.base64_url(text)}")
  } else {
    open_saved(text)
  }

  expect is_pressed(tab, "Faces right")
  labels = ["Strip", "Wall", "More wall", "Base", "Footprints", "Follower's footprints"]
  expect labels.map(label => fingerprint(tab, label))
    == ["745590af", "da567b60", "81446e0d", "8ef42acf", "59948314", "7d8a960a"]
}

test "Undo reaches the designs that an earlier page kept" {
  tab = open_saved(written(bison, 10))
  tab.click("Undo")
  expect tab.value("Hump") == "90" and tab.value("Slots") == "12" and is_pressed(tab, "Faces right")
  tab.click("Undo")
  expect tab.value("Hump") == "15" and tab.is_disabled("Undo")
}

const link_with_no_checksum = "eyJhbmltYWwiOnsic3BlY2llcyI6ImJpc29uIiwibGVncyI6MTEyLCJiYWNrIjoxMTAsIm5lY2siOjQ0LCJidWxrIjoxMDAsImh1bXAiOjkwLCJob3JucyI6ImNyZXNjZW50IiwiaG9ybl9sZW5ndGgiOjMyfSwiZ2FpdCI6eyJsZWZ0X2hpbmQiOjAsImxlZnRfZm9yZSI6MzgsInJpZ2h0X2hpbmQiOjEzLCJyaWdodF9mb3JlIjo1Miwic3RhbmNlIjoyNCwid2FudGVkX3N0cmlkZSI6MzMwfSwiZHJ1bSI6eyJzbG90cyI6MTIsImRpYW1ldGVyIjoxNjAsInRyYXZlbCI6ImFkdmFuY2VzIiwic3BpbiI6ImNvdW50ZXJjbG9ja3dpc2UiLCJmYWNpbmciOiJsZWZ0In0sImZvbGxvd2VyIjp7ImFuaW1hbCI6eyJzcGVjaWVzIjoiYmlzb24iLCJsZWdzIjoxMTIsImJhY2siOjExMCwibmVjayI6NDQsImJ1bGsiOjEwMCwiaHVtcCI6OTAsImhvcm5zIjoiY3Jlc2NlbnQiLCJob3JuX2xlbmd0aCI6MH0sInNpemUiOjYwLCJ0aW1pbmciOnsibGVmdF9oaW5kIjowLCJsZWZ0X2ZvcmUiOjM4LCJyaWdodF9oaW5kIjoxMywicmlnaHRfZm9yZSI6NTIsInN0YW5jZSI6MjR9fX0"

test "an earlier link to a bison with a calf that faces left still opens, with no notice" {
  tab = open_paused("/?herd={link_with_no_checksum}")
  expect is_pressed(tab, "Bison") and is_pressed(tab, "Faces left") and notices(tab) == []
  tab.click("Follower")
  expect is_pressed(tab, "Bison") and tab.value("Size") == "60" and tab.value("Horns") == "0"
}
