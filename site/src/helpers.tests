// What the page tests share.
import test_tabs { BrowserTab, css, open_blank_tab, open_tab }
import ./rules/animal { Animal }
import ./rules/design { Design }
import ./rules/facing { Facing }
import ./rules/gait { Foot }
import ./tracing { Shape, of_class }

pub fn open_paused(address: Str = "/") -> BrowserTab {
  tab = open_tab(address)
  tab.click("Pause")
  tab
}

pub fn open_with_calf() -> BrowserTab {
  tab = open_paused()
  tab.click("Add a follower")
  tab
}

pub fn open_phone() -> BrowserTab {
  tab = open_blank_tab()
  tab.add_touch_screen()
  tab.resize(390, 800)
  tab.visit("/")
  tab.click("Pause")
  tab
}

pub fn open_design(design: Design) -> BrowserTab { open_paused("/?herd={design.code()}") }

pub fn giraffe_link() -> Text { "/?herd={Design { animal: Animal(:giraffe) }.code()}" }

pub fn is_pressed(tab: BrowserTab, button: Str) -> Bool {
  tab.attribute(button, "aria-pressed") == "true"
}

// What each slider reads, on the whole page or in one part of it.
pub fn readings(tab: BrowserTab, part: Str = "main") -> List<Text> {
  tab.texts(css("{part} .reading"))
}

// A slider's value in each design that Undo leads back through, from the one that's showing.
pub fn values_undone(tab: BrowserTab, slider: Str) -> List<Text> {
  var values: List<Text> = [tab.value(slider)]
  while tab.is_enabled("Undo") {
    tab.click("Undo")
    values.push(tab.value(slider))
  }

  values
}

// The notices that are showing, in the order of the alphabet, without their buttons.
pub fn notices(tab: BrowserTab) -> List<Text> {
  tab.texts(css(".toast")).map(text => text.replace(" ×", "")).sorted()
}

// Presses Copy link, and returns the link's herd.
pub fn copied_herd(tab: BrowserTab) -> Text {
  tab.click("Copy link")
  link = tab.copied() else panic("nothing was copied")
  expect link.starts_with("http")
  link.cut_text("?herd=").1 else panic("the link has no herd")
}

// Opens the link that a tab copies, in another browser.
pub fn open_shared(tab: BrowserTab) -> BrowserTab {
  open_tab("/?herd={copied_herd(tab)}", browser: "friend")
}

// Brings a slider to the middle of the lower half of a phone's screen, clear of the stage.
pub fn scroll_to(tab: BrowserTab, slider: Str) {
  tab.scroll_by(css("html"), 0.0, tab.bounding_box(slider).y - 600.0)
}

// The label of every slider on the page, so that one that's added later is tried too.
pub fn sliders(tab: BrowserTab) -> List<Text> {
  labels = tab.texts(css(".slider > :first-child")) + ["From a walk to a gallop"]
  expect labels.size == tab.count(css("input[type=range]"))
  labels
}

// The parts by which a test finds an animal in a tracing.
pub data Features { hooves: List<Shape>, eye: Shape }

// An animal's black shapes are its four hooves, and then its eye.
pub fn features_of_each(shapes: [Shape]) -> List<Features> {
  black = of_class(shapes, "ink-black")
  expect black.size % 5 == 0
  List.filled_by(black.size / 5, i => Features {
    hooves: black[5 * i..5 * i + 4],
    eye: black[5 * i + 4],
  })
}

pub fn features_of(animal: [Shape]) -> Features {
  [features] = features_of_each(animal) else panic("expected just one animal")
  features
}

// Whose each of a figure's hooves is, from the back of the picture to the front.
pub fn hooves_facing(facing: Facing) -> List<Foot> {
  left: List<Foot> = [:left_hind, :left_fore]
  right: List<Foot> = [:right_hind, :right_fore]
  if facing == :left { right + left } else { left + right }
}

// The numbers in an attribute, such as a transform or a path.
pub fn numbers(tab: BrowserTab, selector: Str, name: Str) -> List<F64> {
  text = tab.attribute(css(selector), name) else panic("{selector} has no {name}")
  text.replace("(", " ").replace(")", " ").words().list().filter_map(word => word.to_float())
}

pub fn number(tab: BrowserTab, selector: Str, name: Str) -> F64 { numbers(tab, selector, name)[0] }

// How far a drawing is to the right of the middle, as the herd is seen through the slots.
pub fn place_in_herd(tab: BrowserTab, drawing: Int) -> F64 {
  number(tab, ".herd use[href='#drawing-{drawing}']", "x")
}

pub type Damage = cut_short | left_out | changed(Char) | added(Char)

// `text` has to be ASCII.
pub fn damaged(text: Str, at: Int, damage: Damage) -> Text {
  match damage {
    :cut_short => text[..at]
    :left_out => "{text[..at]}{text[at + 1..]}"
    :changed(letter) => "{text[..at]}{letter}{text[at + 1..]}"
    :added(letter) => "{text[..at]}{letter}{text[at..]}"
  }
}
