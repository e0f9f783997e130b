// What the page tests share.
import test_tabs { BrowserTab, css, open_tab }
import ./rules/design { Design }
import ./rules/facing { Facing }
import ./rules/gait { Foot }

pub fn open_paused(address: Str = "/") -> BrowserTab {
  tab = open_tab(address)
  tab.click("Pause")
  tab
}

pub fn open_with_calf() -> BrowserTab {
  tab = open_paused()
  tab.click("Add a follower")
  tab
}

pub fn open_design(design: Design) -> BrowserTab { open_paused("/?herd={design.code()}") }

pub fn is_pressed(tab: BrowserTab, button: Str) -> Bool {
  tab.attribute(button, "aria-pressed") == "true"
}

// The label of every slider on the page, so that one that's added later is tried too.
pub fn sliders(tab: BrowserTab) -> List<Text> {
  labels = tab.texts(css(".slider > :first-child")) + ["From a walk to a gallop"]
  expect labels.size == tab.count(css("input[type=range]"))
  labels
}

// Whose each of a figure's hooves is, from the back of the picture to the front.
pub fn hooves_facing(facing: Facing) -> List<Foot> {
  left: List<Foot> = [:left_hind, :left_fore]
  right: List<Foot> = [:right_hind, :right_fore]
  if facing == :left { right + left } else { left + right }
}

// The numbers in an attribute, such as a transform or a path.
pub fn numbers(tab: BrowserTab, selector: Str, name: Str) -> List<F64> {
  text = tab.attribute(css(selector), name) else panic("{selector} has no {name}")
  text.replace("(", " ").replace(")", " ").words().list().filter_map(word => word.to_float())
}

pub fn number(tab: BrowserTab, selector: Str, name: Str) -> F64 { numbers(tab, selector, name)[0] }

pub type Damage = cut_short | left_out | changed(Char) | added(Char)

// `text` has to be ASCII.
pub fn damaged(text: Str, at: Int, damage: Damage) -> Text {
  match damage {
    :cut_short => text[..at]
    :left_out => "{text[..at]}{text[at + 1..]}"
    :changed(letter) => "{text[..at]}{letter}{text[at + 1..]}"
    :added(letter) => "{text[..at]}{letter}{text[at..]}"
  }
}
