// What the page shows and says when it opens on a damaged save.
import test_tabs { BrowserTab, css }
import ./helpers { is_pressed, open_paused }

with test_tabs

const herd_notice = "Your saved herd is damaged, so it can't be shown."
const past_notice = "Your earlier designs are damaged, so Undo can't reach them."

fn notices(tab: BrowserTab) -> List<Text> { tab.texts(css(".toast")) }

// Chooses Ram and then Horse, and cuts five characters off the text that's saved under each key.
fn open_cut_short(keys: [Str]) -> BrowserTab {
  tab = open_paused()
  tab.click("Ram")
  tab.click("Horse")
  for key in keys {
    text = tab.stored(:local, key) else panic("nothing is saved as {key}")
    tab.store(:local, key, text[..text.size - 5])
  }

  tab.reload()
  tab
}

test "a damaged herd gets a notice, and Undo still reaches the earlier designs" {
  tab = open_cut_short(["design"])
  expect is_pressed(tab, "Stag") and notices(tab) == [herd_notice]
  tab.click("Undo")
  expect is_pressed(tab, "Ram")
  tab.reload()
  expect is_pressed(tab, "Ram") and notices(tab) == []
}

test "damaged earlier designs get a notice, and the saved herd is still shown" {
  tab = open_cut_short(["past"])
  expect is_pressed(tab, "Horse") and notices(tab) == [past_notice] and tab.is_disabled("Undo")
  tab.click("Bison")
  tab.reload()
  expect notices(tab) == []
  tab.click("Undo")
  expect is_pressed(tab, "Horse")
}

test "if both are damaged there are two notices, which aren't printed" {
  tab = open_cut_short(["design", "past"])
  expect notices(tab) == [herd_notice, past_notice]
  tab.set_printing(true)
  expect notices(tab) == []
}

test "a first visit has no notice" { expect notices(open_paused()) == [] }
