// What the page shows and says when it opens on a damaged save.
import test_tabs { BrowserTab, css, open_tab }
import ./helpers { Damage, copied_herd, damaged, is_pressed, notices, open_paused }

with test_tabs

const herd_notice = "Your saved herd is damaged, so it can't be shown."
const past_notice = "Your earlier designs are damaged, so Undo can't reach them."

// Chooses Ram and then Horse, and cuts five characters off the text that's saved under each key.
fn open_cut_short(keys: [Str]) -> BrowserTab {
  tab = open_paused()
  tab.click("Ram")
  tab.click("Horse")
  for key in keys {
    text = tab.stored(:local, key) else panic("nothing is saved as {key}")
    tab.store(:local, key, text[..text.size - 5])
  }

  tab.reload()
  tab
}

test "a damaged herd gets a notice, and Undo still reaches the earlier designs" {
  tab = open_cut_short(["design"])
  expect is_pressed(tab, "Stag") and notices(tab) == [herd_notice]
  tab.click("Undo")
  expect is_pressed(tab, "Ram")
  tab.reload()
  expect is_pressed(tab, "Ram") and notices(tab) == []
}

test "damaged earlier designs get a notice, and the saved herd is still shown" {
  tab = open_cut_short(["past"])
  expect is_pressed(tab, "Horse") and notices(tab) == [past_notice] and tab.is_disabled("Undo")
  tab.click("Bison")
  tab.reload()
  expect notices(tab) == []
  tab.click("Undo")
  expect is_pressed(tab, "Horse")
}

test "if both are damaged there are two notices, which aren't printed" {
  tab = open_cut_short(["design", "past"])
  expect notices(tab) == [past_notice, herd_notice]
  tab.set_printing(true)
  expect notices(tab) == []
}

test "a first visit has no notice" { expect notices(open_paused()) == [] }

fn controls(tab: BrowserTab) -> List<Text> {
  tab.texts(css(".reading, .bench [aria-pressed=true], .keeping-up"))
}

// The herd that the page opens on, or the one that Undo then gives, unless there's a notice.
fn recovered(tab: BrowserTab, key: Str) -> List<Text>? {
  tab.reload()
  if notices(tab) == [if key == "design" { herd_notice } else { past_notice }] { return none }
  if key == "past" { tab.press("ctrl+z") }
  controls(tab)
}

test "whatever the damage, a save gives the herd that was put in it, or the page says it can't" {
  set_time_limit(240s)
  key = each("design", "past")
  tab = open_paused()
  for button in ["Ram", "Faces left", "Add a follower", "Leader"] { tab.click(button) }
  tab.store(:local, "past", none)
  tab.click("Walk")
  sound = ["design", "past"].map(part => (part, tab.stored(:local, part) else panic("it's saved")))
  text = tab.stored(:local, key) else panic("it's saved")
  herd = recovered(tab, key)
  expect herd is not none

  damages = [Damage.changed('1'), :left_out, :changed('x'), :added('0'), :cut_short]
  for at in 0..text.size by 7 {
    for (part, kept) in sound { tab.store(:local, part, kept) }
    tab.store(:local, key, damaged(text, at, damages[at % damages.size]))
    found = recovered(tab, key)
    expect found is none or found == herd
  }
}

test "a save with one wrong letter in a name, or one wrong digit, gets a notice" {
  (key, notice) = each(("design", herd_notice), ("past", past_notice))
  (right, wrong) = each((`"slots":12`, `"slots":13`), (`"slots"`, `"slats"`))
  tab = open_paused()
  tab.click("Ram")
  tab.store(:local, key, (tab.stored(:local, key) else "").replace(right, wrong))
  tab.reload()
  expect notices(tab) == [notice]
}

test "a link opens over a damaged save, with that save's notice until a change replaces it" {
  tab = open_paused()
  tab.click("Giraffe")
  herd = copied_herd(tab)

  friend = open_tab("/", browser: "friend")
  friend.click("Ram")
  friend.click("Horse")
  text = friend.stored(:local, "design") else panic("it's saved")
  friend.store(:local, "design", text[..text.size - 5])
  friend.visit("/?herd={herd}")
  expect is_pressed(friend, "Giraffe") and notices(friend) == [herd_notice]

  friend.type("Neck", "77")
  friend.reload()
  expect is_pressed(friend, "Giraffe") and friend.value("Neck") == "77" and notices(friend) == []
}
