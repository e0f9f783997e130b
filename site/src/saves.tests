// What's saved, from one tab or several, and what the page shows and says if that's damaged.
import json
import random
import test_tabs { BrowserTab, css, open_tab }
import ./helpers {
  Damage, copied_herd, damaged, giraffe_link, is_pressed, notices, open_paused, values_undone,
}
import ./rules/animal { Animal }

with test_tabs

test "a design outlasts a reload" {
  tab = open_paused()
  tab.click("Bison")
  tab.type("Left fore", "44")
  tab.click("Stays put")
  tab.reload()
  expect tab.value("Hump") == "90" and tab.value("Left fore") == "44"
  expect tab.has_text(css(".count"), "12 drawings for 12 slots.")
}

test "a save has its checksum first, and so do the earlier designs" {
  tab = open_paused()
  tab.click("Ram")
  (herd, earlier) = (tab.stored(:local, "design") else "", tab.stored(:local, "past") else "")
  expect herd.starts_with(`{"checksum":"5357ec07","animal":{"species":"ram",`)
  expect earlier.starts_with(`{"checksum":"0736be28","designs":[{"animal":{"species":"stag",`)
}

test "two tabs keep their own designs, and the latest change is the one that's saved" {
  (first, second) = (open_paused(), open_paused())
  first.type("Legs", "77")
  second.type("Back", "150")
  expect (first.value("Legs"), first.value("Back")) == ("77", "95")
  expect (second.value("Legs"), second.value("Back")) == ("120", "150")
  first.reload()
  expect (first.value("Legs"), first.value("Back")) == ("120", "150")
}

test "Undo in a tab that was left open doesn't destroy a later tab's work" {
  (forgotten, later) = (open_paused(), open_paused())
  forgotten.type("Legs", "77")
  later.type("Legs", "88")
  later.close()
  forgotten.click("Undo")
  forgotten.close()
  expect values_undone(open_paused(), "Legs") == ["120", "88", "77"]
}

test "a tab that was frozen keeps the design that was saved without its hearing" {
  tab = open_paused()
  tab.store(:local, "design", json.encode(Design { animal: Animal(:ram) }), is_heard: false)
  tab.type("Legs", "77")
  tab.reload()
  expect values_undone(tab, "Legs") == ["77", "90"]
}

test "whatever is done in three tabs, each design that was made can be had back afterward" {
  set_time_limit(120s)
  var rng = random.new(each(0..6))
  tabs = List.filled_by(3, _ => open_paused())

  // Each design that's made has legs of its own.
  var made = List<Text>()
  for legs in 70..90 {
    tab = tabs[rng.below(3)]
    match rng.below(7) {
      0 => tab.press("ctrl+z")
      1 => tab.press("ctrl+shift+z")
      2 => tab.reload()
      3 => tab.visit(giraffe_link())
      else => {
        tab.type("Legs", "{legs}")
        made.push("{legs}")
      }
    }
  }

  for tab in tabs { tab.close() }
  found = values_undone(open_paused(), "Legs")
  expect made.filter(legs => not found.has(legs)) == []
}

const herd_notice = "Your saved herd is damaged, so it can't be shown."
const past_notice = "Your earlier designs are damaged, so Undo can't reach them."

// Chooses Ram and then Horse, and cuts five characters off the text that's saved under each key.
fn open_cut_short(keys: [Str]) -> BrowserTab {
  tab = open_paused()
  tab.click("Ram")
  tab.click("Horse")
  for key in keys {
    text = tab.stored(:local, key) else panic("nothing is saved as {key}")
    tab.store(:local, key, text[..text.size - 5])
  }

  tab.reload()
  tab
}

test "a damaged herd gets a notice, and Undo still reaches the earlier designs" {
  tab = open_cut_short(["design"])
  expect is_pressed(tab, "Stag") and notices(tab) == [herd_notice]
  tab.click("Undo")
  expect is_pressed(tab, "Ram")
  tab.reload()
  expect is_pressed(tab, "Ram") and notices(tab) == []
}

test "damaged earlier designs get a notice, and the saved herd is still shown" {
  tab = open_cut_short(["past"])
  expect is_pressed(tab, "Horse") and notices(tab) == [past_notice] and tab.is_disabled("Undo")
  tab.click("Bison")
  tab.reload()
  expect notices(tab) == []
  tab.click("Undo")
  expect is_pressed(tab, "Horse")
}

test "if both are damaged there are two notices, which aren't printed" {
  tab = open_cut_short(["design", "past"])
  expect notices(tab) == [past_notice, herd_notice]
  tab.set_printing(true)
  expect notices(tab) == []
}

test "a first visit has no notice" { expect notices(open_paused()) == [] }

fn controls(tab: BrowserTab) -> List<Text> {
  tab.texts(css(".reading, .bench [aria-pressed=true], .keeping-up"))
}

// The herd that the page opens on, or the one that Undo then gives, unless there's a notice.
fn recovered(tab: BrowserTab, key: Str) -> List<Text>? {
  tab.reload()
  if notices(tab) == [if key == "design" { herd_notice } else { past_notice }] { return none }
  if key == "past" { tab.press("ctrl+z") }
  controls(tab)
}

test "whatever the damage, a save gives the herd that was put in it, or the page says it can't" {
  set_time_limit(240s)
  key = each("design", "past")
  tab = open_paused()
  for button in ["Ram", "Faces left", "Add a follower", "Leader"] { tab.click(button) }
  tab.store(:local, "past", none)
  tab.click("Walk")
  sound = ["design", "past"].map(part => (part, tab.stored(:local, part) else panic("it's saved")))
  text = tab.stored(:local, key) else panic("it's saved")
  herd = recovered(tab, key)
  expect herd is not none

  damages = [Damage.changed('1'), :left_out, :changed('x'), :added('0'), :cut_short]
  for at in 0..text.size by 7 {
    for (part, kept) in sound { tab.store(:local, part, kept) }
    tab.store(:local, key, damaged(text, at, damages[at % damages.size]))
    found = recovered(tab, key)
    expect found is none or found == herd
  }
}

test "a save with one wrong letter in a name, or one wrong digit, gets a notice" {
  (key, notice) = each(("design", herd_notice), ("past", past_notice))
  (right, wrong) = each((`"slots":12`, `"slots":13`), (`"slots"`, `"slats"`))
  tab = open_paused()
  tab.click("Ram")
  tab.store(:local, key, (tab.stored(:local, key) else "").replace(right, wrong))
  tab.reload()
  expect notices(tab) == [notice]
}

test "a link opens over a damaged save, with that save's notice until a change replaces it" {
  tab = open_paused()
  tab.click("Giraffe")
  herd = copied_herd(tab)

  friend = open_tab("/", browser: "friend")
  friend.click("Ram")
  friend.click("Horse")
  text = friend.stored(:local, "design") else panic("it's saved")
  friend.store(:local, "design", text[..text.size - 5])
  friend.visit("/?herd={herd}")
  expect is_pressed(friend, "Giraffe") and notices(friend) == [herd_notice]

  friend.type("Neck", "77")
  friend.reload()
  expect is_pressed(friend, "Giraffe") and friend.value("Neck") == "77" and notices(friend) == []
}

test "a save with a number that no slider gives starts over" {
  tab = open_paused()
  tab.store(:local, "design", `{"drum":{"slots":0}}`)
  tab.reload()
  expect tab.value("Slots") == "12" and notices(tab) == [herd_notice]
}
