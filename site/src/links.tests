// Copying a link and opening one, and what the page shows and says if it's damaged.
import codec
import json
import test_tabs { BrowserTab, open_tab }
import ./helpers {
  Damage, copied_herd, damaged, giraffe_link, is_pressed, notices, open_paused, open_shared,
  values_undone,
}

with test_tabs

test "a copied link shows the same herd in another browser" {
  tab = open_paused()
  tab.click("Ram")
  tab.type("Slots", "9")
  friend = open_shared(tab)
  expect friend.value("Legs") == "90" and friend.value("Slots") == "9"
}

test "a link's herd has its checksum first" {
  expect copied_herd(open_paused()).starts_with("2.8739a843.eyJhbmltYWwi")
}

test "looking at a linked herd doesn't lose your own" {
  tab = open_paused()
  tab.type("Legs", "77")
  tab.visit(giraffe_link())
  tab.click("Pause")
  expect tab.value("Legs") == "160"
  tab.visit("/")
  expect tab.value("Legs") == "77"
}

test "a change to a linked herd is kept, and Undo leads back to your own" {
  tab = open_paused(giraffe_link())
  tab.type("Neck", "30")
  expect tab.address() == "/" and open_paused().value("Neck") == "30"
  tab.click("Undo")
  expect tab.value("Neck") == "130"
  tab.click("Undo")
  expect tab.value("Neck") == "50"
}

test "your own herd can be had back on another day, after you've changed a linked one" {
  tab = open_paused()
  tab.type("Legs", "77")
  tab.visit(giraffe_link())
  tab.click("Walk")
  tab.close()
  expect values_undone(open_paused(), "Legs") == ["160", "77", "120"]
}

fn is_refused(tab: BrowserTab) -> Bool {
  notices(tab) == ["That link is damaged, so its herd can't be shown."]
}

test "a link with one wrong letter doesn't open on 13 slots" {
  herd = copied_herd(open_paused())
  friend = open_tab("/?herd={herd}", browser: "friend")
  expect is_pressed(friend, "Stag") and friend.value("Slots") == "12"
  expect notices(friend) == []

  friend.visit("/?herd={herd.replace("IjoxMiwi", "IjoxMywi")}")
  expect friend.value("Slots") == "12" and is_refused(friend)
}

// These damages get at the address itself, before the page reads the herd.
test "a link is refused if its herd is empty, or has a character that an address treats specially" {
  set_time_limit(120s)
  tab = open_paused()
  tab.click("Ram")
  herd = copied_herd(tab)
  damage = each(Damage.cut_short, :changed('%'), :added('&'), :added('#'), :changed('+'))
  for at in [0, 1, 3, herd.size - 1] {
    tab.visit("/?herd={damaged(herd, at, damage)}")
    expect is_refused(tab)
  }
}

test "a damaged link leaves your own herd and its Undo, which takes the link out of the address" {
  tab = open_paused()
  tab.click("Giraffe")
  herd = copied_herd(tab)
  tab.click("Ram")
  tab.click("Horse")
  tab.visit("/?herd={herd[..herd.size - 5]}")
  expect is_pressed(tab, "Horse") and is_refused(tab) and tab.address() != "/"
  tab.click("Undo")
  expect is_pressed(tab, "Ram") and tab.address() == "/"
}

test "a link with no checksum is refused if it's cut short" {
  expect is_refused(open_paused("/?herd=eyJhbmlt"))
}

test "a link whose follower has a size of 49 is refused" {
  text = json.encode(Design { follower: Design {}.calf() }).replace(`"size":60`, `"size":49`)
  tab = open_paused("/?herd={codec.base64_url(text)}")
  expect is_refused(tab) and tab.is_visible("Add a follower")
}
