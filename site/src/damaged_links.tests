// What the page shows and says when it's opened by a damaged link.
import test_tabs { BrowserTab, open_tab }
import ./helpers { Damage, copied_herd, damaged, is_pressed, notices, open_paused }

with test_tabs

fn is_refused(tab: BrowserTab) -> Bool {
  notices(tab) == ["That link is damaged, so its herd can't be shown."]
}

test "a link with one wrong letter doesn't open on 13 slots" {
  herd = copied_herd(open_paused())
  friend = open_tab("/?herd={herd}", browser: "friend")
  expect is_pressed(friend, "Stag") and friend.value("Slots") == "12"
  expect notices(friend) == []

  friend.visit("/?herd={herd.replace("IjoxMiwi", "IjoxMywi")}")
  expect friend.value("Slots") == "12" and is_refused(friend)
}

// These damages get at the address itself, before the page reads the herd.
test "a link is refused if its herd is empty, or has a character that an address treats specially" {
  set_time_limit(120s)
  tab = open_paused()
  tab.click("Ram")
  herd = copied_herd(tab)
  damage = each(Damage.cut_short, :changed('%'), :added('&'), :added('#'), :changed('+'))
  for at in [0, 1, 3, herd.size - 1] {
    tab.visit("/?herd={damaged(herd, at, damage)}")
    expect is_refused(tab)
  }
}

test "a link's herd has its checksum first" {
  expect copied_herd(open_paused()).starts_with("2.8739a843.eyJhbmltYWwi")
}

test "a damaged link leaves your own herd and its Undo, which takes the link out of the address" {
  tab = open_paused()
  tab.click("Giraffe")
  herd = copied_herd(tab)
  tab.click("Ram")
  tab.click("Horse")
  tab.visit("/?herd={herd[..herd.size - 5]}")
  expect is_pressed(tab, "Horse") and is_refused(tab) and tab.address() != "/"
  tab.click("Undo")
  expect is_pressed(tab, "Ram") and tab.address() == "/"
}
