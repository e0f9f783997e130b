// What the page shows and says when it's opened by a damaged link.
import test_tabs { BrowserTab, css, open_tab }
import ./helpers { is_pressed, open_paused }

with test_tabs

fn copied_herd(tab: BrowserTab) -> Text {
  tab.click("Copy link")
  (tab.copied() else "").cut_text("?herd=").1 else panic("the link has no herd")
}

fn is_refused(tab: BrowserTab) -> Bool {
  tab.texts(css(".toast")) == ["That link is damaged, so its herd can't be shown. ×"]
}

test "a link with one wrong letter doesn't open on 13 slots" {
  herd = copied_herd(open_paused())
  friend = open_tab("/?herd={herd}", browser: "friend")
  expect is_pressed(friend, "Stag") and friend.value("Slots") == "12"
  expect friend.count(css(".toast")) == 0

  friend.visit("/?herd={herd.replace("IjoxMiwi", "IjoxMywi")}")
  expect friend.value("Slots") == "12" and is_refused(friend)
}
