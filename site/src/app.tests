import test_tabs { css, open_tab }

import ./steps { FakeSpeaker, keep }

with test_tabs, Speaker = FakeSpeaker {}

test "the desk, the nest and the crossing fit a phone and a tablet" {
  tab = open_tab("/")
  tab.resize(each(360, 820), 800)
  expect not tab.overflows_horizontally(css("html"))
  keep(tab)
  tab.click("Desk")
  tab.click("Zubo's egg")
  keep(tab)
  expect not tab.overflows_horizontally(css("html"))
  tab.click("Cross two creatures")
  expect not tab.overflows_horizontally(css("dialog"))
}

test "the faders stay under the finger as the page's words change" {
  tab = open_tab("/")
  tab.resize(each(360, 1280), 800)
  before = tab.bounding_box(css(".strips")).y - tab.bounding_box(css("h1")).y
  tab.click("Hold Wings")
  expect tab.bounding_box(css(".strips")).y - tab.bounding_box(css("h1")).y == before
}
