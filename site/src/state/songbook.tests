import test_tabs { BrowserTab, css, open_tab }

import ../sound/speaker { Speaker }
import ../steps { FakeSpeaker, keep }

with test_tabs, Speaker = FakeSpeaker {}

// Bora, with its Tail held from beat 2 to beat 6.
const tipped_bora = "amRlY2RkZGNkWmVkZGRkZmVkYmVkZGRkZGVkemRkYmRkYmRjYmRlZGRkZWRkZGRkZWVkZGNkYmRkY2VkZmRkXmRkZGZmY2RkAJAA0AEQAVA"

fn outlook(tab: BrowserTab) -> Text { tab.texts(css(".outlook")).join("") }

fn sung_in_nest(tab: BrowserTab) -> List<Text> {
  tab.click(css("[role=tab]", showing: "Nest"))
  tab.texts(css(".perch .song b"))
}

test "the later of two songs with one title has a number, wherever it's shown" {
  tab = open_tab("/?egg={tipped_bora}")
  expect outlook(tab) == "Heading for Marble Round 2, a phrase of 13 beats"
  expect tab.count(css(".songs button")) == 0 and tab.attribute("Playhead", "max") == "32"
  keep(tab)
  tab.click("Desk")
  expect outlook(tab) == "Sings Marble Round 2, a phrase of 13 beats"
  tab.click("Erase touches")
  expect tab.attribute("Playhead", "max") == "56"
  keep(tab)
  tab.click("Desk")
  expect tab.texts(css(".songs button")) == ["Marble Round", "Marble Round 2"]
  tab.click("Replay Marble Round 2")
  expect outlook(tab) == "Heading for Marble Round 2, a phrase of 13 beats"

  tab.click("Zubo's egg")
  if each(false, true) { tab.reload() }
  expect sung_in_nest(tab) == ["Marble Round 2", "Marble Round"]
  expect tab.texts(css(".perch small")) == ["a phrase of 13 beats", "a phrase of 19 beats"]
}
