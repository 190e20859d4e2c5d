import test_tabs { BrowserTab, css, open_tab }

import ../sound/speaker { Speaker }
import ../state/metronome { Timekeeper }
import ../steps { FakeSpeaker, NoWorker, beat, levels, step }

with test_tabs, Speaker = FakeSpeaker {}, Timekeeper = NoWorker {}

fn eggs(tab: BrowserTab) -> List<Text> { tab.texts(css(".tray button")) }

test "another egg starts from silence, with none of the last one's holds" {
  tab = open_tab("/")
  tab.click("Hold Feet")
  step(tab, 3)
  tab.click("Miki's egg")
  expect beat(tab) == "3"
  tab.click("{eggs(tab)[2]}'s egg")
  expect beat(tab) == "0" and tab.count(css(".held")) == 0 and tab.is_disabled("Erase touches")
  tab.type("Playhead", "30")
  expect levels(tab) == "0 7 5 7 7 5 7 7" and tab.has_text(css(".outlook"), "a held chord")
}

test "a wild egg goes on the desk, and is still there after a reload" {
  tab = open_tab("/")
  tab.click("Find a wild egg")
  tab.reload()
  expect eggs(tab).size == 4 and tab.texts(css(".incubator h2")) == [eggs(tab)[0]]
  expect eggs(tab)[1] == "Miki" and tab.count(css("rect.moment")) > 0
}

test "an egg is discarded only once that's confirmed, and never the last one" {
  tab = open_tab("/")
  tab.click("Discard this egg")
  expect tab.is_visible("Discard Miki's egg?")
  tab.press("escape")
  expect eggs(tab).size == 3
  for _ in 0..2 {
    tab.click("Discard this egg")
    tab.click("Discard")
  }

  expect eggs(tab) == tab.texts(css(".incubator h2")) and tab.is_disabled("Discard this egg")
}
