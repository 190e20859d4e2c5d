import test_tabs { BrowserTab, css, open_tab, wait }

import ../rules/samples { saga }
import ../sound/speaker { Speaker }
import ../state/metronome { Timekeeper }
import ../steps { FakeSpeaker, NoWorker, beat, levels, step }

with test_tabs, Speaker = FakeSpeaker {}, Timekeeper = NoWorker {}

fn eggs(tab: BrowserTab) -> List<Text> { tab.texts(css(".tray button")) }

test "another egg starts from silence, with none of the last one's holds" {
  tab = open_tab("/")
  tab.click("Hold Feet")
  step(tab, 3)
  tab.click("Miki's egg")
  expect beat(tab) == "3"
  tab.click("{eggs(tab)[2]}'s egg")
  expect beat(tab) == "0" and tab.count(css(".held")) == 0 and tab.is_disabled("Erase touches")
  tab.type("Playhead", "30")
  expect levels(tab) == "0 7 5 7 7 5 7 7" and tab.has_text(css(".outlook"), "a held chord")
}

test "a wild egg goes on the desk, and is still there after a reload" {
  tab = open_tab("/")
  tab.click("Find a wild egg")
  tab.reload()
  expect eggs(tab).size == 4 and tab.texts(css(".incubator h2")) == [eggs(tab)[0]]
  expect eggs(tab)[1] == "Miki" and tab.count(css("rect.moment")) > 0
}

test "an egg is discarded only once that's confirmed, and never the last one" {
  tab = open_tab("/")
  tab.click("Discard this egg")
  expect tab.is_visible("Discard Miki's egg?")
  tab.press("escape")
  expect eggs(tab).size == 3
  for _ in 0..2 {
    tab.click("Discard this egg")
    tab.click("Discard")
  }

  expect eggs(tab) == tab.texts(css(".incubator h2")) and tab.is_disabled("Discard this egg")
}

test "a song is found once its creature is adult, and can then be replayed" {
  tab = open_tab("/")
  expect tab.texts(css(".songs .title")) == ["32 beats", "9 beats", "14 beats"]
  steps.tip_first_egg(tab)
  expect tab.texts(css(".ahead .title")) == ["9 beats"] and tab.is_visible("Songs found: 0 of 3")
  tab.type("Playhead", "37")
  expect tab.texts(css(".songs .title")) == ["32 beats", "Rainy Waltz", "14 beats"]
  tab.reload()
  expect tab.is_visible("Songs found: 1 of 3")
  tab.click("Replay Rainy Waltz")
  wait(20s)
  expect tab.is_visible("Adult, since beat 37 repeated beat 28. Rewind to try again.")
}

test "each of an egg's songs is found once, and keeps the touches that first found it" {
  tab = open_tab("/")
  tab.type("Playhead", "43")
  steps.tip_first_egg(tab)
  tab.type("Playhead", "37")
  expect tab.is_visible("Songs found: 2 of 3")

  // Holding the Feet at 0 on the first beat is a touch, though it changes no level.
  tab.click("Erase touches")
  tab.click("Hold Feet")
  step(tab, 1)
  tab.type("Playhead", "43")
  expect tab.is_visible("Songs found: 2 of 3") and tab.count(css("rect.touch")) == 1
  tab.click(css(".songs li:first-child button"))
  expect tab.count(css("rect.touch")) == 0
}

test "one egg's songs aren't counted as another's" {
  tab = open_tab("/")
  tab.type("Playhead", "43")
  expect tab.is_visible("Songs found: 1 of 3")
  tab.click("Zubo's egg")
  expect tab.is_visible("Songs found: 0 of 3")
  expect tab.texts(css(".songs .title")) == ["1 beat", "17 beats", "12 beats"]
}

test "a long song is listed, found and kept at its whole length" {
  tab = steps.open_egg(saga, [])
  expect tab.texts(css(".songs .title")) == ["297 beats", "14 beats", "12 beats"]
  tab.type("Playhead", "347")
  expect tab.is_visible("Songs found: 1 of 3")
  tab.click("Keep in the nest")
  expect tab.texts(css(".perch small")) == ["a phrase of 297 beats"]
}

test "a saved list of songs that's damaged is reported, and set aside" {
  tab = open_tab("/")
  tab.store(:unsent, "songbook", "[1]")
  tab.reload()
  expect tab.texts(css(".alert"))
    == ["The songs you had found couldn't be read, so that list starts again."]
  tab.type("Playhead", "43")
  expect tab.count(css(".alert")) == 0 and tab.stored(:unsent, "songbook.unread") == "[1]"
}
