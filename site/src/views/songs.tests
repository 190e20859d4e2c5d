import test_tabs { css, open_tab, wait }

import ../rules/samples { saga }
import ../sound/speaker { Speaker }
import ../state/metronome { Timekeeper }
import ../steps { FakeSpeaker, NoWorker, step }

with test_tabs, Speaker = FakeSpeaker {}, Timekeeper = NoWorker {}

test "a song is found once its creature is adult, and can then be replayed" {
  tab = open_tab("/")
  expect tab.texts(css(".songs .title")) == ["32 beats", "9 beats", "14 beats"]
  steps.tip_first_egg(tab)
  expect tab.texts(css(".ahead .title")) == ["9 beats"] and tab.is_visible("Songs found: 0 of 3")
  tab.type("Playhead", "37")
  expect tab.texts(css(".songs .title")) == ["32 beats", "Rainy Waltz", "14 beats"]
  tab.reload()
  expect tab.is_visible("Songs found: 1 of 3")
  tab.click("Replay Rainy Waltz")
  wait(20s)
  expect tab.is_visible("Adult, since beat 37 repeated beat 28. Rewind to try again.")
}

test "each of an egg's songs is found once, and keeps the touches that first found it" {
  tab = open_tab("/")
  tab.type("Playhead", "43")
  steps.tip_first_egg(tab)
  tab.type("Playhead", "37")
  expect tab.is_visible("Songs found: 2 of 3")

  // Holding the Feet at 0 on the first beat is a touch, though it changes no level.
  tab.click("Erase touches")
  tab.click("Hold Feet")
  step(tab, 1)
  tab.type("Playhead", "43")
  expect tab.is_visible("Songs found: 2 of 3") and tab.count(css("rect.touch")) == 1
  tab.click(css(".songs li:first-child button"))
  expect tab.count(css("rect.touch")) == 0
}

test "one egg's songs aren't counted as another's" {
  tab = open_tab("/")
  tab.type("Playhead", "43")
  expect tab.is_visible("Songs found: 1 of 3")
  tab.click("Zubo's egg")
  expect tab.is_visible("Songs found: 0 of 3")
  expect tab.texts(css(".songs .title")) == ["1 beat", "17 beats", "12 beats"]
}

test "a long song is listed, found and kept at its whole length" {
  tab = steps.open_egg(saga, [])
  expect tab.texts(css(".songs .title")) == ["297 beats", "14 beats", "12 beats"]
  tab.type("Playhead", "347")
  expect tab.is_visible("Songs found: 1 of 3")
  tab.click("Keep in the nest")
  expect tab.texts(css(".perch small")) == ["a phrase of 297 beats"]
}

test "a saved list of songs that's damaged is reported, and set aside" {
  tab = open_tab("/")
  tab.store(:unsent, "songbook", "[1]")
  tab.reload()
  expect tab.texts(css(".alert"))
    == ["The songs you had found couldn't be read, so that list starts again."]
  tab.type("Playhead", "43")
  expect tab.count(css(".alert")) == 0 and tab.stored(:unsent, "songbook.unread") == "[1]"
}
