import test_tabs { css, open_tab, wait }

import ../sound/speaker { Speaker }
import ../steps { FakeSpeaker, NoWorker, all_stored, belongings, meters, raise_wild_egg }
import ./metronome { Timekeeper }

with test_tabs, Speaker = FakeSpeaker {}, Timekeeper = NoWorker {}

test "nothing that a person has made is kept only where a crash can lose it" {
  tab = open_tab("/")
  raise_wild_egg(tab)
  owned = belongings(tab)
  for save in all_stored(tab) {
    if save.area != :unsent { tab.store(save.area, save.name, none) }
  }

  tab.reload()
  expect owned.has("Nest (1)") and belongings(tab) == owned
}

test "what an older version saved is carried on with, until it's replaced" {
  tab = open_tab("/")
  raise_wild_egg(tab)
  owned = belongings(tab)
  for name in ["nest", "songbook"] {
    tab.store(:local, name, tab.stored(:unsent, name))
    tab.store(:unsent, name, none)
  }

  tab.reload()
  expect belongings(tab) == owned
  raise_wild_egg(tab)
  tab.reload()
  tab.click(css(".tray button:nth-child(2)"))
  expect tab.is_visible("Nest (2)") and tab.count(css(".songs button")) == 1
}

test "an older version's save that's damaged is reported, and left as it is" {
  name = each("nest", "songbook")
  tab = open_tab("/")
  tab.store(:local, name, "[1]")
  tab.reload()
  expect tab.count(css(".alert")) == 1
  raise_wild_egg(tab)
  expect tab.count(css(".alert")) == 0 and tab.stored(:local, name) == "[1]"
}

// The page saved these in January 2027, 67 seconds into a test. It had made Duet, and then Zubo had
// sung in the nest for 30 seconds.
const earlier_nest: Str = embed "earlier_saves/nest.json"
const earlier_songbook: Str = embed "earlier_saves/songbook.json"
const earlier_pieces: Str = embed "earlier_saves/pieces.json"
const earlier_tally: Str = embed "earlier_saves/tally.json"

test "an earlier build's saves open with the same songs, meters and piece" {
  tab = open_tab("/")
  wait(67s)
  tab.store(:unsent, "nest", earlier_nest)
  tab.store(:unsent, "songbook", earlier_songbook)
  tab.store(:unsent, "pieces", earlier_pieces)
  tab.store(:local, "tally", earlier_tally)
  tab.reload()
  expect tab.count(css(".alert")) == 0 and tab.is_visible("Replay Rainy Waltz")
  tab.click("Nest (3)")
  expect tab.texts(css(".perch .song b")) == ["Rainy Waltz", "Pebble Round", "Thistle Chord"]
  expect meters(tab) == "94% 89% 94% 89% 86% 79%"
  wait(3500ms)
  expect meters(tab) == "94% 94% 94% 94% 86% 84%"
  tab.click("Stage")
  expect tab.value("Name of the piece") == "Duet" and tab.value("Tempo") == "90"
  expect steps.rows(tab) == ["Miki 1 2 4", "Jumble 2 3 without Feet"]
}
