import test_tabs { BrowserTab, css, open_tab }

import ../rules/growth
import ../rules/link
import ../rules/samples
import ../sound/speaker { Speaker }
import ./metronome { Timekeeper }
import ../steps { FakeSpeaker, NoWorker, keep, outlook, visit_nest }

with test_tabs, Speaker = FakeSpeaker {}, Timekeeper = NoWorker {}

// Bora, with its Tail held from beat 2 to beat 6.
const tipped_bora = "amRlY2RkZGNkWmVkZGRkZmVkYmVkZGRkZGVkemRkYmRkYmRjYmRlZGRkZWRkZGRkZWVkZGNkYmRkY2VkZmRkXmRkZGZmY2RkAJAA0AEQAVA"

fn sung_in_nest(tab: BrowserTab) -> List<Text> {
  visit_nest(tab)
  tab.texts(css(".perch .song b"))
}

test "the later of two songs with one title has a number, wherever it's shown" {
  tab = open_tab("/?egg={tipped_bora}")
  expect outlook(tab) == "Heading for Marble Round 2, a phrase of 13 beats"
  expect tab.count(css(".songs button")) == 0 and tab.attribute("Playhead", "max") == "32"
  keep(tab)
  tab.click("Desk")
  expect outlook(tab) == "Sings Marble Round 2, a phrase of 13 beats"
  tab.click("Erase touches")
  expect tab.attribute("Playhead", "max") == "56"
  keep(tab)
  tab.click("Desk")
  expect tab.texts(css(".songs button")) == ["Marble Round", "Marble Round 2"]
  tab.click("Replay Marble Round 2")
  expect outlook(tab) == "Heading for Marble Round 2, a phrase of 13 beats"

  tab.click("Zubo's egg")
  if each(false, true) { tab.reload() }
  expect sung_in_nest(tab) == ["Marble Round 2", "Marble Round"]
  expect tab.texts(css(".perch small")) == ["a phrase of 13 beats", "a phrase of 19 beats"]
}

fn listed(tab: BrowserTab) -> List<Text> { tab.texts(css(".songs .title")) }

// Holds one fader for four beats, with no other touches, and grows the egg to the end.
fn hold_alone(tab: BrowserTab, part: Str, from: Int) {
  if not tab.is_disabled("Erase touches") { tab.click("Erase touches") }
  tab.type("Playhead", "{from}")
  tab.click("Hold {part}")
  steps.step(tab, 4)
  tab.click("Hold {part}")
  tab.type("Playhead", tab.attribute("Playhead", "max") else "")
}

test "a title that no other song has stays as it was" {
  tab = open_tab("/")
  tab.type("Playhead", "43")
  hold_alone(tab, "Tail", 17)
  hold_alone(tab, "Crest", 11)
  expect listed(tab) == ["Harbor Ballad", "Rainy Waltz", "Foggy Round"]
}

const eight_songs =
  "Z2RjZGRlZGRkVmRkZGVmZGZkZWJkZGRkZWZkamRkZGRjZGNla2RkZGRkY2NlamRiZGRkZGRlYWRkZmJkZmRkXmRkZGZmY2Rk"

test "a song's number doesn't depend on which was found first" {
  holds = [
    ("Belly", 9, "Golden Trill 2"),
    ("Belly", 7, "Paper Trill 2"),
    ("Crest", 6, "Golden Trill"),
    ("Crest", 2, "Paper Trill"),
  ]

  tab = open_tab("/?egg={eight_songs}")
  for at in each([0, 1, 2, 3], [3, 2, 1, 0], [2, 0, 1, 3]) {
    (part, beat, title) = holds[at]
    hold_alone(tab, part, beat)
    expect outlook(tab) == "Sings {title}, a phrase of 2 beats" and tab.is_visible("Replay {title}")
  }

  expect tab.is_visible("Songs found: 4 of 8")
}

// Its Belly is slid to 7 from beat 5 to beat 9.
const slid_egg = "Z2RjZGRlZGRkWmVkZGRkZmVkYmVkZGRkZGVkamJmZGRkZGRjYmRlZGRkZWRkZGRkZWVkZGNkYmRkY2VkZmRkWmRlZmRkZWRkAUcBhwHHAgc"

test "a song that no single hold reaches is numbered last, and keeps that without its egg" {
  tab = open_tab("/?egg={slid_egg}")
  expect outlook(tab) == "Heading for Lunar Jig 2, a phrase of 4 beats"
  tab.type("Playhead", "25")
  expect tab.is_visible("Songs found: 0 of 2")
  steps.step(tab, 1)
  expect listed(tab).size == 3 and listed(tab)[2] == "Lunar Jig 2"
  keep(tab)
  tab.click("Desk")
  tab.click("Discard this egg")
  tab.click("Discard")
  expect tab.count(css(".tray button")) == 3 and sung_in_nest(tab) == ["Lunar Jig 2"]
}

// Each of these would be Ember Chord by itself, and no single hold reaches any of them.
const ember_chords = [1, 42, 72]

fn head_for_chord(tab: BrowserTab, number: Int) {
  life = growth.grow(samples.memory(), [samples.chord_touch(number)])
  tab.visit("/?egg={link.write(life)}")
}

fn lose_list(tab: BrowserTab) {
  tab.store(:unsent, "songbook", "[1]")
  tab.reload()
}

test "creatures keep their songs' titles apart when the list of songs has been set aside" {
  tab = open_tab("/")
  for number in ember_chords[..2] {
    head_for_chord(tab, number)
    keep(tab)
  }

  lose_list(tab)
  expect tab.is_visible("Songs found: 0 of 1")
  expect sung_in_nest(tab) == ["Ember Chord", "Ember Chord 2"]
  head_for_chord(tab, ember_chords[2])
  expect outlook(tab) == "Heading for Ember Chord 3, a held chord"
  keep(tab)
  expect sung_in_nest(tab) == ["Ember Chord", "Ember Chord 2", "Ember Chord 3"]
}

test "a creature's song that's found again after the list was lost has its title, and no other's" {
  tab = open_tab("/")
  for number in ember_chords[..2] {
    head_for_chord(tab, number)
    keep(tab)
  }

  lose_list(tab)
  head_for_chord(tab, ember_chords[1])
  steps.step(tab, 2)
  expect outlook(tab) == "Sings Ember Chord 2, a held chord"
  expect listed(tab) == ["1 beat", "Ember Chord", "Ember Chord 2"]
  expect sung_in_nest(tab) == ["Ember Chord", "Ember Chord 2"]
}

test "a long title's number isn't cut off" {
  tab = open_tab("/")
  for number in [24, 31] {
    head_for_chord(tab, number)
    steps.step(tab, 2)
  }

  expect listed(tab)[1..] == ["Clockwork Chord", "Clockwork Chord 2"]
  for width in [360, 390, 820, 1280] {
    tab.resize(width, 800)
    expect not tab.overflows_horizontally(css(".songs .title"))
  }
}
