import test_tabs { BrowserTab, css, open_tab, wait }

import ../rules/samples { given, jumble, miki }
import ../sound/score
import ../sound/speaker { Speaker }
import ./metronome { Timekeeper }
import ../steps {
  FakeSpeaker, NoWorker, add_row, beat, from_to, heard_since, make_piece, open_duet, row_levels,
}

with test_tabs, Speaker = FakeSpeaker {}, Timekeeper = NoWorker {}

fn open_long_duet() -> BrowserTab { open_duet([1, 2, 4], [2, 3, 4]) }

const duet: List<(Int, List<Text>)> = [
  (1, ["7 7 0 6 2 7 0 3", "0 0 0 0 0 0 0 0"]),
  (2, ["7 7 0 5 3 7 0 3", "0 0 0 0 0 0 0 0"]),
  (9, ["7 7 0 7 1 7 0 2", "3 0 1 6 0 6 1 0"]),
  (17, ["0 0 0 0 0 0 0 0", "6 0 0 1 2 6 1 0"]),
  (25, ["7 7 0 6 2 7 0 3", "3 0 2 5 1 6 2 0"]),
  (32, ["7 6 0 7 1 7 0 1", "5 0 0 2 1 6 0 1"]),
]

test "the playhead can be put on any beat, silently, and each row shows its levels there" {
  tab = open_long_duet()
  sounds = Speaker.play.calls.size
  expect tab.is_visible("32 beats") and tab.attribute("Playhead", "max") == "32"
  expect tab.texts(css(".stage-row .title")) == ["Rainy Waltz", "Pebble Round"]
  for (at, expected) in duet {
    tab.type("Playhead", "{at}")
    expect beat(tab) == "{at}" and row_levels(tab) == expected
  }

  expect tab.is_disabled("Forward one beat")
  for _ in 0..8 { tab.click("Back one beat") }
  tab.click("Forward one beat")
  tab.click("Miki, bar 3")
  expect beat(tab) == "25" and row_levels(tab)[0] == "7 7 0 7 0 7 0 1"
  tab.click("Rewind")
  expect beat(tab) == "1" and Speaker.play.calls.size == sounds
}

test "the playhead goes back to beat 1 for good if an edit strands it, or in another piece" {
  tab = open_long_duet()
  tab.type("Playhead", "25")
  tab.click("Miki, bar 4")
  tab.click("Duet")
  expect beat(tab) == "25"
  if each(false, true) {
    for _ in 0..2 { tab.click("Jumble, bar 4") }
  } else {
    tab.click("New piece")
    expect tab.is_visible("No bar is on yet") and tab.is_disabled("Forward one beat")
    tab.click("Duet")
  }

  expect beat(tab) == "1" and tab.is_visible("32 beats")
}

test "a piece that's played from the start has the same levels, and ends on beat 1" {
  tab = open_long_duet()
  sounds = Speaker.play.calls.size
  tab.click("Play")
  wait(250ms)
  for at in 1..=32 {
    expect beat(tab) == "{at}" and tab.is_visible("Stop")
    if duet.first_where(it => it.0 == at) is some(row) { expect row_levels(tab) == row.1 }
    wait(500ms)
  }

  expect beat(tab) == "1" and tab.is_visible("Play")
  performers = [given(miki(), [1, 2, 4]), given(jumble(), [2, 3, 4])]
  expect heard_since(sounds) == from_to(1, 32).map(at => score.piece_notes(performers, at))
}

test "a beat has the same notes wherever Play began, and the creature's own song is as it was" {
  tab = open_long_duet()
  for voice in ["Feet", "Tail", "Throat", "Ears", "Crest", "Lantern"] {
    tab.click("Jumble's {voice}")
  }

  nest = tab.stored(:unsent, "nest")
  sounds = Speaker.play.calls.size
  tab.click("Play")
  wait(17s)
  whole = heard_since(sounds)
  tab.type("Playhead", "12")
  expect row_levels(tab)[1] == "4 0 0 4 0 0 0 0"

  // Stop leaves the playhead on the next beat, so nothing is skipped or played twice.
  tab.click("Play")
  wait(1200ms)
  tab.click("Stop")
  wait(2s)
  expect beat(tab) == "15"
  tab.click("Play")
  wait(17s)
  expect whole.size == 32 and heard_since(sounds + 32) == whole[11..]

  expect tab.stored(:unsent, "nest") == nest
  tab.click("Nest (3)")
  expect tab.texts(css(".perch b"))[1] == "Pebble Round"
  tab.click("Sing, Jumble")
  wait(4s)
  expect heard_since(sounds + 53).any(notes => notes.any(note => note.part == :ears))
}

test "an edit, a new tempo and a move of the playhead are heard from the next beat" {
  tab = open_long_duet()
  sounds = Speaker.play.calls.size
  tab.click("Play")
  wait(100ms)
  tab.click("Jumble, bar 1")
  tab.type("Tempo", "240")
  wait(350ms)
  expect Speaker.play.calls.size == sounds + 1
  wait(100ms)
  tab.type("Playhead", "30")
  wait(2s)
  performers = [given(miki(), [1, 2, 4]), given(jumble(), [1, 2, 3, 4])]
  expect heard_since(sounds + 1) == [2, 30, 31, 32].map(at => score.piece_notes(performers, at))
  expect Speaker.play.calls[sounds..].map(it => it.args.beat_seconds)
    == [0.5, 0.25, 0.25, 0.25, 0.25]
}

test "an edit that strands a performance ends it, and an empty piece can't be played or saved" {
  tab = open_long_duet()
  tab.type("Playhead", "26")
  tab.click("Play")
  tab.click("Remove Miki's row")
  expect tab.is_visible("Stop")
  tab.click("Jumble, bar 4")
  expect tab.is_enabled("Play") and beat(tab) == "1"
  for bar in [2, 3] { tab.click("Jumble, bar {bar}") }
  expect tab.is_disabled("Play") and tab.is_disabled("Download as sound")
}

test "Play hushes the desk and the choir, and a visit to another room doesn't stop it" {
  tab = open_long_duet()
  tab.click("Nest (3)")
  tab.click("Sing, Zubo")
  tab.click("Desk")
  tab.click("Play")
  tab.click("Stage")
  sounds = Speaker.play.calls.size
  tab.click("Play")
  tab.click("Nest (3)")
  expect tab.is_visible("A piece is being performed, so nobody can rest.")
  expect tab.texts(css(".singing h2")) == ["Miki"]
  tab.click("Desk")
  expect tab.is_visible("Play")
  wait(2200ms)
  tab.click("Stage ♪")
  expect beat(tab) == "5" and Speaker.play.calls.size == sounds + 5
}

const interruptions: List<List<Str>> = [
  ["Nest (3)", "Hush"],
  ["Nest (3)", "Sing, Zubo"],
  ["Nest (3)", "All sing"],
  ["Nest (3)", "Replay Zubo's growth"],
  ["Nest (3)", "Cross two creatures", "Lay the egg"],
  ["Desk", "Play"],
  ["Desk", "Step one beat"],
  ["Desk", "Replay Rainy Waltz"],
]

test "any other sound stops a performance, on the next beat, and so do Hush and a new egg" {
  set_time_limit(2m)
  tab = open_long_duet()
  tab.click("Desk")
  tab.click("Miki's egg")
  tab.click("Stage")
  tab.click("Play")
  wait(1200ms)
  for label in interruptions[each(0..interruptions.size)] { tab.click(label) }
  wait(2s)
  tab.click("Stage")
  expect beat(tab) == "4" and tab.is_visible("Play")
}

test "another piece stops a performance, even when another tab's deletion brings it on" {
  tab = open_long_duet()
  make_piece(tab, "Solo")
  add_row(tab, "Zubo", [1, 2])
  tab.click("Play")
  wait(1200ms)
  tab.click("Solo")
  expect tab.is_visible("Stop")
  sounds = Speaker.play.calls.size
  if each(false, true) {
    tab.click("Duet")
  } else {
    other = open_tab("/")
    for label in ["Stage", "Solo", "Delete this piece", "Delete"] { other.click(label) }
  }

  wait(2s)
  expect tab.value("Name of the piece") == "Duet" and beat(tab) == "1"
  expect Speaker.play.calls.size == sounds
}
