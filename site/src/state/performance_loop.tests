// A performance with Loop on.
import test_tabs { BrowserTab, open_tab, wait }

import ../rules/cast { Performer }
import ../rules/samples { given, jumble, miki }
import ../sound/score { Note }
import ../sound/speaker { Speaker }
import ./metronome { Timekeeper }
import ../steps {
  FakeSpeaker, NoWorker, add_row, beat, from_to, heard_since, make_piece, open_duet,
  open_with_three_creatures, row_levels,
}

with test_tabs, Speaker = FakeSpeaker {}, Timekeeper = NoWorker {}

fn open_short_duet() -> BrowserTab { open_duet([1, 2], [2]) }

fn duet() -> List<Performer> { [given(miki(), [1, 2]), given(jumble(), [2])] }

fn notes_of(performers: [Performer], beats: [Int]) -> List<List<Note>> {
  beats.map(at => score.piece_notes(performers, at))
}

// Waits through these beats at tempo 120, from 10 ms into the one before. Each has to be on time.
fn follow(tab: BrowserTab, beats: [Int]) {
  for at in beats {
    sounds = Speaker.play.calls.size
    wait(480ms)
    expect Speaker.play.calls.size == sounds
    wait(20ms)
    expect Speaker.play.calls.size == sounds + 1 and beat(tab) == "{at}"
  }
}

fn start_loop(tab: BrowserTab) {
  tab.click("Loop")
  tab.click("Play")
  wait(10ms)
}

test "a loop goes round in time, and each time round has the same levels and notes" {
  tab = open_short_duet()
  (sounds, pieces) = (Speaker.play.calls.size, tab.stored(:unsent, "pieces"))
  start_loop(tab)
  for round in 1..=3 {
    if round > 1 { follow(tab, [1]) }
    expect row_levels(tab) == ["7 7 0 6 2 7 0 3", "0 0 0 0 0 0 0 0"]
    follow(tab, from_to(2, 9))
    expect row_levels(tab) == ["7 7 0 7 1 7 0 2", "3 0 1 6 0 6 1 0"]
    follow(tab, from_to(10, 16))
    expect row_levels(tab) == ["7 7 0 7 0 7 0 1", "6 0 1 2 3 7 2 0"]
  }

  once = notes_of(duet(), from_to(1, 16))
  expect heard_since(sounds) == once + once + once and tab.stored(:unsent, "pieces") == pieces
  tab.click("Stop")
  tab.click("Play")
  wait(20_250ms)
  expect beat(tab) == "9"
}

test "a loop goes back to beat 1 wherever Play began, and Stop leaves it on the next beat" {
  (heard, left_on): (List<Int>, Text) = each(([13, 14, 15, 16, 1, 2], "3"), ([13, 14, 15, 16], "1"))
  tab = open_short_duet()
  tab.type("Playhead", "13")
  sounds = Speaker.play.calls.size
  start_loop(tab)
  follow(tab, heard[1..])
  tab.click("Stop")
  wait(2s)
  expect beat(tab) == left_on and heard_since(sounds) == notes_of(duet(), heard)
}

test "Loop can be switched at any time, without a sound or a move of the playhead" {
  tab = open_short_duet()
  sounds = Speaker.play.calls.size
  tab.type("Playhead", "7")
  for _ in 0..2 { tab.click("Loop") }
  expect beat(tab) == "7" and not tab.is_checked("Loop")
  tab.click("Rewind")
  tab.click("Play")
  wait(10ms)
  follow(tab, from_to(2, 16))
  tab.click("Loop")
  expect beat(tab) == "16" and tab.is_checked("Loop")
  follow(tab, from_to(1, 5))
  tab.click("Loop")
  follow(tab, from_to(6, 16))
  wait(2s)
  expect heard_since(sounds) == notes_of(duet(), from_to(1, 16) + from_to(1, 16))
  expect beat(tab) == "1" and tab.is_visible("Play")
}

test "switching Loop off during the last beat is soon enough" {
  tab = open_short_duet()
  tab.type("Playhead", "16")
  sounds = Speaker.play.calls.size
  start_loop(tab)
  tab.click("Loop")
  wait(2s)
  expect Speaker.play.calls.size == sounds + 1 and beat(tab) == "1" and tab.is_visible("Play")
}

test "a loop follows its piece's length, and starts over if it's stranded, until the piece is empty" {
  tab = open_short_duet()
  other = open_tab("/")
  other.click("Stage")
  editor = if each(false, true) { other } else { tab }
  start_loop(tab)
  follow(tab, from_to(2, 12))
  editor.click("Jumble, bar 3")
  follow(tab, from_to(13, 24))
  expect row_levels(tab)[1] == "3 0 2 5 0 6 1 0"
  follow(tab, from_to(1, 20))
  sounds = Speaker.play.calls.size
  editor.click("Jumble, bar 3")
  follow(tab, [1, 2])
  expect heard_since(sounds) == notes_of(duet(), [1, 2])
  for bar in ["Miki, bar 1", "Miki, bar 2", "Jumble, bar 2"] { editor.click(bar) }
  expect tab.is_disabled("Play") and tab.is_checked("Loop") and beat(tab) == "1"
  editor.click("Miki, bar 1")
  wait(2s)
  expect Speaker.play.calls.size == sounds + 2
}

test "an edit that strands a stopped playhead doesn't start a loop" {
  tab = open_short_duet()
  tab.click("Jumble, bar 3")
  tab.type("Playhead", "20")
  for label in ["Loop", "Jumble, bar 3"] { tab.click(label) }
  wait(2s)
  expect beat(tab) == "1" and tab.is_visible("Play")
}

test "empty bars at the start are played as silence each time round" {
  tab = open_with_three_creatures()
  make_piece(tab, "Solo")
  add_row(tab, "Zubo", [2])
  sounds = Speaker.play.calls.size
  start_loop(tab)
  for count in 0..32 {
    is_silent = count % 16 < 8
    expect row_levels(tab) == [if is_silent { "0 0 0 0 0 0 0 0" } else { "0 7 5 7 7 5 7 7" }]
    expect heard_since(sounds + count).map(notes => notes.is_empty()) == [is_silent]
    follow(tab, [(count + 1) % 16 + 1])
  }
}

test "Loop belongs to the tab, and lasts through another room, Hush and another piece" {
  tab = open_short_duet()
  saved = steps.all_stored(tab)
  expect not tab.is_checked("Loop")
  tab.click("Loop")
  expect steps.all_stored(tab) == saved
  make_piece(tab, "Solo")
  for label in ["Duet", "Play", "Nest (3)"] { tab.click(label) }
  wait(10_250ms)
  tab.click("Stage ♪")
  expect beat(tab) == "5"
  for label in each<List<Str>>(["Solo"], ["Nest (3)", "Hush", "Stage"]) { tab.click(label) }
  sounds = Speaker.play.calls.size
  wait(10s)
  expect Speaker.play.calls.size == sounds and tab.is_visible("Play") and tab.is_checked("Loop")

  other = open_tab("/")
  other.click("Stage")
  expect not other.is_checked("Loop")
  tab.reload()
  tab.click("Stage")
  expect not tab.is_checked("Loop")
}
