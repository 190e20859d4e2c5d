import test_tabs { css, open_tab, wait }

import ../rules/samples { epic, plain_mixes, wanderer }
import ./metronome { Timekeeper }
import ../steps { FakeSpeaker, NoWorker, beat, keep, levels, meters, open_egg }

with test_tabs, Speaker = FakeSpeaker {}, Timekeeper = NoWorker {}

fn heard(call: Size) -> Text {
  Speaker.play.calls[call].args.notes.map(note => "{note.part.voice} {note.pitch}").join(", ")
}

test "each beat plays the voices of the faders that are up, and nothing plays before Play" {
  tab = open_tab("/")
  wait(2s)
  expect Speaker.play.calls.is_empty()
  tab.click("Play")
  wait(700ms)
  tab.click("Pause")
  wait(2s)
  expect Speaker.play.calls.size == 2 and Speaker.play.calls[0].args.beat_seconds == 0.5
  expect heard(0) == "bass 38, marimba 57, strings 52, choir 54"
  expect heard(1) == "bass 40, strings 54, choir 57"
}

test "a fader that's held down is silent" {
  tab = open_tab("/")
  tab.click("Hold Belly")
  steps.step(tab, 1)
  expect heard(0) == "marimba 57, strings 52, choir 54"
}

test "Mute turns the sound off, and on again" {
  tab = open_tab("/")
  tab.click("Mute")
  tab.click("Mute")
  expect Speaker.set_volume.calls.map(call => call.args.volume) == [0.0, 1.0]
}

test "the tempo sets how long the notes last, and a minute of any tempo is a minute of noise" {
  (beats_a_minute, seconds) = each((50, 1.2), (240, 0.25))
  tab = open_tab("/")
  keep(tab)
  tab.click("Desk")
  tab.type("Tempo", "{beats_a_minute}")
  tab.click("Play")
  tab.click("Nest (1)")
  wait(61s)
  expect meters(tab) == "24% 19%"
  expect Speaker.play.calls.all(call => call.args.beat_seconds == seconds)
}

test "a new tempo leaves the beat that's sounding as long as it was" {
  tab = open_tab("/")
  tab.type("Tempo", "50")
  tab.click("Play")
  wait(1300ms)
  tab.type("Tempo", "240")
  wait(1090ms)
  for at in 2..6 {
    expect beat(tab) == "{at}"
    wait(20ms)
    expect beat(tab) == "{at + 1}"
    wait(230ms)
  }
}

test "stepping through the beats is noise too" {
  tab = open_tab("/")
  keep(tab)
  tab.click("Desk")
  for _ in 0..20 {
    steps.step(tab, 1)
    wait(500ms)
  }

  tab.click("Nest (1)")
  expect meters(tab) == "29% 36%"
}

test "every beat of a long growth is shown and played, and then its song comes round again" {
  set_time_limit(2m)
  mixes = plain_mixes(epic, [], 420)
  tab = open_egg(epic, [])
  tab.click("Play")
  wait(250ms)
  for at in 1..=420 {
    expect levels(tab) == mixes[at].map(level => "{level}").join(" ")
    expect beat(tab) == "{if at <= 374 { at } else { at - 336 }}"
    expect (tab.count(css(".hatched")) == 1) == (at >= 374)
    expect Speaker.play.calls.size == at
    expect Speaker.play.calls[at - 1].args.notes == score.notes(mixes[at - 1], mixes[at], at)
    wait(500ms)
  }
}

test "an egg that doesn't repeat within the tape never hatches" {
  tab = open_egg(wanderer, [])
  tab.type("Playhead", "398")
  tab.click("Play")
  wait(10s)
  expect beat(tab) == "400" and Speaker.play.calls.size == 2
  expect levels(tab) == plain_mixes(wanderer, [], 400)[400].map(level => "{level}").join(" ")
  expect tab.is_visible("No song before the tape runs out")
  expect tab.count(css(".hatched, .keep button, .songs")) == 0
}
