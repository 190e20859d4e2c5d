import test_tabs { open_tab, wait }

import ../steps { FakeSpeaker }

with test_tabs, Speaker = FakeSpeaker {}

fn heard(call: Size) -> Text {
  Speaker.play.calls[call].args.notes.map(note => "{note.part.voice} {note.pitch}").join(", ")
}

test "each beat plays the voices of the faders that are up, and nothing plays before Play" {
  tab = open_tab("/")
  wait(2s)
  expect Speaker.play.calls.is_empty()
  tab.click("Play")
  wait(700ms)
  tab.click("Pause")
  wait(2s)
  expect Speaker.play.calls.size == 2 and Speaker.play.calls[0].args.beat_seconds == 0.5
  expect heard(0) == "bass 38, marimba 57, strings 52, choir 54"
  expect heard(1) == "bass 40, strings 54, choir 57"
}

test "a fader that's held down is silent" {
  tab = open_tab("/")
  tab.click("Hold Belly")
  steps.step(tab, 1)
  expect heard(0) == "marimba 57, strings 52, choir 54"
}

test "Mute turns the sound off, and on again" {
  tab = open_tab("/")
  tab.click("Mute")
  tab.click("Mute")
  expect Speaker.set_volume.calls.map(call => call.args.volume) == [0.0, 1.0]
}
