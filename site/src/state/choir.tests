import test_tabs { css, open_tab, wait }

import ../rules/samples { plain_mixes }
import ../rules/starters
import ../rules/wiring { Wiring }
import ../sound/speaker { Speaker }
import ./metronome { Timekeeper }
import ../steps { FakeSpeaker, NoWorker, keep, meters }

with test_tabs, Speaker = FakeSpeaker {}, Timekeeper = NoWorker {}

// The notes of an untouched egg on one beat, which may be long after it's adult.
fn plain_notes(wiring: Wiring, at: Size) -> List<Note> {
  mixes = plain_mixes(wiring, [], at)
  score.notes(mixes[at - 1], mixes[at], at)
}

fn pitches(notes: [Note]) -> List<Text> {
  Set.of(notes.map(note => "{note.part.voice} {note.pitch}")).keys().sorted()
}

test "each singer is heard in its own song from when it joins, and so is the desk" {
  tab = open_tab("/")
  keep(tab)
  tab.click("Desk")
  tab.click("Jumble's egg")
  jumble_adult = (tab.attribute("Playhead", "max") else "").to_int() else panic("no playhead")
  keep(tab)

  // Miki, who was adult at beat 43, has three beats alone, and then five with Jumble.
  tab.click("Sing, Miki")
  wait(1250ms)
  tab.click("Sing, Jumble")
  wait(2500ms)
  tab.click("Desk")
  tab.click("Zubo's egg")
  tab.click("Play")
  wait(4s)
  expect Speaker.play.calls.size == 16
  for index, call in Speaker.play.calls {
    var expected = plain_notes(starters.first, 44 + index)
    if index >= 3 {
      expected += plain_notes(starters.second, jumble_adult + index - 2)
    }

    if index >= 8 { expected += plain_notes(starters.third, index - 7) }
    expect pitches(call.args.notes) == pitches(expected)
  }
}

test "a singer stops when its food runs out, though it has rest to spare" {
  tab = open_tab("/")
  keep(tab)
  wait(3m)
  expect meters(tab) == "15% 100%"
  tab.click("Sing, Miki")
  wait(44s)
  expect tab.count(css(".singing")) == 1
  wait(1500ms)
  expect tab.count(css(".singing")) == 0 and meters(tab) == "0% 70%"
}

test "singers in two tabs each pay as a singer, at any tempo, and a listener pays once" {
  tab = steps.open_with_three_creatures()
  other = open_tab("/")
  other.type("Tempo", "50")
  other.click("Nest (3)")
  tab.click("Sing, Miki")
  other.click("Sing, Zubo")
  wait(29_900ms)

  // Each had 96.9% of its food. Jumble loses 2.5 and 10 points, and the singers 10 and 20.
  for it in [tab, other] { expect meters(it) == "86% 80% 94% 90% 86% 80%" }
}

test "a step plays the desk's beat alone, even while a creature sings" {
  tab = open_tab("/")
  keep(tab)
  tab.click("Sing, Miki")
  tab.click("Desk")
  tab.click("Zubo's egg")
  steps.step(tab, 1)
  expect pitches(Speaker.play.calls[1].args.notes) == pitches(plain_notes(starters.third, 1))
}

test "a singer keeps to the tempo, whatever is done at the desk" {
  set_time_limit(3m)
  tab = open_tab("/")
  keep(tab)
  tab.click("Sing, Miki")
  tab.click("Desk")
  tab.click("Zubo's egg")
  for _ in 0..2 {
    tab.press(each("p", "s", "r", "e", "m", "1"))
    wait(600ms)
  }

  if tab.is_visible("Pause") { tab.click("Pause") }
  wait(1s)
  sung = Speaker.play.calls[Speaker.play.calls.size - 1].args.notes
  expect pitches(sung) == pitches(plain_notes(starters.first, 43 + 5))
}
