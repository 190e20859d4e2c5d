import test_tabs { css, open_tab, wait }

import ../rules/samples
import ../rules/starters
import ../rules/wiring { Hands }
import ../sound/speaker { Speaker }
import ../state/metronome { Timekeeper }
import ../steps { FakeSpeaker, NoWorker, beat, outlook, step }

with test_tabs, Speaker = FakeSpeaker {}, Timekeeper = NoWorker {}

const out_of_tape =
  "The tape ran out before a mix repeated with no touch in between. Rewind and try another touch."

test "an egg hatches on the beat that repeats, and not one beat sooner" {
  tab = open_tab("/")
  tab.type("Playhead", "42")
  expect tab.name_of(css(".incubator svg")) == "Miki, in the egg"
  expect outlook(tab).starts_with("Heading for ") and outlook(tab).ends_with("a phrase of 32 beats")
  step(tab, 1)
  expect tab.name_of(css(".incubator svg")) == "Miki, hatched"
  expect tab.is_visible("Adult, since beat 43 repeated beat 11. Rewind to try again.")
    and tab.is_disabled("Hold Tail")
}

test "holding a lit fader for four beats tips the song, as the page says it will" {
  tab = open_tab("/")
  tab.type("Playhead", "11")
  expect tab.is_visible("When a fader's lamp lights, hold it for four beats to tip the song.")
  tab.click("Hold Crest")
  expect tab.is_visible("Play or step, to record this hold.")
  step(tab, 3)
  expect outlook(tab).ends_with("a phrase of 32 beats") and tab.count(css(".tipped")) == 0
  step(tab, 1)
  expect outlook(tab) == "Let go now for Rainy Waltz, a phrase of 9 beats"
  tab.click("Hold Crest")
  expect tab.is_visible("Tipped! That's not the song it would have grown alone.")
  tab.click("Play")
  wait(15s)
  expect outlook(tab) == "Sings Rainy Waltz, a phrase of 9 beats"
  expect tab.is_visible("Adult, since beat 37 repeated beat 28. Rewind to try again.")
}

test "the creature's parts move with their own faders" {
  tab = open_tab("/")
  tab.type("Playhead", "17")
  for (part, level) in [("feet", 7), ("tail", 1), ("wings", 3), ("crest", 5), ("lantern", 4)] {
    expect tab.count(css(".part-{part}[style*='--level: {level}']")) > 0
  }
}

test "a latch that's left on runs the tape out, and a rewind recovers" {
  set_time_limit(2m)
  tab = open_tab("/")
  tab.click("Hold Tail")
  tab.click("Play")
  wait(210s)
  expect beat(tab) == "400" and tab.is_disabled("Play")
  expect tab.is_visible(out_of_tape)
  tab.press("s")
  expect Speaker.play.calls.size == 400
  tab.click("Erase touches")
  expect tab.is_visible("Press Play, and listen to it grow.")
}

test "a tape that runs out after mixes have repeated under a hand doesn't say that none did" {
  touches = List.filled(370, samples.holding(0, 3))
  mixes = samples.plain_mixes(starters.first, touches, 400)
  expect mixes[36] == mixes[9]
  tab = steps.open_egg(starters.first, touches)
  tab.type("Playhead", "400")
  expect tab.count(css(".hatched")) == 0 and tab.is_visible(out_of_tape)
}

test "however the tape runs out, the page says so in the same words, and they're true" {
  set_time_limit(2m)
  (wiring, touches) = match each(0..3) {
    0 => (samples.wanderer, List<Hands>())
    1 => (starters.second, List.filled(400, samples.holding(each(0, 4, 7), each(0, 7))))
    else => (starters.third, List.filled_by(400, at => samples.holding(at % 8, at / 8 % 8)))
  }

  tab = steps.open_egg(wiring, touches)
  tab.type("Playhead", "400")
  expect tab.is_visible(out_of_tape)
  untouched = samples.plain_mixes(wiring, touches, 400)[touches.size..]
  expect Set.of(untouched).size == untouched.size
  for width in [320, 360] {
    tab.resize(width, 800)
    expect not tab.bounding_box(css(".advice")).overlaps(tab.bounding_box(css(".console")))
  }
}
