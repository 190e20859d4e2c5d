// What a performance costs, and when it's refused or stopped for its singers' sake.
import test_tabs { BrowserTab, css, open_tab, wait }

import ../sound/speaker { Speaker }
import ./metronome { Timekeeper }
import ../steps {
  FakeSpeaker, NoWorker, add_row, beat, from_to, keep, make_piece, meters,
  open_with_three_creatures,
}

with test_tabs, Speaker = FakeSpeaker {}, Timekeeper = NoWorker {}

fn warnings(tab: BrowserTab) -> List<Text> {
  tab.texts(css("[data-kind=warning]")).map(text => "{text.cut_text(" OK").0}")
}

fn open_solo(tempo: Int, first_bar: Int, last_bar: Int) -> BrowserTab {
  tab = open_with_three_creatures()
  make_piece(tab, "Solo")
  tab.type("Tempo", "{tempo}")
  add_row(tab, "Miki", from_to(first_bar, last_bar))
  tab
}

test "a creature sings in its own bars and listens to the rest, muted or not, and then rests" {
  set_time_limit(2m)
  tab = open_solo(120, 1, 15)
  add_row(tab, "Jumble", from_to(4, 9))
  if each(false, true) { tab.click("Mute") }
  tab.click("Play")
  tab.click("Nest (3)")
  wait(59_900ms)

  // Each had 96.9% of its food.
  expect meters(tab) == "76% 60% 85% 72% 91% 80%" and tab.is_visible("Stage ♪")
  wait(200ms)
  expect tab.is_visible("All is quiet, so everyone can rest.")
  wait(25s)
  expect meters(tab) == "74% 100% 83% 100% 89% 100%"
  tab.click("Stage")
  expect beat(tab) == "1"
}

test "a part that needs all of its singer's rest is sung to the end, whatever voices are switched" {
  set_time_limit(2m)
  tab = open_solo(80, 2, 23)
  expect tab.is_visible("Needs 55% food and 100% rest")
  sounds = Speaker.play.calls.size
  tab.click("Play")
  for _ in 0..3 {
    wait(45_900ms)
    tab.click("Miki's Feet")
  }

  expect beat(tab) == "184" and meters(tab) == "52% 10%" and tab.is_visible("Needs nothing")
  wait(1s)
  expect Speaker.play.calls.size == sounds + 184 and warnings(tab).is_empty()
}

test "a part that needs more than a full meter is refused with advice, and the desk plays on" {
  tab = open_solo(80, 3, 24)
  expect tab.is_visible("Needs 55% food and 102% rest")
  tab.click("Desk")
  tab.click("Play")
  tab.click("Stage")
  for _ in 0..2 { tab.click("Play") }
  expect warnings(tab) == [
    "This can't be played yet. Miki lacks rest (has 99%, needs 102%). Shorten its part, or raise the tempo.",
  ]
  expect beat(tab) == "1" and not tab.is_visible("Stop")
  tab.click("Desk")
  tab.click("Pause")
  tab.click("Stage")
  tab.type("Playhead", "9")
  wait(2s)
  tab.click("Play")
  expect tab.is_visible("Stop") and warnings(tab).is_empty()
}

test "a hatchling can't perform until it's cared for, and a tempo that leaves it short stops it" {
  tab = open_tab("/")
  steps.tip_first_egg(tab)
  keep(tab)
  make_piece(tab, "Solo")
  add_row(tab, "Miki", from_to(1, 32))
  (saved, sounds) = (steps.all_stored(tab), Speaker.play.calls.size)
  tab.click("Play")
  expect warnings(tab) == [
    "This can't be played yet. Miki lacks food (has 30%, needs 53%) and rest (has 40%, needs 96%).",
  ]
  expect steps.all_stored(tab) == saved and Speaker.play.calls.size == sounds
  tab.click("Feed Miki")
  wait(40s)
  tab.click("Play")
  wait(7700ms)
  tab.type("Tempo", "140")
  wait(500ms)
  expect tab.is_visible("Stop") and warnings(tab).is_empty()
  tab.type("Tempo", "100")
  expect warnings(tab) == [
    "The performance stopped. Miki lacks rest (has 94%, needs 106%). Shorten its part, or raise the tempo.",
  ]
  expect tab.is_visible("Play") and tab.value("Tempo") == "100" and beat(tab) == "18"
  tab.click("Desk")
  expect tab.value("Tempo") == "120"
}

test "a performance stops if a bar from any tab or a rewind leaves it short, but not a new name" {
  tab = open_solo(80, 2, 23)
  other = open_tab("/")
  other.click("Stage")
  tab.click("Play")
  wait(7s)
  tab.type("Name of the piece", "Marathon")
  expect tab.is_visible("Stop")
  match each(0..3) {
    0 => tab.click("Miki, bar 24")
    1 => other.click("Miki, bar 24")
    else => tab.click("Rewind")
  }

  expect tab.is_visible("Play") and warnings(tab).size == 1
  expect warnings(tab)[0].starts_with("The performance stopped. Miki lacks rest")
  expect (steps.rows(tab)[0].ends_with("23 24")) == (beat(tab) == "11")
}

test "a performance stops when another tab leaves a singer too little to finish, and not for less" {
  // The crossing leaves Miki 60% of its rest. The longer part takes 64, and the shorter one 56.
  last_bar = each(24, 21)
  tab = open_solo(120, 1, last_bar)
  other = open_tab("/")
  tab.click("Play")
  tab.click("Desk")
  for label in ["Nest (3)", "Cross two creatures", "Lay the egg"] { other.click(label) }
  wait(600ms)
  expect tab.is_visible("Stage ♪") == (last_bar == 21)
  expect warnings(tab)
    == if last_bar == 21 {
      []
    } else {
      ["The performance stopped. Miki lacks rest (has 59%, needs 74%)."]
    }
}

test "two tabs that perform at once count the noise once, and a release in one is heard in both" {
  tab = open_solo(120, 1, 15)
  other = open_tab("/")
  other.click("Stage")
  for it in [tab, other] { it.click("Play") }
  wait(14_900ms)
  expect meters(tab) == "91% 90%" and meters(other) == "91% 90%"
  for label in ["Nest (3)", "Release Miki", "Release"] { other.click(label) }
  expect steps.rows(tab).is_empty() and tab.is_disabled("Play") and other.is_visible("Stage")
}

test "singing costs the same while another tab plays the desk, whichever starts first" {
  set_time_limit(3m)
  (desk_tempo, is_desk_first) = each((50, true), (50, false), (240, true), (240, false))
  tab = open_with_three_creatures()
  make_piece(tab, "Solo")
  add_row(tab, "Zubo", from_to(1, 16))
  other = open_tab("/")
  other.type("Tempo", "{desk_tempo}")
  (first, second) = if is_desk_first { (other, tab) } else { (tab, other) }
  first.click("Play")
  wait(100ms)
  second.click("Play")
  wait(30_300ms)
  tab.click("Nest (3)")

  // Each had 96.9% of its food. A listener loses 2.5 and 10 points, and Zubo 10 and 20.
  expect meters(tab) == "94% 89% 94% 89% 86% 79%"
}

test "a loop that's left alone stops at the join, once a singer lacks what another time round needs" {
  set_time_limit(2m)

  // Each time round takes 32 points of rest. The 36 that two leave would do for a third, but not
  // with 10 to spare.
  tab = open_solo(60, 1, 6)
  sounds = Speaker.play.calls.size
  for label in ["Loop", "Play"] { tab.click(label) }
  wait(95_900ms)
  expect beat(tab) == "48" and meters(tab) == "64% 36%" and warnings(tab).is_empty()
  expect tab.is_visible("Needs 26% food and 42% rest")
  wait(200ms)
  expect warnings(tab) == ["The performance stopped. Miki lacks rest (has 36%, needs 42%)."]
  expect beat(tab) == "1" and tab.is_visible("Play") and tab.is_checked("Loop")
  wait(5s)
  expect Speaker.play.calls.size == sounds + 96
}

test "a singer whose bars Play began after has to be fed before the loop goes round" {
  tab = open_solo(120, 1, 1)
  add_row(tab, "Jumble", [2])
  tab.click("Desk")
  wait(18m)
  for label in ["Stage", "Feed Jumble"] { tab.click(label) }
  tab.type("Playhead", "16")
  for label in ["Play", "Loop"] { tab.click(label) }
  expect tab.is_visible("Stop") and warnings(tab).is_empty()
  is_fed = each(false, true)
  if is_fed { tab.click("Feed Miki") }
  wait(600ms)
  expect beat(tab) == "1" and tab.is_visible("Stop") == is_fed
  expect warnings(tab)
    == if is_fed {
      []
    } else {
      ["The performance stopped. Miki lacks food (has 6%, needs 12%)."]
    }
}

test "a loop that's stranded stops if beat 1 leaves a singer short" {
  tab = open_solo(50, 1, 16)
  add_row(tab, "Jumble", [17])
  tab.type("Playhead", "130")
  for label in ["Loop", "Play"] { tab.click(label) }
  sounds = Speaker.play.calls.size
  tab.click("Jumble, bar 17")
  wait(2s)
  expect warnings(tab) == [
    "The performance stopped. Miki lacks rest (has 99%, needs 113%). Shorten its part, or raise the tempo.",
  ]
  expect beat(tab) == "1" and Speaker.play.calls.size == sounds
}
