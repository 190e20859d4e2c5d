import test_tabs { css, open_tab, wait }

import ../sound/speaker { Speaker }
import ../state/metronome { Timekeeper }
import ../steps { FakeSpeaker, NoWorker, keep, meters, open_with_hatchlings, tip_first_egg }

with test_tabs, Speaker = FakeSpeaker {}, Timekeeper = NoWorker {}

test "the empty nest says how to fill it, and an embryo can't be kept" {
  tab = open_tab("/")
  tab.click("Nest (0)")
  expect tab.is_visible("Nobody lives here yet")
  tab.click("Go to the desk")
  tab.type("Playhead", "42")
  expect not tab.is_visible("Keep in the nest")
  keep(tab)
  expect tab.texts(css(".perch h2")) == ["Miki"] and tab.is_visible("Nest (1)")
}

test "one egg gives a creature for each song, and each can be replayed from its touches" {
  tab = open_tab("/")
  keep(tab)
  tab.click("Desk")
  expect tab.is_visible("Visit Miki in the nest") and not tab.is_visible("Keep in the nest")
  tip_first_egg(tab)
  keep(tab)
  tab.reload()
  tab.click("Nest (2)")
  expect tab.texts(css(".perch small")) == ["a phrase of 32 beats", "a phrase of 9 beats"]
  tab.click("Replay Miki 2's growth")
  wait(20s)
  expect tab.is_visible("Adult, since beat 37 repeated beat 28. Rewind to try again.")
  expect tab.is_visible("Visit Miki 2 in the nest")
}

test "a hatchling needs food and quiet, and can't be overfed" {
  tab = open_tab("/")
  keep(tab)
  expect meters(tab) == "30% 40%" and tab.is_visible("Needs food and quiet")
  tab.click("Feed Miki")
  expect tab.is_visible("Needs quiet")
  wait(6500ms)
  expect meters(tab) == "64% 50%" and tab.is_visible("Ready to cross")
  tab.click("Feed Miki")
  expect tab.is_disabled("Feed Miki")
}

test "the desk tires the nest, even when it's muted, until it's hushed" {
  tab = open_tab("/")
  keep(tab)
  tab.click("Mute")
  tab.click("Desk")
  tab.click("Play")
  tab.click("Nest (1)")
  wait(28s)
  expect meters(tab) == "27% 30%" and tab.is_visible("The desk is playing, so nobody can rest.")
  tab.click("Hush")
  wait(1m)
  expect meters(tab) == "22% 100%" and tab.is_visible("All is quiet, so everyone can rest.")
}

test "a creature sings its own song until it's worn out" {
  tab = open_tab("/")
  tip_first_egg(tab)
  keep(tab)
  tab.click("Sing, Miki")
  expect tab.is_visible("1 creature is singing, so nobody can rest.")
  wait(59s)
  expect tab.count(css(".singing")) == 1

  // In this song the Belly stays at the top, and the Tail at the bottom.
  sung = Speaker.play.calls.flat_map(call => call.args.notes)
  expect sung.any(note => note.part == :belly) and not sung.any(note => note.part == :tail)
  expect sung.all(note => note.part != :belly or note.pitch == 50)
  wait(2s)
  expect tab.count(css(".singing")) == 0 and tab.is_disabled("Sing, Miki")
}

test "a creature rests, and gets hungry, while the page is closed" {
  tab = open_tab("/")
  keep(tab)
  tab.close()
  wait(72h)
  later = open_tab("/")
  later.click("Nest (1)")
  expect meters(later) == "0% 100%" and later.is_disabled("Sing, Miki")
}

test "a creature still rests after the clock has been set back" {
  tab = open_tab("/")
  keep(tab)

  // Another digit puts the time of the last save centuries ahead.
  saved = tab.stored(:unsent, "nest") else ""
  tab.store(:unsent, "nest", saved.replace(`"counted_until":`, `"counted_until":1`))
  expect tab.stored(:unsent, "nest") != saved
  wait(7s)
  expect meters(tab) == "29% 50%"
}

test "two tabs share one nest, and a singer that one releases stops in the other" {
  tab = open_tab("/")
  keep(tab)
  tab.click("Sing, Miki")
  other = open_tab("/")
  other.click("Nest (1)")
  other.click("Feed Miki")
  wait(1s)
  expect meters(tab) == "64% 39%"
  other.click("Release Miki")
  other.click("Release")
  wait(1s)
  beats = Speaker.play.calls.size
  wait(2s)
  expect tab.is_visible("Nobody lives here yet") and Speaker.play.calls.size == beats
}

test "only the creature that's named is fed or released, and only once that's confirmed" {
  tab = open_with_hatchlings(["Miki", "Jumble", "Zubo"])
  tab.click("Feed Jumble")
  expect meters(tab) == "30% 40% 65% 40% 30% 40%"
  tab.click("Release Jumble")
  expect tab.is_visible("Release Jumble?")
  tab.press("escape")
  expect tab.texts(css(".perch h2")) == ["Miki", "Jumble", "Zubo"]
  tab.click("Release Jumble")
  tab.click("Release")
  tab.reload()
  tab.click("Nest (2)")
  expect tab.texts(css(".perch h2")) == ["Miki", "Zubo"]
}

test "the whole nest can sing together, and one singer can be stopped" {
  tab = open_tab("/")
  keep(tab)
  tab.click("Grow a mate from another egg")
  tab.click("Zubo's egg")
  keep(tab)
  for _ in 0..2 { tab.click("All sing") }
  expect tab.is_visible("2 creatures are singing, so nobody can rest.")
    and tab.is_visible("Nest (2) ♪")
  tab.click("Stop, Miki")
  expect tab.texts(css(".singing h2")) == ["Zubo"]
}

test "a nest that has gone hungry can't sing until it's fed" {
  tab = open_with_hatchlings(["Miki", "Zubo"])
  wait(5m)
  expect tab.is_disabled("All sing")
  tab.click("Feed all")
  expect meters(tab) == "40% 100% 40% 100%" and tab.is_enabled("All sing")
  expect Speaker.play.calls.size == 1
}

test "a perch draws the creature's own song and meters, and it dances to what it sings" {
  tab = open_tab("/")
  keep(tab)
  belly = tab.attribute(css(".thumbnail .lane:first-child"), "d") else ""
  expect belly.starts_with("M0 9V9h1V9h1V8h1V7h1V6h1")
  expect tab.count(css(".bar span[style*='width: 30%'], .bar span[style*='width: 40%']")) == 2

  // Its song starts at beat 11 of its growth, so seven beats on, it has the mix of beat 18.
  tab.click("Sing, Miki")
  wait(3200ms)
  for (part, level) in [("tail", 2), ("crest", 6), ("lantern", 3)] {
    expect tab.count(css(".part-{part}[style*='--level: {level}']")) == 1
  }
}
