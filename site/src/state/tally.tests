import test_tabs { css, open_tab, wait }

import ../sound/speaker { Speaker }
import ../steps { FakeSpeaker, NoWorker, all_stored, keep_egg, meters, visit_nest }
import ./metronome { Timekeeper }

with test_tabs, Speaker = FakeSpeaker {}, Timekeeper = NoWorker {}

test "a beat that's saved late doesn't undo what was done in another tab" {
  playing = open_tab("/")
  steps.keep(playing)
  playing.click("Desk")
  earlier = all_stored(playing)
  steps.step(playing, 1)
  late = all_stored(playing).filter(save => not earlier.has(save))

  other = open_tab("/")
  keep_egg(other, "Zubo")
  other.click("Feed Miki")

  // A browser has no lock on its storage, so the beat's saves can land after those.
  for save in late { other.store(save.area, save.name, save.text) }
  other.reload()
  visit_nest(other)
  expect other.texts(css(".perch h2")) == ["Miki", "Zubo"] and meters(other) == "64% 39% 30% 40%"
}

test "any sound costs the same if another tab saves over each of its beats" {
  set_time_limit(2m)
  tab = open_tab("/")
  steps.keep(tab)
  tab.click("Feed Miki")
  steps.make_piece(tab, "Solo")
  steps.add_row(tab, "Miki", [1, 2, 3])
  (room, start, expected) = each(
    ("Stage", "Play", "61% 32%"),
    ("Nest (1)", "Sing, Miki", "61% 32%"),
    ("Desk", "Play", "64% 36%"),
  )
  var earlier = tab.stored(:local, "tally")
  for label in [room, start] { tab.click(label) }
  visit_nest(tab)
  for beat in 0..23 {
    wait(if beat == 0 { 10ms } else { 500ms })
    tab.store(:local, "tally", earlier)
    earlier = tab.stored(:local, "tally")
  }

  expect meters(tab) == expected
}

// A person can't press in two tabs at once, so then no two saves of the nest can clash.
test "a tab that's left alone never saves an egg or a creature, whatever it's doing" {
  tab = open_tab("/")
  steps.keep(tab)
  if each(false, true) { tab.click("Sing, Miki") }
  tab.click("Desk")
  tab.click("Zubo's egg")
  if each(false, true) { tab.click("Play") }
  [nest] =
    all_stored(tab).filter(save => save.text.contains("Miki")) else panic("Miki is saved once")

  // Another digit makes it look as if the clock has been set back.
  text = nest.text.replace(`"counted_until":`, each(`"counted_until":`, `"counted_until":1`))
  tab.store(nest.area, nest.name, text)
  wait(70s)
  expect all_stored(tab).map(save => save.text).filter(saved => saved.contains("Miki")) == [text]
}

test "noise is counted once, through a reload and a meal" {
  tab = open_tab("/")
  steps.keep(tab)
  tab.click("Sing, Miki")
  wait(14_900ms)
  tab.reload()
  tab.click("Nest (1)")
  expect meters(tab) == "25% 30%"
  tab.click("Feed Miki")
  tab.reload()
  tab.click("Nest (1)")
  expect meters(tab) == "60% 30%"
}
