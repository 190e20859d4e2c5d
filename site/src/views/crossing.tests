import test_tabs { BrowserTab, css, open_tab, role, wait }

import ../sound/speaker { Speaker }
import ../state/metronome { Timekeeper }
import ../steps { FakeSpeaker, NoWorker, fader, keep, levels, meters, step, tip_first_egg }

with test_tabs, Speaker = FakeSpeaker {}, Timekeeper = NoWorker {}

// Opens a nest that has the first two eggs' creatures, which were either both touched or left
// alone.
fn two_hatchlings(is_tipped: Bool) -> BrowserTab {
  tab = open_tab("/")
  if is_tipped { tip_first_egg(tab) }
  keep(tab)
  tab.click("Desk")
  tab.click("Jumble's egg")
  if is_tipped {
    tab.click("Hold Belly")
    step(tab, 4)
  }

  keep(tab)
  tab
}

fn tend_and_open(tab: BrowserTab) {
  tab.click("Feed Miki")
  tab.click("Feed Jumble")
  wait(7s)
  tab.click(css("header button.primary"))
}

// Takes the first four genes from the first parent, and the rest from the second.
fn pick_halves(tab: BrowserTab) {
  for part in Part.all {
    tab.click("{part.label} from the {if part.gene() < 4 { "first" } else { "second" }} parent")
  }
}

test "a child has the connections that were picked, and is the same however a parent was touched" {
  tab = two_hatchlings(each(false, true))
  tend_and_open(tab)
  pick_halves(tab)
  expect tab.texts(css(".child small")) == ["Alone, a phrase of 4 beats", "2 other songs to find"]
  tab.click("Lay the egg")
  expect tab.is_visible("Child of Miki and Jumble, generation 2")
    and tab.is_disabled("Erase touches")
  tab.hover(fader("Belly"))
  expect tab.is_visible("Belly: raised by Feet, suppressed by Tail and Crest.")
  tab.hover(fader("Lantern"))
  expect tab.is_visible("Lantern: raised by Belly, suppressed by Ears (strongly).")
  step(tab, 12)
  expect levels(tab) == "7 3 0 6 0 6 0 5"
  tab.click("Nest (2)")
  expect tab.count(css("dialog")) == 0
    and tab.texts(css(".condition")).all(it => it == "Needs food and quiet")
}

test "hatchlings can't be crossed until they've been fed and have rested" {
  tab = two_hatchlings(false)
  tab.click("Feed Miki")
  tab.click("Feed Jumble")
  tab.click("Sing, Miki")
  tab.click(css("header button.primary"))
  wait(10s)
  expect tab.is_visible("Both parents need their food and rest at least half full.")
  expect tab.is_disabled("Lay the egg")
  tab.click("Hush the room")
  wait(12s)
  expect tab.is_enabled("Lay the egg")
}

test "the dialog says why a crossing would be pointless, and canceling costs nothing" {
  tab = two_hatchlings(false)
  tend_and_open(tab)
  before = meters(tab)
  for part in Part.all { tab.click("{part.label} from the first parent") }
  expect tab.is_visible("You already have the egg that these genes make.")
  tab.click("Shuffle")
  expect tab.is_enabled("Lay the egg")
  tab.type("Second parent", "Miki")
  expect tab.is_visible("Choose two different creatures.") and tab.is_disabled("Lay the egg")
  tab.click("Cancel")
  expect meters(tab) == before
}

test "a parent that another tab releases can't be crossed" {
  tab = two_hatchlings(false)
  tend_and_open(tab)
  other = open_tab("/")
  other.click("Nest (2)")
  other.click("Release Jumble")
  other.click("Release")
  wait(1s)
  expect tab.is_visible("One of them has left the nest.") and tab.is_disabled("Lay the egg")
}

test "each parent's side shows its own connections" {
  tab = two_hatchlings(false)
  tend_and_open(tab)
  expect tab.texts("Belly from the first parent").join("").replace(" ", "") == "+Feet−Tail−Crest"
  expect tab.texts("Belly from the second parent").join("").replace(" ", "") == "−Feet+Throat"
}

test "the keyboard can find out what a gene's plugs are, in a narrow window" {
  tab = two_hatchlings(false)
  tab.resize(620, 800)
  tend_and_open(tab)
  tab.press_in("Belly from the first parent", "tab")
  wait(1s)
  expect tab.texts(role(:tooltip)) == ["Belly: raised by Throat, suppressed by Feet."]
}
