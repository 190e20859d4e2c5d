import test_tabs { BrowserTab, css, open_tab, wait }

import ../sound/speaker { Speaker }
import ./metronome { Timekeeper }
import ../steps { FakeSpeaker, NoWorker, beat, keep, tip_first_egg }

with test_tabs, Speaker = FakeSpeaker {}, Timekeeper = NoWorker {}

test "a growth that's half done can be had back after a look at another egg" {
  tab = open_tab("/")
  tip_first_egg(tab)
  tab.click("Zubo's egg")
  expect tab.is_visible("Your touches on Miki were taken off the desk.")
  tab.click("Undo")
  expect tab.texts(css(".incubator h2")) == ["Miki"] and beat(tab) == "15"
  expect tab.is_visible("Heading for Rainy Waltz, a phrase of 9 beats")
}

// A link has the desk's wiring and all its touches.
fn growth_on(tab: BrowserTab) -> Text? {
  tab.click("Desk")
  tab.click("Copy a link")
  tab.copied()
}

// The buttons that are off and can be pressed. The screen has "[Play]" or "[Hold Tail: Hold3]".
fn buttons_in(tab: BrowserTab) -> List<Text> {
  labels: List<Text> = tab.screen().split('[').list()[1..].map(rest => "{rest.cut(']').0}")
  labels
    .filter(label => not label.ends_with(", on") and not label.ends_with(", disabled"))
    .map(label => "{label.cut(':').0}")
}

test "no button loses touches for good" {
  set_time_limit(3m)
  tab = open_tab("/")
  keep(tab)
  tab.click("Desk")
  tip_first_egg(tab)
  made = growth_on(tab)
  tab.click(each("Desk", "Nest (1)"))
  buttons = buttons_in(tab)
  tab.click(buttons[each(0..buttons.size)])
  if tab.count(css("dialog")) > 0 { tab.press("escape") }
  if tab.is_visible("Undo") { tab.click("Undo") }
  expect growth_on(tab) == made
}

test "no key loses touches for good, and leaving the page asks first" {
  tab = open_tab("/")
  tip_first_egg(tab)
  made = growth_on(tab)
  for letter in "abcdefghijklmnopqrstuvwxyz".chars {
    tab.press("{letter}")
    if tab.is_visible("Undo") { tab.click("Undo") }
  }

  expect growth_on(tab) == made and tab.browser_messages().is_empty()
  tab.reload()
  expect tab.browser_messages() == ["Leave site?"]
}

test "nothing is asked or offered about touches that are saved, or when there are none" {
  tab = open_tab("/")
  if each(false, true) {
    tip_first_egg(tab)
    tab.type("Playhead", "37")
  }

  if each(false, true) { tab.click("Zubo's egg") }
  expect not tab.is_visible("Undo")
  tab.reload()
  expect tab.browser_messages().is_empty()
}

test "an Undo brings back a discarded egg, and can itself be undone" {
  tab = open_tab("/")
  tip_first_egg(tab)
  tab.click("Discard this egg")
  tab.click("Discard")
  tab.click("Hold Tail")
  steps.step(tab, 2)
  tab.click("Undo")
  expect tab.count(css("rect.touch")) == 4 and tab.is_visible("Miki's egg")
  tab.click("Undo")
  expect tab.count(css("rect.touch")) == 2 and tab.texts(css(".incubator h2")) == ["Jumble"]
}

test "the offer of Undo doesn't cover the desk, the tray or the tabs" {
  tab = open_tab("/")
  tab.resize(each(390, 1280), 800)
  tip_first_egg(tab)
  tab.click("Erase touches")
  wait(1s)
  offer = tab.bounding_box(css("[data-kind]"))
  expect not tab.bounding_boxes(css(".console, .bench, .top button")).any(it => it.overlaps(offer))
}
