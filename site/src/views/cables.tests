import test_tabs { css, open_tab }

import ../rules/samples { wired }
import ../state/metronome { Timekeeper }
import ../steps { NoWorker, fader }

test "a cable runs from the pushing gene's outlet to a plug on the one that it pushes" {
  [cable] = cables(wired([], [(2, -1, 0)])) else panic("there should be one cable")
  expect cable.path().starts_with("M218 66C") and cable.path().ends_with(" 42 66")
}

test "pointing at a channel says what pushes it" with test_tabs, Timekeeper = NoWorker {} {
  tab = open_tab("/")
  expect tab.count(css(".cable")) == 23 and tab.count(css(".cable.suppresses")) == 10
  tab.hover(fader("Belly"))
  expect tab.is_visible("Belly: raised by Feet, suppressed by Tail and Crest.")
  tab.focus(fader("Feet"))
  expect tab.is_visible("Feet: raised by Belly and Throat (strongly) and Ears.")
  expect tab.texts(css(".cable.chosen")) == ["+", "+", "+"]
}

test "a cable is as bright as the gene that feeds it" with test_tabs, Timekeeper = NoWorker {} {
  tab = open_tab("/")
  tab.type("Playhead", "9")
  tab.hover(fader("Tail"))

  // The Tail is fed by the Belly at 7, the Ears at 4 and the Crest at 0.
  for (place, signal) in [(7, "1;"), (8, "0.571"), (9, "0;")] {
    expect tab.count(css(".cable.chosen:nth-child({place})[style*='--signal: {signal}']")) == 1
  }
}
