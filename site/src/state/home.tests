import test_tabs { css, open_tab, wait }

import ../sound/speaker { Speaker }
import ../steps { FakeSpeaker, meters, saves }

with test_tabs, Speaker = FakeSpeaker {}

test "a beat that's saved late doesn't undo what was done in another tab" {
  playing = open_tab("/")
  steps.keep(playing)
  playing.click("Desk")
  earlier = saves(playing)
  steps.step(playing, 1)
  late = saves(playing).filter(save => not earlier.has(save))

  other = open_tab("/")
  other.click("Zubo's egg")
  steps.keep(other)
  other.click("Feed Miki")

  // A browser has no lock on its storage, so the beat's saves can land after those.
  for save in late { other.store(save.area, save.name, save.text) }
  other.reload()
  other.click(css("[role=tab]", showing: "Nest"))
  expect other.texts(css(".perch h2")) == ["Miki", "Zubo"] and meters(other) == "64% 39% 30% 40%"
}
