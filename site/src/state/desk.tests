import test_tabs { css, open_tab }

import ../sound/speaker { Speaker }
import ../steps { FakeSpeaker, beat, tip_first_egg }

with test_tabs, Speaker = FakeSpeaker {}

test "a growth that's half done can be had back after a look at another egg" {
  tab = open_tab("/")
  tip_first_egg(tab)
  tab.click("Zubo's egg")
  expect tab.is_visible("Your touches on Miki were taken off the desk.")
  tab.click("Undo")
  expect tab.texts(css(".incubator h2")) == ["Miki"] and beat(tab) == "15"
  expect tab.is_visible("Heading for Rainy Waltz, a phrase of 9 beats")
}
