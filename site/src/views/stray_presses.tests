import test_tabs { BrowserTab, css, open_tab, wait }

import ../rules/parts { Part }
import ../sound/speaker { Speaker }
import ../state/metronome { Timekeeper }
import ../steps { FakeSpeaker, NoWorker, keep, keep_egg, open_with_three_creatures }

with test_tabs, Speaker = FakeSpeaker {}, Timekeeper = NoWorker {}

// Only a browser with a layout knows what the second press lands on.
fn press_twice(tab: BrowserTab, target: Str, is_touch: Bool) {
  tab.hover(target)
  box = tab.bounding_box(target)
  if not is_touch {
    tab.double_click(target)
    return
  }

  tab.tap(target)
  wait(150ms)
  page = tab.bounding_box(css(".app"))
  tab.finger_down(css(".app"), box.x + box.width / 2.0 - page.x, box.y + box.height / 2.0 - page.y)
  tab.finger_up()
}

test "a double click or tap on Lay the egg leaves the child untouched" {
  set_time_limit(2m)
  (width, is_touch) = each((1280, false), (390, true))
  tab = open_with_three_creatures()
  tab.resize(width, 900)
  tab.click("Cross two creatures")
  for part in Part.all {
    tab.click("{part.label} from the {if part == :lantern { "first" } else { "second" }} parent")
  }

  press_twice(tab, "Lay the egg", is_touch)
  expect tab.count(css(".held")) == 0
  tab.click("Play")
  wait(11s)
  expect tab.is_visible("Sings Silver Round, a phrase of 15 beats")
  expect tab.attribute("Playhead", "max") == "21" and tab.count(css("rect.touch")) == 0
}

test "a double click on a creature's Replay grows its own song" {
  set_time_limit(2m)
  tab = open_tab("/")
  tab.resize(1280, 900)
  keep_egg(tab, "Jumble")
  for label in ["Desk", "Miki's egg"] { tab.click(label) }
  steps.tip_first_egg(tab)
  keep(tab)
  press_twice(tab, "Replay Miki's growth", false)
  wait(19s)
  expect tab.is_visible("Sings Rainy Waltz, a phrase of 9 beats")
  expect tab.has_text(css(".advice"), "since beat 37 ") and tab.count(css("rect.touch")) == 4
}
