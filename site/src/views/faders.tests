import test_tabs { BrowserTab, css, open_tab, wait }

import ../state/metronome { Timekeeper }
import ../steps { NoWorker, beat, fader, levels, step }

with test_tabs, Timekeeper = NoWorker {}

// The levels in these tests were worked out apart from the page, from the first egg's wiring.
test "the faders follow the genes, two beats a second, until they're paused" {
  tab = open_tab("/")
  expect levels(tab) == "0 0 0 0 0 0 0 0"
  tab.click("Play")
  wait(2200ms)
  expect beat(tab) == "5" and levels(tab) == "5 1 0 5 5 0 0 3"
  tab.click("Pause")
  wait(5s)
  step(tab, 1)
  expect beat(tab) == "6" and levels(tab) == "6 2 0 6 6 1 0 4"
}

test "the tempo changes the pace, and not the levels" {
  tab = open_tab("/")
  tab.type("Tempo", "240")
  tab.click("Play")
  wait(1100ms)
  expect beat(tab) == "5" and levels(tab) == "5 1 0 5 5 0 0 3"
}

test "only the crest's lamp lights at beat 11" {
  tab = open_tab("/")
  step(tab, 10)
  expect tab.count(css(".sensitive")) == 0
  step(tab, 1)
  expect tab.texts(css(".sensitive .scribble b")) == ["Crest"]
  expect tab.texts(css(".sensitive .lamp")) == ["Hold me"]
}

test "a latched fader stays put, and moves again once it's freed" {
  tab = open_tab("/")
  step(tab, 2)
  tab.click("Hold Belly")
  step(tab, 2)
  expect levels(tab) == "2 0 0 4 4 0 0 2"
  tab.click("Hold Belly")
  step(tab, 1)
  expect levels(tab) == "3 1 0 5 5 0 0 3"
}

test "the arrow keys set a fader for one beat, and erasing forgets it" {
  tab = open_tab("/")
  expect tab.is_disabled("Erase touches")
  for _ in 0..3 { tab.press_in(fader("Tail"), "up") }
  step(tab, 1)
  expect levels(tab) == "1 0 3 1 1 0 0 0"
  tab.click("Rewind")
  step(tab, 1)
  expect levels(tab) == "1 0 3 1 1 0 0 0"
  tab.click("Erase touches")
  step(tab, 1)
  expect levels(tab) == "1 0 1 1 1 0 0 0"
}

test "a press holds a fader where it is, and a drag takes it no further than its end" {
  tab = open_tab("/")
  tab.click("Play")
  wait(700ms)
  tab.point_at(fader("Belly"), 20.0, 20.0)
  tab.pointer_down()
  wait(1s)
  expect levels(tab) == "2 0 0 4 4 0 0 2"
  notch = tab.bounding_box(fader("Belly")).height * 0.8 / 7.0
  tab.point_at(fader("Belly"), 20.0, 20.0 + notch)
  expect levels(tab).starts_with("1 ")
  tab.point_at(fader("Belly"), 20.0, 20.0 + notch * 5.0)
  expect levels(tab).starts_with("0 ")
  tab.pointer_up()
  wait(1s)
  expect levels(tab).starts_with("1 ") and tab.count(css(".held")) == 0
}

test "two fingers hold two faders, and an interrupted touch lets both go" {
  tab = open_tab("/")
  tab.click("Play")
  tab.finger_down(fader("Belly"), 20.0, 20.0)
  tab.finger_down(fader("Wings"), 20.0, 20.0, finger: 2)
  wait(1200ms)
  expect tab.texts(css(".held .scribble b")) == ["Belly", "Wings"]
  tab.cancel_touch()
  expect tab.count(css(".held")) == 0
}

test "no lamp is lit while another fader is held, since its promise might not come true" {
  tab = open_tab("/")
  tab.type("Playhead", "11")
  expect tab.count(css(".sensitive")) == 1
  tab.click("Hold Belly")
  expect tab.count(css(".sensitive")) == 0
}

test "each cap is drawn at the height of its level" {
  tab = open_tab("/")
  tab.type("Playhead", "17")
  wait(1s)
  caps = tab.bounding_boxes(css(".cap"))
  slot = tab.bounding_box(fader("Belly"))
  heights = caps.map(cap => (7.0 - (cap.y - slot.y) / (slot.height - cap.height) * 7.0).to_fixed(0))
  expect heights.join(" ") == "7 7 1 3 3 7 5 4"
}

test "a fader that's held by its key stays held after the mouse has dragged it" {
  tab = open_tab("/")
  tab.key_down("1")
  tab.point_at(fader("Belly"), 20.0, 100.0)
  tab.pointer_down()
  tab.point_at(fader("Belly"), 20.0, 20.0)
  tab.pointer_up()
  for _ in 0..4 { tab.press("s") }
  expect tab.count(css("rect.touch")) == 4
}

type Means = digit | mouse | finger(Int)

fn put_down(tab: BrowserTab, means: Means) {
  match means {
    :digit => tab.key_down("1")
    :mouse => {
      tab.point_at(fader("Belly"), 20.0, 20.0)
      tab.pointer_down()
    }
    :finger(number) => tab.finger_down(fader("Belly"), 20.0, 60.0 * F64(number), finger: number)
  }
}

fn take_off(tab: BrowserTab, means: Means) {
  match means {
    :digit => tab.key_up("1")
    :mouse => tab.pointer_up()
    :finger(number) => tab.finger_up(finger: number)
  }
}

test "a fader that's held in two ways is let go with the last of them" {
  set_time_limit(2m)
  pairs: List<(Means, Means)> = [
    (:digit, :mouse), (:mouse, :digit), (:finger(1), :digit), (:finger(1), :finger(2)),
  ]
  (one, other) = pairs[each(0..4)]
  (first_off, last_off) = each((one, other), (other, one))
  tab = open_tab("/")
  put_down(tab, one)
  put_down(tab, other)
  tab.press("s")
  take_off(tab, first_off)
  expect tab.count(css(".held")) == 1
  take_off(tab, last_off)
  expect tab.count(css(".held")) == 0
}
