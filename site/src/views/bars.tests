import random
import test_tabs { BrowserTab, css, open_tab }

import ../sound/speaker { Speaker }
import ../state/metronome { Timekeeper }
import ../steps { FakeSpeaker, NoWorker, add_row, from_to, keep, make_piece, rows }

with test_tabs, Speaker = FakeSpeaker {}, Timekeeper = NoWorker {}

fn open_row(bars: [Int]) -> BrowserTab {
  tab = open_tab("/")
  keep(tab)
  make_piece(tab, "Lullaby")
  add_row(tab, "Miki", bars)
  tab
}

fn drag_over(tab: BrowserTab, bars: [Int]) {
  for at, bar in bars {
    tab.point_at("Miki, bar {bar}", 10.0, 10.0)
    if at == 0 { tab.pointer_down() }
  }

  tab.pointer_up()
}

test "a drag switches every bar that it passes, as it does the first, however fast it goes" {
  set_time_limit(2m)
  tab = open_row([5])
  tab.resize(each(360, 1280), 900)
  drag_over(tab, [3, 10])
  expect rows(tab) == ["Miki 3 4 5 6 7 8 9 10"]
  drag_over(tab, [7, 6, 5])
  expect rows(tab) == ["Miki 3 4 8 9 10"]
  drag_over(tab, [14, 15, 14])
  expect rows(tab) == ["Miki 3 4 8 9 10 14"]

  // A pointer that only hovers switches nothing, and a click or a key still switches one bar.
  tab.point_at("Miki, bar 20", 10.0, 10.0)
  tab.press_in("Miki, bar 14", "enter")
  drag_over(tab, [1])
  expect rows(tab) == ["Miki 1 3 4 8 9 10"]
}

test "a finger taps a bar or drags along them, and one that scrolls switches none" {
  set_time_limit(2m)
  tab = open_row([])
  tab.resize(360, 900)
  tab.finger_down("Miki, bar 2", 10.0, 10.0)
  for bar in [3, 4] { tab.finger_move("Miki, bar {bar}", 10.0, 10.0) }
  tab.finger_up()
  tab.tap("Miki, bar 7")
  tab.finger_down("Miki, bar 17", 10.0, 30.0)
  tab.finger_move("Miki, bar 25", 10.0, 10.0)
  tab.cancel_touch()
  expect rows(tab) == ["Miki 2 3 4 7"]
}

test "a finger that dips into the next line and comes back leaves that line as it was" {
  set_time_limit(2m)
  tab = open_row([2, 3, 4, 5, 7, 8, 9])
  tab.resize(390, 900)
  tab.finger_down("Miki, bar 2", 20.0, 19.0)
  for (bar, y) in [(3, 19.0), (4, 49.0), (5, 19.0)] { tab.finger_move("Miki, bar {bar}", 20.0, y) }
  tab.finger_up()
  expect rows(tab) == ["Miki 7 8 9"]
  tab.reload()
  tab.click("Stage")
  expect rows(tab) == ["Miki 7 8 9"]
}

test "a mouse that comes back restores the bars that it leaves" {
  set_time_limit(2m)
  tab = open_row([8])
  drag_over(tab, [3, 10, 6])
  expect rows(tab) == ["Miki 3 4 5 6 8"]
}

test "a drag keeps what another tab switches meanwhile, and leaves other rows alone" {
  set_time_limit(2m)
  tab = steps.open_with_three_creatures()
  make_piece(tab, "Duet")
  add_row(tab, "Miki", [])
  add_row(tab, "Zubo", [4])
  other = open_tab("/")
  other.click("Stage")
  tab.point_at("Miki, bar 3", 10.0, 10.0)
  tab.pointer_down()
  tab.point_at("Miki, bar 10", 10.0, 10.0)
  for label in ["Miki, bar 20", "Miki's Feet"] { other.click(label) }
  tab.point_at("Miki, bar 6", 10.0, 10.0)
  tab.pointer_up()
  for it in [tab, other] {
    expect rows(it) == ["Miki 3 4 5 6 20 without Feet", "Zubo 4"]
  }
}

test "wherever a drag has been, it leaves switched only the bars from its start to where it is" {
  set_time_limit(3m)
  width = each(390, 1280)
  var rng = random.new(width), on: List<Int> = [2, 3, 8, 9, 17, 20, 21, 32]
  tab = open_row(on)
  tab.resize(width, 900)
  for _ in 0..5 {
    (before, start) = (copy on, 1 + rng.below(32))
    tab.point_at("Miki, bar {start}", 10.0, 10.0)
    tab.pointer_down()
    for now in [1 + start % 32] + List.filled_by(4, _ => 1 + rng.below(32)) {
      tab.point_at("Miki, bar {now}", 10.0, 10.0)
      on = from_to(1, 32).filter(bar => {
        if min(start, now) <= bar <= max(start, now) {
          not before.has(start)
        } else {
          before.has(bar)
        }
      })

      expect rows(tab) == [(["Miki"] + on.map(bar => "{bar}")).join(" ")]
    }

    tab.pointer_up()
  }
}

test "the bars are one stop for Tab, the arrows move along them, and Shift fills as it goes" {
  tab = open_row([])
  tab.focus("Miki, bar 1")
  for key in ["left", "right", "space", "shift+right", "shift+right", "end", "enter"] {
    tab.press(key)
  }

  expect rows(tab) == ["Miki 2 3 4 32"] and tab.count(css(".cell[tabindex='0']")) == 1
  tab.press("tab")
  expect tab.is_focused("Miki's Belly")
  tab.press("shift+tab")
  tab.press("shift+home")
  expect tab.count(css(".cell[aria-pressed=true]")) == 32 and tab.is_focused("Miki, bar 1")
}
