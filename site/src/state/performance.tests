import test_tabs { BrowserTab, css }

import ../sound/speaker { Speaker }
import ../steps { FakeSpeaker, add_row, beat, make_piece, open_with_three_creatures }

with test_tabs, Speaker = FakeSpeaker {}

// Each row's eight levels.
fn row_levels(tab: BrowserTab) -> List<Text> {
  tab.texts(css(".level")).chunks(8).map(row => row.join(" "))
}

fn open_duet() -> BrowserTab {
  tab = open_with_three_creatures()
  make_piece(tab, "Duet")
  add_row(tab, "Miki", [1, 2, 4])
  add_row(tab, "Jumble", [2, 3, 4])
  tab
}

const duet: List<(Int, List<Text>)> = [
  (1, ["7 7 0 6 2 7 0 3", "0 0 0 0 0 0 0 0"]),
  (2, ["7 7 0 5 3 7 0 3", "0 0 0 0 0 0 0 0"]),
  (9, ["7 7 0 7 1 7 0 2", "3 0 1 6 0 6 1 0"]),
  (17, ["0 0 0 0 0 0 0 0", "6 0 0 1 2 6 1 0"]),
  (25, ["7 7 0 6 2 7 0 3", "3 0 2 5 1 6 2 0"]),
  (32, ["7 6 0 7 1 7 0 1", "5 0 0 2 1 6 0 1"]),
]

test "the playhead can be put on any beat, silently, and each row shows its levels there" {
  tab = open_duet()
  sounds = Speaker.play.calls.size
  expect tab.is_visible("32 beats") and tab.attribute("Playhead", "max") == "32"
  expect tab.texts(css(".part .title")) == ["Rainy Waltz", "Pebble Round"]
  for (at, expected) in duet {
    tab.type("Playhead", "{at}")
    expect beat(tab) == "{at}" and row_levels(tab) == expected
  }

  expect tab.is_disabled("Forward one beat")
  for _ in 0..8 { tab.click("Back one beat") }
  tab.click("Forward one beat")
  tab.click("Miki, bar 3")
  expect beat(tab) == "25" and row_levels(tab)[0] == "7 7 0 7 0 7 0 1"
  tab.click("Rewind")
  expect beat(tab) == "1" and Speaker.play.calls.size == sounds
}

test "the playhead goes back to beat 1 for good if an edit strands it, or in another piece" {
  tab = open_duet()
  tab.type("Playhead", "25")
  tab.click("Miki, bar 4")
  tab.click("Duet")
  expect beat(tab) == "25"
  if each(false, true) {
    for _ in 0..2 { tab.click("Jumble, bar 4") }
  } else {
    tab.click("New piece")
    expect tab.is_visible("No bar is on yet") and tab.is_disabled("Forward one beat")
    tab.click("Duet")
  }

  expect beat(tab) == "1" and tab.is_visible("32 beats")
}
