import test_tabs { BrowserTab, css, open_tab, role, wait }

import ../sound/speaker { Speaker }
import ../state/metronome { Timekeeper }
import ../steps {
  FakeSpeaker, NoWorker, add_row, from_to, keep, make_piece, meters, open_with_three_creatures,
  rows, visit_nest,
}

with test_tabs, Speaker = FakeSpeaker {}, Timekeeper = NoWorker {}

fn open_two_pieces() -> BrowserTab {
  tab = open_with_three_creatures()
  make_piece(tab, "Lullaby")
  add_row(tab, "Miki", [1, 2, 4])
  add_row(tab, "Jumble", [2, 3])
  tab.click("Jumble's Feet")
  make_piece(tab, "March")
  add_row(tab, "Jumble", [32])
  add_row(tab, "Miki", [5])
  tab.click("Miki's Crest")
  tab
}

fn both_pieces(tab: BrowserTab) -> List<List<Text>> {
  tab.click("Stage")
  ["Lullaby", "March"].map(name => {
    tab.click(name)
    rows(tab)
  })
}

fn release(tab: BrowserTab, name: Str) {
  visit_nest(tab)
  tab.click("Release {name}")
  tab.click("Release")
}

fn keep_wild_creatures(tab: BrowserTab, count: Int) {
  for _ in 0..count {
    tab.click("Desk")
    tab.click("Find a wild egg")
    keep(tab)
  }
}

test "a row starts with no bars and every voice, and its last voice stays on" {
  tab = open_with_three_creatures()
  make_piece(tab, "Lullaby")
  add_row(tab, "Jumble", [])
  expect rows(tab) == ["Jumble"] and tab.texts(css(".stage-row .title")) == ["Pebble Round"]
  for voice in ["Feet", "Tail", "Throat", "Ears", "Crest", "Lantern", "Belly"] {
    tab.click("Jumble's {voice}")
  }

  expect tab.is_disabled("Jumble's Wings")
  tab.fire_event("Jumble's Wings", "click")
  expect rows(tab) == ["Jumble without Belly Feet Tail Throat Ears Crest Lantern"]
  tab.click("Add a singer")
  expect tab.texts(role(:menuitem)) == ["Miki", "Zubo"]
}

test "the rows are the same after a reload, and in a second tab" {
  tab = open_two_pieces()
  tab.reload()
  for it in [tab, open_tab("/")] {
    expect both_pieces(it)
      == [["Miki 1 2 4", "Jumble 2 3 without Feet"], ["Jumble 32", "Miki 5 without Crest"]]
  }
}

test "a released creature leaves its pieces, and growing it again doesn't bring it back" {
  tab = open_two_pieces()
  tab.click("Nest (3)")
  tab.click("Release Zubo")
  expect tab.is_visible("It leaves the nest for good. Its children stay. It's in no pieces.")
  tab.press("escape")
  tab.click("Release Miki")
  expect tab.has_text(css("dialog"), "It's in 2 pieces, and its rows go too.")
  tab.press("escape")
  expect both_pieces(tab).map(piece => piece.size) == [2, 2]
  release(tab, "Miki")
  expect not (tab.stored(:unsent, "pieces") else "").contains(`"id":1,`)
  tab.click("Desk")
  tab.click("Miki's egg")
  steps.tip_first_egg(tab)
  keep(tab)
  expect both_pieces(tab) == [["Jumble 2 3 without Feet"], ["Jumble 32"]]
}

test "no creature of a nest that has started anew gets an old row" {
  tab = open_two_pieces()
  tab.store(:unsent, "nest", "damaged")
  tab.reload()
  if each(false, true) { steps.tip_first_egg(tab) } else { tab.click("Zubo's egg") }
  keep(tab)
  keep_wild_creatures(tab, 2)
  expect tab.is_visible("Nest (3)") and both_pieces(tab) == [[], []]
}

test "Undo puts a row back in its place, as it was, even from another piece" {
  tab = open_two_pieces()
  before = both_pieces(tab)
  tab.click("Lullaby")
  tab.click("Remove Miki's row")
  expect rows(tab) == ["Jumble 2 3 without Feet"]
  tab.click(each("Lullaby", "March"))
  tab.click("Undo")
  expect both_pieces(tab) == before
}

test "Undo says why a row can't come back" {
  tab = open_two_pieces()
  tab.click("Remove Miki's row")
  why = each(
    "That creature has left the nest.",
    "That creature has a row in the piece already.",
    "That piece has been deleted.",
  )
  if why.contains("left") {
    release(tab, "Miki")
    tab.click("Stage")
  } else if why.contains("already") {
    add_row(tab, "Miki", [9])
  } else {
    tab.click("Delete this piece")
    tab.click("Delete")
  }

  before = rows(tab)
  tab.click("Undo")
  expect tab.is_visible(why) and rows(tab) == before
}

test "a seventh row can't be added, not even by Undo" {
  tab = open_with_three_creatures()
  keep_wild_creatures(tab, 4)
  names = tab.texts(css(".perch h2"))
  make_piece(tab, "Lullaby")
  for name in names[..6] { add_row(tab, name, []) }
  expect tab.is_disabled("Add a singer") and tab.is_visible("A piece has room for six rows.")
  tab.click("Remove Miki's row")
  add_row(tab, names[6], [])
  tab.click("Undo")
  expect tab.is_visible("The piece has six rows already.") and rows(tab) == names[1..]
}

test "a piece says where singers come from, while the nest is empty" {
  tab = open_tab("/")
  make_piece(tab, "Lullaby")
  expect tab.is_disabled("Add a singer")
  expect tab.is_visible("Grow an egg on the desk and keep it, and it can sing here.")
}

test "each row shows what it needs from the playhead on, with advice if nobody could have that" {
  tab = open_with_three_creatures()
  make_piece(tab, "Lullaby")
  add_row(tab, "Miki", from_to(1, 15))
  add_row(tab, "Jumble", from_to(4, 9))
  expect tab.texts(css(".needs p"))
    == ["Needs 30% food and 50% rest", "Needs 19% food and 30% rest"]
  tab.type("Playhead", "73")
  expect tab.texts(css(".needs p")) == ["Needs 18% food and 26% rest", "Needs nothing"]
  expect tab.count(css(".short")) == 0
  tab.click("Rewind")
  tab.type("Tempo", "50")
  expect tab.texts(css(".short p"))
    == ["Needs 58% food and 106% rest", "Shorten its part, or raise the tempo."]
}

test "a row shows its own creature's meters, and feeds just that one" {
  tab = open_two_pieces()
  wait(10m)
  expect meters(tab) == "46% 100% 46% 100%"
  tab.click("Feed Miki")
  expect meters(tab) == "46% 100% 81% 100%"
  tab.click("Nest (3)")
  expect meters(tab) == "81% 100% 46% 100% 46% 100%"
}

test "a creature that's fed on its row gives thanks, unless a piece is playing" {
  tab = open_with_three_creatures()
  make_piece(tab, "Solo")
  add_row(tab, "Zubo", [9])
  wait(15m)
  sounds = Speaker.play.calls.size
  expect meters(tab) == "21% 100%"
  tab.click("Feed Zubo")
  expect meters(tab) == "56% 100%" and Speaker.play.calls.size == sounds + 1
  expect Speaker.play.calls[sounds].args.notes.map(note => note.part.voice)
    == ["marimba", "marimba", "marimba"]
  tab.click("Play")
  wait(1200ms)
  tab.click("Feed Zubo")
  wait(1s)
  expect meters(tab) == "91% 99%" and steps.beat(tab) == "5" and tab.is_visible("Stop")
  expect Speaker.play.calls[sounds + 1..].all(call => call.args.notes.is_empty())
}
