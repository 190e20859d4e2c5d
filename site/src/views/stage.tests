import test_tabs { BrowserTab, css, open_tab }

import ../sound/speaker { Speaker }
import ../state/metronome { Timekeeper }
import ../steps { FakeSpeaker, NoWorker, belongings, make_piece, raise_wild_egg }

with test_tabs, Speaker = FakeSpeaker {}, Timekeeper = NoWorker {}

fn listed(tab: BrowserTab) -> List<Text> { tab.texts(css(".ticket")) }

test "each piece has its own name and tempo, through a reload and in another tab" {
  tab = open_tab("/")
  tab.click("Stage")
  expect tab.is_visible("The stage is dark")
  make_piece(tab, " Lullaby ")
  tab.type("Tempo", "80")
  make_piece(tab, "March")
  expect tab.value("Tempo") == "120"
  tab.type("Beats a minute", "137")
  tab.press("enter")
  tab.reload()
  for it in [tab, open_tab("/")] {
    expect it.value("Tempo") == "120"
    it.click("Stage")
    expect listed(it) == ["Lullaby", "March"] and it.value("Beats a minute") == "80"
    it.click("March")
    expect it.value("Name of the piece") == "March" and it.value("Tempo") == "137"
  }
}

test "a blank name, or a tempo that's out of range, leaves the piece as it was" {
  tab = open_tab("/")
  make_piece(tab, "Lullaby")
  for text in ["Lull", " "] { tab.type("Name of the piece", text) }
  tab.type("Beats a minute", each("49", "241", "fast", ""))
  tab.press("enter")
  expect listed(tab) == ["Lullaby"] and tab.value("Name of the piece") == "Lullaby"
  expect tab.value("Tempo") == "120"
}

test "typing a name runs none of the shortcuts" {
  tab = open_tab("/")
  make_piece(tab, "")
  for key in ["m", "p", "?"] { tab.press_in("Name of the piece", key) }
  expect Speaker.set_volume.calls.is_empty() and tab.count(css("dialog")) == 0
}

test "a thirteenth piece can't be made, until one is deleted after a yes" {
  tab = open_tab("/")
  tab.click("Stage")
  for _ in 0..12 { tab.click("New piece") }
  expect tab.is_disabled("New piece") and tab.is_visible("Pieces: 12 of 12")
  tab.click("Untitled 2")
  tab.click("Delete this piece")
  expect tab.is_visible("Delete Untitled 2?")
  tab.press("escape")
  expect listed(tab).size == 12
  tab.click("Delete this piece")
  tab.click("Delete")
  expect listed(tab)[..3] == ["Untitled", "Untitled 3", "Untitled 4"]
  expect tab.value("Name of the piece") == "Untitled" and tab.is_enabled("New piece")
}

test "two tabs that make, edit and delete pieces in turn lose none of each other's work" {
  (one, other) = (open_tab("/"), open_tab("/"))
  make_piece(one, "Lullaby")
  make_piece(other, "March")
  one.click("Delete this piece")
  other.type("Tempo", "200")
  make_piece(other, "Jig")
  one.click("Delete")
  expect listed(one) == ["March", "Jig"] and listed(other) == ["March", "Jig"]
  expect one.value("Tempo") == "200"
}

test "a damaged save of the pieces is reported and set aside, and costs nothing else" {
  tab = open_tab("/")
  raise_wild_egg(tab)
  owned = belongings(tab)
  make_piece(tab, "Lullaby")
  saved = tab.stored(:unsent, "pieces") else panic("it outlasts a crash")
  damaged: Text = each("\{}", saved.first_bytes(30), saved.replace(`"tempo":120`, `"tempo":0`))
  tab.store(:unsent, "pieces", damaged)
  tab.reload()
  expect tab.texts(css(".alert"))
    == ["Your saved pieces couldn't be read, so the stage starts afresh."]
  expect belongings(tab) == owned
  make_piece(tab, "March")
  expect listed(tab) == ["March"] and tab.count(css(".alert")) == 0
  expect tab.stored(:unsent, "pieces.unread") == damaged
}
