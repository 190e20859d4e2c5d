// Steps and questions that the page tests share.
import test_tabs { BrowserTab, TabStorageArea, css, open_tab, role, wait }

import ./rules/growth
import ./rules/link
import ./rules/wiring { Hands, Wiring }
import ./sound/score { Note }
import ./sound/speaker { Speaker }
import ./state/metronome { Timekeeper }

// A test reads what this was given from the port's calls.
pub data FakeSpeaker {}

pub FakeSpeaker is Speaker {
  fn play(self, _notes: List<Note>, _beat_seconds: F64) {}
  fn set_volume(self, _volume: F64) {}
}

// The notes of each beat that has been played, from this call of the speaker on.
pub fn heard_since(call: Size) -> List<List<Note>> {
  Speaker.play.calls[call..].map(it => it.args.notes)
}

// The page's own timers keep the beat. test/hidden.py tries the worker.
pub data NoWorker {}

pub NoWorker is Timekeeper {
  fn start(self) {}
}

// Opens the page with this egg on the desk, and these touches on the tape.
pub fn open_egg(wiring: Wiring, touches: [Hands]) -> BrowserTab {
  open_tab("/?egg={link.write(growth.grow(wiring, touches))}")
}

// The eight faders' levels, as in "1 0 1 1 1 0 0 0".
pub fn levels(tab: BrowserTab) -> Text { tab.texts(css(".cap")).join(" ") }

pub fn beat(tab: BrowserTab) -> Text { tab.texts(css(".counter b")).join(" ") }

// The line that says which song the desk's growth is heading for.
pub fn outlook(tab: BrowserTab) -> Text { tab.texts(css(".outlook")).join("") }

pub fn step(tab: BrowserTab, beats: Int) {
  for _ in 0..beats { tab.click("Step one beat") }
}

pub fn fader(label: Str) -> Text { css(".fader[aria-label={label}]") }

// Holds the first egg's crest from beat 11 to beat 15, after which it's adult at beat 37.
pub fn tip_first_egg(tab: BrowserTab) {
  tab.type("Playhead", "11")
  tab.click("Hold Crest")
  step(tab, 4)
  tab.click("Hold Crest")
}

// Skips to the end of the growth that's on the desk, and keeps the creature.
pub fn keep(tab: BrowserTab) {
  tab.type("Playhead", tab.attribute("Playhead", "max") else "")
  tab.click("Keep in the nest")
}

// Grows one of the tray's eggs with no touches, and keeps the creature.
pub fn keep_egg(tab: BrowserTab, name: Str) {
  tab.click("Desk")
  tab.click("{name}'s egg")
  keep(tab)
}

// Opens the nest with these eggs' creatures, untouched and just kept.
pub fn open_with_hatchlings(names: [Str]) -> BrowserTab {
  tab = open_tab("/")
  for name in names { keep_egg(tab, name) }
  tab
}

pub fn visit_nest(tab: BrowserTab) { tab.click(css("[role=tab]", showing: "Nest")) }

// Each creature's food and then its rest, as in "30% 40%".
pub fn meters(tab: BrowserTab) -> Text { tab.texts(css(".gauge .figure")).join(" ") }

// Makes one of each thing that's saved, which is an egg, a song and a creature.
pub fn raise_wild_egg(tab: BrowserTab) {
  tab.click("Find a wild egg")
  keep(tab)
  tab.click("Desk")
}

// What the desk shows of those things.
pub fn belongings(tab: BrowserTab) -> List<Text> {
  tab.texts(css("[role=tab], .songs button, .tray button"))
}

pub data Save { area: TabStorageArea, name: Text, text: Text }

// Everything that the page has stored for its next visit.
pub fn all_stored(tab: BrowserTab) -> List<Save> {
  var found = List<Save>()
  for area in [TabStorageArea.local, :unsent] {
    for name in tab.stored_keys(area) {
      found.push(Save { area, name, text: tab.stored(area, name) else panic("it was just listed") })
    }
  }

  found
}

// Goes to the stage, and makes a piece there.
pub fn make_piece(tab: BrowserTab, name: Str) {
  tab.click("Stage")
  tab.click("New piece")
  tab.type("Name of the piece", name)
  tab.focus("Tempo")
}

// Keeps Miki, who sings Rainy Waltz, and then Jumble and Zubo, and leaves them with 96% food and
// 100% rest.
pub fn open_with_three_creatures() -> BrowserTab {
  tab = open_tab("/")
  tip_first_egg(tab)
  keep(tab)
  for name in ["Jumble", "Zubo"] { keep_egg(tab, name) }
  wait(37s)
  for _ in 0..2 { tab.click("Feed all") }
  tab
}

// Adds a row to the piece that's on the stage, and switches on these bars.
pub fn add_row(tab: BrowserTab, name: Str, bars: [Int]) {
  tab.click("Add a singer")
  tab.click(role(:menuitem, name))
  for bar in bars { tab.click("{name}, bar {bar}") }
}

// Opens the stage with a piece in which Miki and Jumble have these bars.
pub fn open_duet(miki_bars: [Int], jumble_bars: [Int]) -> BrowserTab {
  tab = open_with_three_creatures()
  make_piece(tab, "Duet")
  add_row(tab, "Miki", miki_bars)
  add_row(tab, "Jumble", jumble_bars)
  tab
}

// A run of bars or of beats.
pub fn from_to(first: Int, last: Int) -> List<Int> {
  List.filled_by(last - first + 1, at => first + at)
}

// Each row's creature, and its bars and voices, as in "Miki 1 2 4 without Feet".
pub fn rows(tab: BrowserTab) -> List<Text> {
  tab.texts(css(".stage-row h3")).map(name => {
    row = ".stage-row[aria-label=\"{name}'s row\"]"
    off = tab.texts(css("{row} .cell[aria-pressed=false]"))
    on = from_to(1, 32).map(bar => "{bar}").filter(bar => not off.has(bar))
    muted = tab.texts(css("{row} .voice[aria-pressed=false] .label"))
    ([name] + on + (if muted.is_empty() { [] } else { ["without"] }) + muted).join(" ")
  })
}

// Each row's eight levels.
pub fn row_levels(tab: BrowserTab) -> List<Text> {
  tab.texts(css(".level")).chunks(8).map(row => row.join(" "))
}
