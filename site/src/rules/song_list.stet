// One egg's songs, in order, and the title that each goes by.
import ./breeding { Adult }
import ./growth { Song }
import ./moments
import ./names
import ./wiring { Hands, Wiring }

// A song's touches are none until it's been found.
pub data Entry { song: Song, title: Text, touches: List<Hands>? = none }

pub type SongList { wiring: Wiring, pub readonly entries: List<Entry> = [] }
  // No song is listed twice, and no two have the same title.
  claim every later in 0..@entries.size {
    every earlier in 0..later {
      @entries[earlier].song != @entries[later].song
        and @entries[earlier].title != @entries[later].title
    }
  }
  // Finding a song never moves or renames another.
  claim every method {
    @entries.size >= old @entries.size and every at, was in old @entries {
      @entries[at].song == was.song and @entries[at].title == was.title
    }
  }

// Sliding a fader, or holding several, can find songs that no single hold would. Those come last,
// in the order that they were found.
pub fn SongList.of(wiring: Wiring, found: [Adult]) -> SongList {
  var list = SongList { wiring }
  for song in moments.repertoire(wiring) { _ = list.add(song) }
  for adult in found { list.note(adult) }
  list
}

// A song's title, or the one that finding it now would give. If the saved list was lost, the
// creatures that are kept may sing songs that it lacks, and those are numbered before a new one.
pub fn SongList.title_among(self, song: Song, kept: [Adult]) -> Text {
  claim every entry in @entries { (result == entry.title) == (song == entry.song) }

  var known = copy self
  for adult in kept { known.note(adult) }
  known.title(song)
}

// Adds an adult to those that first found each song. If its song joins the end of its egg's list,
// any that the list has lost go back first, or it could take one of their titles.
pub fn add_find(edit found: List<Adult>, adult: Adult, kept: [Adult]) {
  list = SongList.of(adult.wiring, found)
  lost = if list.lacks(adult) { kept.filter(other => list.lacks(other)) } else { [] }
  for finder in lost + [adult] {
    if not found.any(other => other.is_same_as(finder)) { found.push(finder) }
  }
}

fn SongList.lacks(self, adult: Adult) -> Bool {
  if adult.wiring != @wiring { return false }
  song = adult.song()
  @entries.all(entry => entry.song != song)
}

// A song that isn't listed has the title that adding it now would give.
fn SongList.title(self, song: Song) -> Text {
  claim every entry in @entries { (result == entry.title) == (song == entry.song) }

  if @entries.first_where(it => it.song == song) is some(entry) { return entry.title }
  names.unused(names.song_title(song), @entries.map(entry => entry.title))
}

// Returns the song's place, which is at the end unless it's listed already.
fn SongList.add(edit self, song: Song) -> Size {
  claim result < @entries.size and @entries[result].song == song
  claim @entries[result].title == old @title(song)

  if @entries.find_where(entry => entry.song == song) is some(at) { return at }
  @entries.push(Entry { song, title: @title(song) })
  @entries.size - 1
}

fn SongList.note(edit self, adult: Adult) {
  if adult.wiring != @wiring { return }
  at = @add(adult.song())
  @entries[at].touches = adult.touches
}
