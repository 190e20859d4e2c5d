// The songs that the listener has found, each with the touches that found it.
import storage

import ../rules/breeding { Adult }
import ../rules/growth { Song }
import ../rules/moments
import ../rules/wiring { Hands }
import ./desk

// This is kept where the nest is, and in the same way.
live older = storage.slot("songbook", List<Adult>())
live saved = storage.slot("songbook", @older.value, area: :unsent)
pub live is_unreadable = @saved.is_unreadable or (@saved.found is none and @older.is_unreadable)

// A song of the egg on the desk. Its touches are none until it's been found.
pub data Entry { song: Song, touches: List<Hands>? = none }

// Sliding a fader, or holding several, can find songs that no single hold would. Those come last.
pub live entries = {
  var all = moments.repertoire(desk.wiring).map(song => Entry { song })
  for adult in @saved.value {
    if adult.wiring != desk.wiring { continue }
    song = adult.life().song() else panic("an adult has a song")
    entry = Entry { song, touches: adult.touches }
    if all.find_where(it => it.song == entry.song) is some(at) {
      all[at] = entry
    } else {
      all.push(entry)
    }
  }

  all
}

task note_each_adult {
  run while desk.session.is_adult()
  restart on desk.life

  adult = Adult.of(desk.wiring, desk.life.touches) else panic("it grows the same way again")
  @saved.change(book => if not book.any(other => other.is_same_as(adult)) { book.push(adult) })
}
