// The three saves that outlast a browser's crash, which only :unsent does. They're apart, so that
// damage to one costs nothing else. Each is changed only by its own file: home.stet, songbook.stet
// or pieces.stet.
import json { Json }
import storage

import ../rules/breeding { Adult }
import ../rules/nest { Nest }
import ../rules/playbill { Playbill }

// An older version kept these two in ordinary storage, and they stand in until they're replaced.
// Each key is written out, or Stet couldn't check that it's still read.
live older_nest = storage.slot("nest", Nest())
live older_songbook = storage.slot("songbook", List<Adult>())

pub live nest = storage.slot("nest", @older_nest.value, area: :unsent)
pub live songbook = storage.slot("songbook", @older_songbook.value, area: :unsent)
pub live pieces = storage.slot("pieces", Playbill(), area: :unsent)

pub live is_nest_unreadable = is_unreadable(@nest, @older_nest)
pub live is_songbook_unreadable = is_unreadable(@songbook, @older_songbook)

fn is_unreadable<T: Json + Copy + Owned>(saved: storage.slot<T>, older: storage.slot<T>) -> Bool {
  saved.is_unreadable or (saved.found is none and older.is_unreadable)
}

// What a crash took is put back a moment after the page opens, over anything that was saved before
// then. Storage's files wait their turn behind that, so any one will do, even one that's missing.
pub fn wait_for_recovery() { _ = await Storage.get_file("nest") }
