// The songs that the listener has found, each with the touches that found it.

import ../rules/breeding { Adult }
import ../rules/growth { Song }
import ../rules/song_list { SongList }
import ./desk
import ./home
import ./saves

live desk_songs = SongList.of(desk.wiring, saves.songbook.value)
pub live entries = @desk_songs.entries

// The title of a song of the egg that's on the desk, whether it's been found or not.
pub fn title_on_desk(song: Song) -> Text { @desk_songs.title_among(song, home.adults) }

pub fn title_of(adult: Adult) -> Text {
  SongList.of(adult.wiring, saves.songbook.value).title_among(adult.song(), home.adults)
}

task note_each_adult {
  run while desk.session.is_adult()
  restart on desk.life

  adult = Adult.of(desk.wiring, desk.life.touches) else panic("it grows the same way again")
  kept = copy home.adults
  saves.songbook.change(book => song_list.add_find(edit book, adult, kept))
}
