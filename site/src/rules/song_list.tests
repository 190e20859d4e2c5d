import ./samples { memory }

fn chord(number: Int) -> Adult {
  Adult.of(memory(), [samples.chord_touch(number)]) else panic("it stays where it's put")
}

// There are few of these, and fewer titles, so that drawn ones often clash.
fn namesakes() -> List<Adult> {
  chords = List.filled_by(150, chord)
  titles = chords[..2].map(it => names.song_title(it.song()))
  chords.filter(it => titles.has(names.song_title(it.song())))
}

const adults = namesakes()

// This goes by the README's words, and counts where the list looks for a free number.
fn plain_titles(songs: [Song]) -> List<Text> {
  List.filled_by(songs.size, at => {
    title = names.song_title(songs[at])
    number = songs[..=at].count(song => names.song_title(song) == title)
    if number == 1 { title } else { "{title} {number}" }
  })
}

test "songs are numbered in the order of the list, whatever is found" (finds: List<u8>) {
  found = finds.map(number => adults[number % adults.size])
  var songs = moments.repertoire(memory())
  for adult in found {
    if not songs.has(adult.song()) { songs.push(adult.song()) }
  }

  entries = SongList.of(memory(), found).entries
  expect entries.map(entry => entry.song) == songs
  expect entries.map(entry => entry.title) == plain_titles(songs)
}
