import ./samples { memory, wired }

fn chord(number: Int) -> Adult {
  Adult.of(memory(), [samples.chord_touch(number)]) else panic("it stays where it's put")
}

// There are few of these, and fewer titles, so that drawn ones often clash.
fn namesakes() -> List<Adult> {
  chords = List.filled_by(150, chord)
  titles = chords[..2].map(it => names.song_title(it.song()))
  chords.filter(it => titles.has(names.song_title(it.song())))
}

const adults = namesakes()

// This goes by the README's words, and counts where the list looks for a free number.
fn plain_titles(songs: [Song]) -> List<Text> {
  List.filled_by(songs.size, at => {
    title = names.song_title(songs[at])
    number = songs[..=at].count(song => names.song_title(song) == title)
    if number == 1 { title } else { "{title} {number}" }
  })
}

test "songs are numbered in the order of the list, whatever is found" (finds: List<u8>) {
  found = finds.map(number => adults[number % adults.size])
  var songs = moments.repertoire(memory())
  for adult in found {
    if not songs.has(adult.song()) { songs.push(adult.song()) }
  }

  entries = SongList.of(memory(), found).entries
  expect entries.map(entry => entry.song) == songs
  expect entries.map(entry => entry.title) == plain_titles(songs)
}

type Step = find(u8) | find_and_keep(u8) | lose_list

fn shown(adult: Adult, found: [Adult], kept: [Adult]) -> Text {
  SongList.of(adult.wiring, found).title_among(adult.song(), kept)
}

test "whatever is found, kept or lost, titles differ and a find renames nothing" (
  steps: List<Step>,
) {
  var found = List<Adult>(), kept = List<Adult>()
  for step in steps {
    (:find(number) | :find_and_keep(number)) = step else {
      found.clear()
      continue
    }

    adult = adults[number % adults.size]
    known = found + kept + [adult]
    before = known.map(it => shown(it, found, kept))
    add_find(edit found, adult, kept)
    if step is :find_and_keep(_) and not kept.has(adult) { kept.push(adult) }
    expect found.has(adult) and known.map(it => shown(it, found, kept)) == before
    expect Set.of(before).size == Set.of(known.map(it => it.song())).size
  }
}

test "another egg's songs take no titles, and aren't put back on the list" {
  stranger = Adult.of(wired([], [(0, 1, 0)]), [samples.chord_touch(1)]) else panic("it stays too")
  expect stranger.song() == chord(1).song()
  expect shown(chord(42), [stranger], [stranger]) == "Ember Chord"
  var found = List<Adult>()
  add_find(edit found, chord(42), [stranger])
  expect found == [chord(42)]
}
