// Finds the sensitive moments in a growth. Nothing in a wiring marks them. They're just the beats
// at which holding a fader turns out to lead somewhere else.
import ./growth { Life, Song, tape_length }
import ./wiring { Gene, Mix, Wiring, gene_count, hands_off }

// A moment is judged by a hold of one bar.
pub const hold_beats = 4

// Holding this gene's fader still for `hold_beats` from this beat on leads to this other song.
pub data Tip { beat: Size, gene: Gene, song: Song }

// The beats before the last touch are left out, as a hold there would erase the touches after it.
pub fn tips(life: Life) -> List<Tip> {
  var found = List<Tip>()
  usual = life.song() else return found
  var fates = Fates { wiring: life.wiring }
  for beat in life.touches.size..life.last_beat() {
    for gene in 0..gene_count {
      fate = fates.of(after_hold(life.wiring, life.mixes[beat], gene)) else continue
      song = fates.songs[fate.song]
      if song != usual and beat + hold_beats + fate.beats_left <= tape_length {
        found.push(Tip { beat, gene, song })
      }
    }
  }

  found
}

// The song that a wiring grows when it's left alone, and then those that one hold can tip it into.
pub fn repertoire(wiring: Wiring) -> List<Song> {
  life = growth.grow(wiring, [])
  var songs: List<Song> = [life.song() else return []]
  for tip in tips(life) {
    if not songs.has(tip.song) { songs.push(tip.song) }
  }

  songs
}

fn after_hold(wiring: Wiring, start: Mix, gene: Gene) -> Mix {
  var hands = hands_off, mix = start
  hands[gene] = start[gene]
  for _ in 0..hold_beats { mix = wiring.step(mix, hands) }
  mix
}

// Which song a mix leads to if it's left alone, and in how many beats it first repeats.
data Fate { song: Size, beats_left: Int }

// Most holds soon rejoin a path that's been walked before, so every mix's fate is remembered.
type Fates { wiring: Wiring, songs: List<Song> = [], known: Map<Mix, Fate> = Map() }

// This is none if the mix wanders for longer than any tape.
fn Fates.of(edit self, start: Mix) -> Fate? {
  var path = List<Mix>(), mix = start
  while not @known.has(mix) {
    if path.size > tape_length { return none }
    if path.find(mix) is some(first) {
      @add_song(path[first..])
      path.truncate(first)
    } else {
      path.push(mix)
      mix = @wiring.step(mix, hands_off)
    }
  }

  var fate = @known.get(mix) else panic("the walk ends at a known mix")
  for _, earlier in reverse path {
    fate.beats_left += 1
    @known[earlier] = fate
  }

  fate
}

fn Fates.add_song(edit self, phrase: [Mix]) {
  for mix in phrase {
    @known[mix] = Fate { song: @songs.size, beats_left: phrase.size }
  }

  @songs.push(Song.of(phrase))
}
