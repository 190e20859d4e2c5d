// Turns fader levels into notes. A fader's level sets both the pitch and the loudness of its voice.
import ../rules/cast { Performer }
import ../rules/growth { Life }
import ../rules/parts { Part }
import ../rules/piece { Beat }
import ../rules/wiring { Mix, silence, top_level }

// `pitch` is a MIDI number, `loudness` is up to 1, and `start` and `length` are in beats.
pub data Note { part: Part, pitch: Int, loudness: F64, start: F64, length: F64 }

// `ladder` has the pitches for levels 1 to 7. A fader that moves always sounds, and one that stands
// still sounds at each x of its `rhythm`. `start` is how far into the beat the voice comes in.
data Line { ladder: [Int; 7], rhythm: Str, start: F64 = 0.0 }

// All but the bass keep to one pentatonic scale, so any mix of any creatures is in harmony. The
// bass has one more note, which lets it change the chord under them.
table line(part: Part) -> Line {
  :belly   => Line { ladder: [38, 40, 42, 43, 45, 47, 50], rhythm: "x..x..x." }
  :feet    => Line { ladder: [45, 47, 50, 52, 54, 57, 59], rhythm: "x.xxx.x." }
  :tail    => Line { ladder: [57, 59, 62, 64, 66, 69, 71], rhythm: "xx.x.xx.", start: 0.5 }
  :wings   => Line { ladder: [52, 54, 57, 59, 62, 64, 66], rhythm: "x.x.x.x." }
  :throat  => Line { ladder: [54, 57, 59, 62, 64, 66, 69], rhythm: ".x.x.x.x" }
  :ears    => Line { ladder: [62, 64, 66, 69, 71, 74, 76], rhythm: "x.x..x.x", start: 0.25 }
  :crest   => Line { ladder: [64, 66, 69, 71, 74, 76, 78], rhythm: "x..x.x.." }
  :lantern => Line { ladder: [71, 74, 76, 78, 81, 83, 86], rhythm: ".x...x..", start: 0.75 }
}

// The notes of one beat of a growth, or of the song that follows it.
pub fn notes_at(life: Life, beat: Size) -> List<Note> {
  claim if beat > 0 {
    identical(result, notes(life.mix_at(beat - 1), life.mix_at(beat), beat))
  }

  notes(life.mix_at(max(beat, 1) - 1), life.mix_at(beat), beat)
}

// The notes of one beat of a piece. Nothing else goes into them, such as where Play began.
pub fn piece_notes(performers: [Performer], beat: Beat) -> List<Note> {
  together(cast.singing_on(performers, beat).map(performer => row_notes(performer, beat)))
}

// A rhythm is a bar long, and its first step is for the bar's first beat.
fn row_notes(performer: Performer, beat: Beat) -> List<Note> {
  claim every played in result {
    is_pitched_by(played, performer.levels_at(beat)) and performer.row.voices[played.part.gene()]
  }

  before = if beat == 1 { silence } else { performer.levels_at(beat - 1) }
  notes(before, performer.levels_at(beat), beat - 1)
}

pub fn notes(before: Mix, mix: Mix, beat: Size) -> List<Note> {
  // Every note is that of its own fader's level, and no fader that has moved is left out.
  claim every played in result { is_pitched_by(played, mix) }
  claim every part: Part {
    level = mix[part.gene()]
    level == 0 or level == before[part.gene()] or result.any(played => played.part == part)
  }

  Part.all.filter_map(part => note(part, before, mix, beat))
}

spec fn is_pitched_by(played: Note, mix: Mix) -> Bool {
  level = mix[played.part.gene()]
  level > 0 and played.pitch == line(played.part).ladder[level - 1]
}

fn note(part: Part, before: Mix, mix: Mix, beat: Size) -> Note? {
  // A fader that's all the way down is silent, and one that has just moved is always heard.
  claim if mix[part.gene()] == 0 { result is none }
  claim if 0 != mix[part.gene()] and mix[part.gene()] != before[part.gene()] { result is not none }
  claim if result is some(played) { played.part == part and is_pitched_by(played, mix) }

  level = mix[part.gene()]
  has_moved = level != before[part.gene()]
  voice = line(part)
  if level == 0 or not (has_moved or voice.rhythm[beat % voice.rhythm.size] == 'x') { return none }

  // A moving fader stands out, so that the ear follows whatever is changing.
  accent = if has_moved { 1.0 } else { 0.7 }
  Note {
    part,
    pitch: voice.ladder[level - 1],
    loudness: accent * (0.3 + 0.7 * F64(level) / F64(top_level)),
    start: voice.start,
    length: if has_moved { 1.0 } else { 2.0 },
  }
}

// Several creatures at once are each turned down, so that a choir is about as loud as a solo. A
// note that several of them sing is played once, so a choir of any size has at most 56 in a beat.
pub fn together(singers: [List<Note>]) -> List<Note> {
  share = 1.0 / F64(singers.size).sqrt()
  var merged = Map<(Part, Int), Note>()
  for sung in singers {
    for note in sung {
      edit played = merged.get_or_insert((note.part, note.pitch), Note { ..note, loudness: 0.0 })
      played.loudness = played.loudness.hypot(note.loudness * share)
    }
  }

  merged.values()
}

// The little run that a creature sings when it's fed.
pub fn thanks() -> List<Note> {
  List.filled_by(3, index => Note {
    part: :tail,
    pitch: [74, 78, 81][index],
    loudness: 0.6,
    start: F64(index) * 0.2,
    length: 0.2,
  })
}

pub fn frequency(pitch: Int) -> F64 { 440.0 * 2.0.pow(F64(pitch - 69) / 12.0) }

expect frequency(57) == 220.0

test "a higher fader plays a higher and louder note" {
  level = each(1..top_level)
  var lower = silence, higher = silence
  lower.fill(level)
  higher.fill(level + 1)
  (low, high) = (notes(silence, lower, 0), notes(silence, higher, 0))
  expect low.map(note => note.part) == Part.all
  for gene, note in high {
    expect note.pitch > low[gene].pitch and note.loudness > low[gene].loudness
  }
}

test "a chord keeps sounding all its voices, though nothing moves" {
  chord: Mix = [7, 0, 3, 3, 1, 0, 2, 5]
  bar = each(0..8)
  heard = [0, 1, 2, 3].flat_map(beat => notes(chord, chord, bar + beat)).map(note => note.part)
  expect Part.all.filter(part => not heard.has(part)) == [:feet, :ears]
}

test "four creatures in unison sound like one, and two that differ are both heard" {
  solo = notes(silence, [7, 0, 0, 0, 0, 0, 0, 0], 0)
  other = notes(silence, [1, 0, 0, 0, 0, 0, 0, 0], 0)
  [unison] = together([solo, solo, solo, solo]) else panic("there should be one note")
  expect unison.pitch == 50 and unison.loudness.to_fixed(6) == "1.000000"
  expect together([solo, other]).map(note => note.pitch) == [50, 38]
}
