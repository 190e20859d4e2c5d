// How an egg grows from silence into an adult with a song.
import ./wiring { Hands, Mix, Wiring, hands_off, silence }

// The tape has room for this many beats. A fader can be held forever, so growth needs some end.
pub const tape_length = 400

// What the listener's hands did on each beat. Past the end of the list, they're off the desk.
pub fn hands_at(touches: [Hands], beat: Size) -> Hands { touches.get(beat) else hands_off }

// Whether no fader is held from beat `from` up to beat `to`.
spec fn is_untouched(touches: [Hands], from: Int, to: Int) -> Bool {
  every beat in from..to {
    beat < 0 or beat >= touches.size or touches[beat] == hands_off
  }
}

// The mix at `to` is the mix at `from` again, and got there by itself. A mix that only comes back
// because a hand put it there says nothing about what the creature would go on to do.
spec fn repeats(mixes: [Mix], touches: [Hands], from: Int, to: Int) -> Bool {
  0 <= from < to < mixes.size and mixes[from] == mixes[to] and is_untouched(touches, from, to)
}

// A whole growth, with the mix at every beat. It ends at the first repeat, where the creature is
// adult, or else where the tape runs out.
pub type Life {
  pub readonly wiring: Wiring,
  pub readonly touches: List<Hands>,
  pub readonly mixes: List<Mix>,
  // The beat whose mix the last one repeats, or none if the creature never became adult.
  pub readonly song_start: Size?,
}
  claim 1 <= @mixes.size <= tape_length + 1 and @mixes[0] == silence
  // Each mix follows from the one before, the wiring and the touches, and from nothing else.
  claim every beat in 0..@mixes.size - 1 {
    @mixes[beat + 1] == @wiring.step(@mixes[beat], hands_at(@touches, beat))
  }
  // It's adult only when its full state repeats.
  claim if @song_start is some(start) { repeats(@mixes, @touches, start, @mixes.size - 1) }
  // No repeat is ever missed.
  claim every to in 0..@mixes.size {
    every from in 0..to {
      if repeats(@mixes, @touches, from, to) { to == @mixes.size - 1 and @song_start is not none }
    }
  }
  claim @song_start is not none or @mixes.size == tape_length + 1

pub fn grow(wiring: Wiring, touches: [Hands]) -> Life {
  claim result.wiring == wiring and result.touches == touches
  claim terminates

  var mixes: List<Mix> = [silence]
  var untouched_from: Size = 0
  for beat in 0..tape_length {
    invariant mixes.size == beat + 1 and mixes[0] == silence

    // No repeat can reach back before the last touch, so only the mixes since then are searched.
    invariant untouched_from <= beat and is_untouched(touches, untouched_from, beat)
    invariant untouched_from == 0 or hands_at(touches, untouched_from - 1) != hands_off
    invariant every to in 0..=beat {
      every from in 0..to { not repeats(mixes, touches, from, to) }
    }

    hands = hands_at(touches, beat)
    mix = wiring.step(mixes[beat], hands)
    if hands != hands_off { untouched_from = beat + 1 }
    song_start = find_from(mixes, untouched_from, mix)
    mixes.push(mix)
    if song_start is not none { return Life { wiring, touches, mixes, song_start } }
  }

  Life { wiring, touches, mixes, song_start: none }
}

fn find_from(mixes: [Mix], from: Size, wanted: Mix) -> Size? {
  claim if result is some(beat) { from <= beat < mixes.size and mixes[beat] == wanted }
  claim if result is none {
    every beat in from..mixes.size { mixes[beat] != wanted }
  }

  for beat in from..mixes.size {
    if mixes[beat] == wanted { return beat }
  }

  none
}

pub fn Life.last_beat(self) -> Size { @mixes.size - 1 }

pub fn Life.is_adult_at(self, beat: Size) -> Bool {
  claim result
    == (beat >= @last_beat()
      and any from in 0..@last_beat() { repeats(@mixes, @touches, from, @last_beat()) })

  @song_start is not none and beat >= @last_beat()
}

// Where a beat falls on the tape. An adult goes round and round the part that holds its song.
pub fn Life.position(self, beat: Size) -> Size {
  claim result <= @last_beat()
  claim if beat <= @last_beat() { result == beat }
  claim if beat > @last_beat() and @song_start is none { result == @last_beat() }
  claim if beat > @last_beat() and @song_start is some(start) {
    start <= result < @last_beat() and (beat - result) % (@last_beat() - start) == 0
  }

  if beat <= @last_beat() { return beat }
  start = @song_start else return @last_beat()
  start + (beat - start) % (@last_beat() - start)
}

// The faders, the tape, the speaker and the download all get their levels from here.
pub fn Life.mix_at(self, beat: Size) -> Mix {
  claim if beat < @mixes.size { result == @mixes[beat] }

  @mixes[@position(beat)]
}

// The mixes that the adult repeats forever. A chord has just one.
pub data Song { mixes: List<Mix> }

// A song is written from its lowest mix on, so that it's the same wherever a growth joined it.
pub fn Song.of(phrase: [Mix]) -> Song {
  lowest = phrase.find(phrase.min() else silence) else 0
  Song { mixes: phrase[lowest..] + phrase[..lowest] }
}

pub fn Life.song(self) -> Song? {
  @song_start.map(start => Song.of(@mixes[start..@last_beat()]))
}

// The same wiring and the same touches give the same levels, for as long as the touches agree.
// Neither growth ends before the other.
pub proof fn same_touches_same_levels(one: Life, other: Life, beat: Size) {
  require one.wiring == other.wiring and beat < one.mixes.size
  require every earlier in 0..beat {
    hands_at(one.touches, earlier) == hands_at(other.touches, earlier)
  }

  claim beat < other.mixes.size
  claim every earlier in 0..=beat { one.mixes[earlier] == other.mixes[earlier] }
  claim one.is_adult_at(beat) == other.is_adult_at(beat)
  claim (beat == one.last_beat()) == (beat == other.last_beat())

  if beat > 0 { same_touches_same_levels(one, other, beat - 1) }
  prove every earlier in 0..=beat { one.mixes[earlier] == other.mixes[earlier] }
  prove every from in 0..beat {
    repeats(one.mixes, one.touches, from, beat) == repeats(other.mixes, other.touches, from, beat)
  }
}

// No beat of a growth is skipped or played twice. From silence on, each mix that's played is the
// one that the wiring and the touches lead to.
pub proof fn an_embryo_is_played_as_it_grew(life: Life, beat: Size, next: Size) {
  require next < life.mixes.size and next == beat + 1
  claim life.mix_at(0) == silence
  claim life.mix_at(next) == life.wiring.step(life.mix_at(beat), hands_at(life.touches, beat))
}

// Nobody is called adult too soon. However long an adult is left to sing, each mix that's played is
// the one that its wiring would really have led to.
pub proof fn an_adult_never_changes(life: Life, beat: Size, next: Size) {
  require life.is_adult_at(beat) and next == beat + 1
  claim life.mix_at(next) == life.wiring.step(life.mix_at(beat), hands_off)

  // Going round from the song's end to its start changes nothing, as the two have the same mix.
  start = life.song_start else return
  length = life.last_beat() - start
  offset = (beat - start) % length
  prove (next - start) % length == if offset + 1 == length { 0 } else { offset + 1 }
  prove life.mix_at(beat) == life.mixes[start + offset]
  prove life.mix_at(next) == life.mixes[start + offset + 1]
}
