// How an egg grows from silence into an adult with a song.
import ./wiring { Hands, Mix, Wiring, hands_off, silence }

// The tape has room for this many beats. A fader can be held forever, so growth needs some end.
pub const tape_length = 400

// What the listener's hands did on each beat. Past the end of the list, they're off the desk.
pub fn hands_at(touches: [Hands], beat: Size) -> Hands {
  claim result == if beat < touches.size { touches[beat] } else { hands_off }

  touches.get(beat) else hands_off
}

// Whether no fader is held from beat `from` up to beat `to`.
spec fn is_untouched(touches: [Hands], from: Int, to: Int) -> Bool {
  every beat in from..to {
    beat < 0 or beat >= touches.size or touches[beat] == hands_off
  }
}

// The mix at `to` is the mix at `from` again, and got there by itself. A mix that only comes back
// because a hand put it there says nothing about what the creature would go on to do.
spec fn repeats(mixes: [Mix], touches: [Hands], from: Int, to: Int) -> Bool {
  0 <= from < to < mixes.size and mixes[from] == mixes[to] and is_untouched(touches, from, to)
}

// A whole growth, with the mix at every beat. It ends at the first repeat, where the creature is
// adult, or else where the tape runs out.
pub type Life {
  pub readonly wiring: Wiring,
  pub readonly touches: List<Hands>,
  pub readonly mixes: List<Mix>,
  // The beat whose mix the last one repeats, or none if the creature never became adult.
  pub readonly song_start: Size?,
}
  claim 1 <= @mixes.size <= tape_length + 1 and @mixes[0] == silence
  // Each mix follows from the one before, the wiring and the touches, and from nothing else.
  claim every beat in 0..@mixes.size - 1 {
    @mixes[beat + 1] == @wiring.step(@mixes[beat], hands_at(@touches, beat))
  }
  // It's adult only when its full state repeats.
  claim if @song_start is some(start) { repeats(@mixes, @touches, start, @mixes.size - 1) }
  // No repeat is ever missed.
  claim every to in 0..@mixes.size {
    every from in 0..to {
      if repeats(@mixes, @touches, from, to) { to == @mixes.size - 1 and @song_start is not none }
    }
  }
  claim @song_start is not none or @mixes.size == tape_length + 1

pub fn grow(wiring: Wiring, touches: [Hands]) -> Life {
  claim result.wiring == wiring and result.touches == touches
  claim terminates

  var mixes: List<Mix> = [silence]
  var untouched_from: Size = 0
  for beat in 0..tape_length {
    // No repeat can reach back before the last touch, so only the mixes since then are searched.
    invariant untouched_from <= beat and is_untouched(touches, untouched_from, beat)
    invariant untouched_from == 0 or hands_at(touches, untouched_from - 1) != hands_off
    invariant every to in 0..=beat {
      every from in 0..to { not repeats(mixes, touches, from, to) }
    }

    hands = hands_at(touches, beat)
    mix = wiring.step(mixes[beat], hands)
    if hands != hands_off { untouched_from = beat + 1 }
    song_start = find_from(mixes, untouched_from, mix)
    mixes.push(mix)
    if song_start is not none { return Life { wiring, touches, mixes, song_start } }
  }

  Life { wiring, touches, mixes, song_start: none }
}

fn find_from(mixes: [Mix], from: Size, wanted: Mix) -> Size? {
  claim if result is some(beat) { from <= beat < mixes.size and mixes[beat] == wanted }
  claim if result is none {
    every beat in from..mixes.size { mixes[beat] != wanted }
  }

  for beat in from..mixes.size {
    if mixes[beat] == wanted { return beat }
  }

  none
}

pub fn Life.last_beat(self) -> Size { @mixes.size - 1 }

pub fn Life.is_adult_at(self, beat: Size) -> Bool {
  claim result
    == (beat >= @last_beat()
      and any from in 0..@last_beat() { repeats(@mixes, @touches, from, @last_beat()) })

  @song_start is not none and beat >= @last_beat()
}

// Where a beat falls on the tape. An adult goes round and round the part that holds its song.
pub fn Life.position(self, beat: Size) -> Size {
  claim result <= @last_beat()
  claim if beat <= @last_beat() { result == beat }
  claim if beat > @last_beat() and @song_start is none { result == @last_beat() }
  claim if beat > @last_beat() and @song_start is some(start) {
    start <= result < @last_beat() and (beat - result) % (@last_beat() - start) == 0
  }

  if beat <= @last_beat() { return beat }
  start = @song_start else return @last_beat()
  start + (beat - start) % (@last_beat() - start)
}

// The faders, the tape, the speaker and the download all get their levels from here.
pub fn Life.mix_at(self, beat: Size) -> Mix {
  claim if beat < @mixes.size { result == @mixes[beat] }

  @mixes[@position(beat)]
}

// The mixes that the adult repeats forever. A chord has just one.
pub data Song { mixes: List<Mix> }

// A song is written from its lowest mix on, so that it's the same wherever a growth joined it.
pub fn Song.of(phrase: [Mix]) -> Song {
  claim any first in 0..=phrase.size { result.mixes == phrase[first..] + phrase[..first] }
  claim every mix in phrase { result.mixes[0] <= mix }

  lowest = phrase.min() else panic("a song has at least one mix")
  start = phrase.find(lowest) else panic("its lowest mix is one of its own")
  Song { mixes: phrase[start..] + phrase[..start] }
}

// Left alone, the wiring goes from each of these mixes to the next, and from the last to the first.
spec fn goes_round(wiring: Wiring, mixes: [Mix]) -> Bool {
  mixes.size > 0 and every at in 0..mixes.size {
    wiring.step(mixes[at], hands_off) == mixes[if at + 1 == mixes.size { 0 } else { at + 1 }]
  }
}

// A song is one whole round, no more and no less, which starts from its lowest mix.
spec fn is_song(wiring: Wiring, mixes: [Mix]) -> Bool {
  goes_round(wiring, mixes) and every at in 1..mixes.size { mixes[0] < mixes[at] }
}

pub fn Life.song(self) -> Song? {
  claim (result is none) == (@song_start is none)
  claim if result is some(song) { is_song(@wiring, song.mixes) }
  claim if result is some(song) and @song_start is some(start) {
    is_permutation(song.mixes, @mixes[start..@last_beat()])
  }

  @song_start.map(start => Song.of(@mixes[start..@last_beat()]))
}

// The same wiring and the same touches give the same levels, for as long as the touches agree.
// Neither growth ends before the other.
pub proof fn same_touches_same_levels(one: Life, other: Life, beat: Size) {
  require one.wiring == other.wiring and beat < one.mixes.size
  require every earlier in 0..beat {
    hands_at(one.touches, earlier) == hands_at(other.touches, earlier)
  }

  claim beat < other.mixes.size
  claim every earlier in 0..=beat { one.mixes[earlier] == other.mixes[earlier] }
  claim one.is_adult_at(beat) == other.is_adult_at(beat)
  claim (beat == one.last_beat()) == (beat == other.last_beat())

  if beat > 0 { same_touches_same_levels(one, other, beat - 1) }
  prove every from in 0..beat {
    repeats(one.mixes, one.touches, from, beat) == repeats(other.mixes, other.touches, from, beat)
  }
}

// No beat of a growth is skipped or played twice. From silence on, each mix that's played is the
// one that the wiring and the touches lead to.
pub proof fn an_embryo_is_played_as_it_grew(life: Life, beat: Size, next: Size) {
  require next < life.mixes.size and next == beat + 1
  claim life.mix_at(0) == silence
  claim life.mix_at(next) == life.wiring.step(life.mix_at(beat), hands_at(life.touches, beat))
}

// Nobody is called adult too soon. However long an adult is left to sing, each mix that's played is
// the one that its wiring would really have led to.
pub proof fn an_adult_never_changes(life: Life, beat: Size, next: Size) {
  require life.is_adult_at(beat) and next == beat + 1
  claim life.mix_at(next) == life.wiring.step(life.mix_at(beat), hands_off)

  // Going round from the song's end to its start changes nothing, as the two have the same mix.
  start = life.song_start else return
  length = life.last_beat() - start
  offset = (beat - start) % length
  prove life.mix_at(beat) == life.mixes[start + offset]

  // So the next mix is the next on the tape, even where the song goes round.
  prove life.mix_at(next) == life.mixes[start + offset + 1]
}

// The mix that one growth ended on is in the part of the other that repeats.
pub spec fn sings_ending_of(singer: Life, other: Life) -> Bool {
  singer.song_start is some(start) and singer.mixes[start..].has(other.mixes[other.last_beat()])
}

// Two adults of one egg have the same song exactly when one comes to the other's full state. So a
// song is never counted twice, and two different songs are never taken for one.
pub proof fn one_round_is_one_song(one: Life, other: Life) {
  require one.song_start is not none and other.song_start is not none
  claim if one.wiring == other.wiring {
    (one.song() == other.song()) == sings_ending_of(one, other)
  }

  if one.wiring != other.wiring { return }
  song = one.song() else return
  other_song = other.song() else return
  ending = other.mixes[other.last_beat()]
  prove song.mixes.has(ending) == sings_ending_of(one, other)
  at = song.mixes.find(ending) else return
  other_at = other_song.mixes.find(ending) else return

  // Each has the other's lowest mix, so they start alike, and then they go on alike.
  comes_round(one.wiring, song.mixes, at, other_song.mixes, other_at)
  comes_round(one.wiring, other_song.mixes, other_at, song.mixes, at)
  prove song.mixes[0] == other_song.mixes[0]
  go_on_alike(one.wiring, song.mixes, other_song.mixes, song.mixes.size - 1)
  go_on_alike(one.wiring, other_song.mixes, song.mixes, other_song.mixes.size - 1)
}

proof fn comes_round(wiring: Wiring, one: [Mix], at: Int, other: [Mix], other_at: Int) {
  require goes_round(wiring, one) and goes_round(wiring, other)
  require 0 <= at < one.size and 0 <= other_at < other.size and one[at] == other[other_at]
  claim other.has(one[0])

  other_next = if other_at + 1 == other.size { 0 } else { other_at + 1 }
  if at + 1 < one.size { comes_round(wiring, one, at + 1, other, other_next) }
}

proof fn go_on_alike(wiring: Wiring, one: [Mix], other: [Mix], last: Int) {
  require is_song(wiring, one) and is_song(wiring, other)
  require one[0] == other[0] and 0 <= last < one.size
  claim last < other.size and every at in 0..=last { one[at] == other[at] }

  if last == 0 { return }
  go_on_alike(wiring, one, other, last - 1)

  // If the other had ended here, this one would be back at its lowest mix too soon.
  prove one[last] == wiring.step(other[last - 1], hands_off) and one[last] != other[0]
}
