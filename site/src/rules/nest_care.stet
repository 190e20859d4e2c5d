// How time and noise are counted against the creatures' care. The rates are in care.stet.
part of nest

// Times are in milliseconds since 1970. The latest leaves room to add a beat to it.
pub const latest_time = 1 << 50
pub type Time = Int where 0 <= it <= latest_time

// One beat of sound, from any tab. The singers make it, and the others have to listen.
pub data Sound { start: Time, milliseconds: u16, singers: List<Int> }

pub fn Sound.end(self) -> Size { @start + @milliseconds }

// Any time that hasn't been counted as noise was quiet, including while the page was closed. If the
// clock has been set back, counting starts again from there.
pub fn Nest.rest_until(edit self, now: Size) {
  claim every at, was in old @creatures {
    @creatures[at].care == was.care.after(:resting, max(now - old @counted_until, 0))
  }

  // No time is counted twice, unless the clock was set back.
  claim @counted_until == if old @is_ahead_of(now) { now } else { max(now, old @counted_until) }
  claim if not old @is_ahead_of(now) { identical(@sung_until, old @sung_until) }

  if @is_ahead_of(now) { @sung_until.clear() }
  quiet = max(now - @counted_until, 0)
  for edit creature in @creatures { creature.care = creature.care.after(:resting, quiet) }
  if quiet > 0 or @is_ahead_of(now) { @counted_until = now }
}

// Noise is counted a beat ahead, so only a lead of more than any beat means a changed clock.
pub fn Nest.is_ahead_of(self, now: Size) -> Bool {
  claim if @counted_until <= now + longest_beat_ms { not result }
  claim if @counted_until > now + 2000 { result }

  @counted_until - now > 2000
}

// The time up to which a creature's singing has been paid for.
fn Nest.paid_until(self, singer: Int) -> Size { @sung_until.get(singer) else 0 }

// Counts a sound as it starts.
pub fn Nest.hear(edit self, sound: Sound) {
  claim never panics

  // The time before the sound was quiet, and none of it is counted twice where sounds overlap.
  // There a singer pays what it still owes, unless it was singing in the other sound too.
  spec sound_end = sound.start + sound.milliseconds
  claim if not old @is_ahead_of(sound.start) {
    (start, end) = (max(sound.start, old @counted_until), max(sound_end, old @counted_until))
    @counted_until == end and every at, was in old @creatures {
      rested = was.care.after(:resting, start - old @counted_until)
      owed = max(min(sound_end, start) - max(sound.start, (old self).paid_until(was.id)), 0)
      if sound.singers.has(was.id) {
        @creatures[at].care == rested.after_joining_in(owed).after(:singing, end - start)
      } else {
        @creatures[at].care == rested.after(:listening, end - start)
      }
    }
  }

  claim if not old @is_ahead_of(sound.start) {
    every id: Int {
      paid = (old self).paid_until(id)
      @paid_until(id) == if sound.singers.has(id) { max(paid, sound_end) } else { paid }
    }
  }

  @rest_until(sound.start)
  for at in 0..@creatures.size { @creatures[at].care = @care_after(sound, @creatures[at]) }
  @counted_until = max(@counted_until, sound.end())
  for id in sound.singers { @sung_until[id] = max(@paid_until(id), sound.end()) }
}

// The start of a sound may have been counted already, as another's noise.
fn Nest.care_after(self, sound: Sound, creature: Creature) -> Care {
  uncounted = max(sound.end() - @counted_until, 0)
  if not sound.singers.has(creature.id) { return creature.care.after(:listening, uncounted) }
  owed = max(min(sound.end(), @counted_until) - max(sound.start, @paid_until(creature.id)), 0)
  creature.care.after_joining_in(owed).after(:singing, uncounted)
}

// The nest as it would be once it had heard a sound, for a claim or a caller that wants to compare
// the two.
pub fn Nest.after(take self, sound: Sound) -> Nest {
  @hear(sound)
  self
}

// Another tab's sound never makes singing cheaper, and no time is paid for twice. So a creature
// pays at least what either sound alone would cost it, and at most what singing throughout both
// would.
pub proof fn two_sounds_cost_fairly(nest: Nest, first: Sound, second: Sound, at: Size) {
  require nest.counted_until <= first.start <= second.start <= first.start + first.milliseconds
  require first.milliseconds <= longest_beat_ms and at < nest.creatures.size

  spec both = nest.after(first).after(second).creatures[at].care
  spec rested = nest.creatures[at].care.after(:resting, first.start - nest.counted_until)
  claim every sound in [first, second] {
    is_singer = sound.singers.has(nest.creatures[at].id)
    alone = rested.after(if is_singer { :singing } else { :listening }, sound.milliseconds)
    both.food <= alone.food and both.rest <= alone.rest
  }

  spec end = max(first.start + first.milliseconds, second.start + second.milliseconds)
  spec most = rested.after(:singing, end - first.start)
  claim both.food >= most.food and both.rest >= most.rest
}

// A beat that's been paid for costs nothing more if it's counted again.
pub proof fn a_sound_is_paid_for_once(nest: Nest, sound: Sound) {
  require not nest.is_ahead_of(sound.start) and sound.milliseconds <= longest_beat_ms

  spec once = nest.after(sound)
  claim every at, again in once.after(sound).creatures { again.care == once.creatures[at].care }
}

// All that time and noise can change, which is each creature's care and how far that's been
// counted.
pub data Ledger is Json {
  cares: List<Care> = [],
  counted_until: Size = 0,
  sung_until: Map<Int, Size> = Map(),
} where sung_until.all((_, time) => time <= counted_until)

// What time and noise have done to a nest since it was saved with the ledger `from`.
pub data Tally is Json { from: Ledger = Ledger {}, to: Ledger = Ledger {} }

pub fn Nest.ledger(self) -> Ledger {
  claim result.counted_until == @counted_until and result.cares.size == @creatures.size
  claim result.sung_until == @sung_until
  claim every at, creature in @creatures { result.cares[at] == creature.care }

  cares = @creatures.map(it => it.care)
  Ledger { cares, counted_until: @counted_until, sung_until: @sung_until }
}

pub fn Nest.catch_up(edit self, tally: Tally) {
  // A tally that another tab began before the latest meal, crossing or keeping can't undo that.
  spec fits = tally.from == old @ledger() and tally.to.cares.size == tally.from.cares.size
  claim if fits { @ledger() == tally.to } else { identical(self, old self) }
  claim identical(@eggs, old @eggs)

  if tally.from != @ledger() or tally.to.cares.size != @creatures.size { return }
  for at, edit creature in @creatures { creature.care = tally.to.cares[at] }
  @counted_until = tally.to.counted_until
  @sung_until = tally.to.sung_until
}
