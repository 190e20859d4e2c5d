// How time and noise are counted against the creatures' care. The rates are in care.stet.
part of nest

// Any time that hasn't been counted as noise was quiet, including while the page was closed. If the
// clock has been set back, counting starts again from there.
pub fn Nest.rest_until(edit self, now: Size) {
  claim every at, was in old @creatures {
    @creatures[at].care == was.care.after(:resting, max(now - old @counted_until, 0))
  }

  // No time is counted twice, unless the clock was set back.
  claim @counted_until == if old @is_ahead_of(now) { now } else { max(now, old @counted_until) }
  claim if not old @is_ahead_of(now) { identical(@sung_until, old @sung_until) }

  if @is_ahead_of(now) { @sung_until.clear() }
  quiet = max(now - @counted_until, 0)
  for edit creature in @creatures { creature.care = creature.care.after(:resting, quiet) }
  if quiet > 0 or @is_ahead_of(now) { @counted_until = now }
}

// Noise is counted a beat ahead, so only a lead of more than any beat means a changed clock.
pub fn Nest.is_ahead_of(self, now: Size) -> Bool {
  // The slowest beat lasts 1200 ms.
  claim if @counted_until <= now + 1200 { not result }
  claim if @counted_until > now + 2000 { result }

  @counted_until - now > 2000
}

fn Nest.paid_until(self, singer: Int) -> Size { @sung_until.get(singer) else 0 }

// Counts a sound that starts now. The singers make it, and the others have to listen.
pub fn Nest.hear(edit self, now: Size, milliseconds: u16, singers: [Int]) {
  // The time before the sound was quiet, and none of it is counted twice where sounds overlap.
  // There a singer pays what it still owes, unless it was singing in the other sound too.
  claim if not old @is_ahead_of(now) {
    (start, end) = (max(now, old @counted_until), max(now + milliseconds, old @counted_until))
    @counted_until == end and every at, was in old @creatures {
      rested = was.care.after(:resting, start - old @counted_until)
      owed = max(min(now + milliseconds, start) - max(now, (old self).paid_until(was.id)), 0)
      if singers.has(was.id) {
        @creatures[at].care == rested.after_joining_in(owed).after(:singing, end - start)
      } else {
        @creatures[at].care == rested.after(:listening, end - start)
      }
    }
  }

  claim if not old @is_ahead_of(now) {
    every id: Int {
      paid = (old self).paid_until(id)
      @paid_until(id) == if singers.has(id) { max(paid, now + milliseconds) } else { paid }
    }
  }

  @rest_until(now)
  end: Size = now + milliseconds
  noise = max(end - @counted_until, 0)
  for edit creature in @creatures {
    creature.care = if singers.has(creature.id) {
      owed = max(min(end, @counted_until) - max(now, @sung_until.get(creature.id) else 0), 0)
      creature.care.after_joining_in(owed).after(:singing, noise)
    } else {
      creature.care.after(:listening, noise)
    }
  }

  @counted_until = max(@counted_until, end)
  for id in singers { @sung_until[id] = max(@paid_until(id), end) }
}

// One beat of sound, from any tab.
pub data Sound { start: Size, milliseconds: u16, singers: List<Int> }

pub fn after_hearing(take nest: Nest, sound: Sound) -> Nest {
  require sound.start <= 1 << 50
  claim never panics

  nest.hear(sound.start, sound.milliseconds, sound.singers)
  nest
}

// Another tab's sound never makes singing cheaper, and no time is paid for twice. So a creature
// pays at least what either sound alone would cost it, and at most what singing throughout both
// would.
pub proof fn two_sounds_cost_fairly(nest: Nest, first: Sound, second: Sound, at: Size) {
  require nest.counted_until <= first.start <= second.start <= first.start + first.milliseconds
  require first.milliseconds <= 1200 and second.start < 1 << 50 and at < nest.creatures.size

  spec both = after_hearing(after_hearing(nest, first), second).creatures[at].care
  spec rested = nest.creatures[at].care.after(:resting, first.start - nest.counted_until)
  claim every sound in [first, second] {
    is_singer = sound.singers.has(nest.creatures[at].id)
    alone = rested.after(if is_singer { :singing } else { :listening }, sound.milliseconds)
    both.food <= alone.food and both.rest <= alone.rest
  }

  spec end = max(first.start + first.milliseconds, second.start + second.milliseconds)
  spec most = rested.after(:singing, end - first.start)
  claim both.food >= most.food and both.rest >= most.rest
}

// A beat that's been paid for costs nothing more if it's counted again.
pub proof fn a_sound_is_paid_for_once(nest: Nest, sound: Sound) {
  require not nest.is_ahead_of(sound.start) and sound.milliseconds <= 1200 and sound.start < 1 << 50

  spec once = after_hearing(nest, sound)
  claim every at, again in after_hearing(once, sound).creatures {
    again.care == once.creatures[at].care
  }
}

// All that time and noise can change, which is each creature's care and how far that's been
// counted.
pub data Meters is Json {
  cares: List<Care> = [],
  counted_until: Size = 0,
  sung_until: Map<Int, Size> = Map(),
} where sung_until.all((_, time) => time <= counted_until)

// What time and noise have done to a nest since it was saved with the meters `from`.
pub data Tally is Json { from: Meters = Meters {}, to: Meters = Meters {} }

pub fn Nest.meters(self) -> Meters {
  claim result.counted_until == @counted_until and result.cares.size == @creatures.size
  claim result.sung_until == @sung_until
  claim every at, creature in @creatures { result.cares[at] == creature.care }

  cares = @creatures.map(it => it.care)
  Meters { cares, counted_until: @counted_until, sung_until: @sung_until }
}

pub fn Nest.catch_up(edit self, tally: Tally) {
  // A tally that another tab began before the latest meal, crossing or keeping can't undo that.
  spec fits = tally.from == old @meters() and tally.to.cares.size == tally.from.cares.size
  claim if fits { @meters() == tally.to } else { identical(self, old self) }
  claim identical(@eggs, old @eggs)

  if tally.from != @meters() or tally.to.cares.size != @creatures.size { return }
  for at, edit creature in @creatures { creature.care = tally.to.cares[at] }
  @counted_until = tally.to.counted_until
  @sung_until = tally.to.sung_until
}
