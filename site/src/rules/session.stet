// One egg on the desk: its growth so far, the playhead, and the faders that are being held.
import ./growth { Life, Song, hands_at }
import ./wiring { Gene, Hands, Level, Mix, Wiring, gene_count, hands_off, silence, top_level }

// A finger, or a key, holds a fader until it's lifted, and a latch until it's pressed again. A
// finger that's lifted before any beat has passed leaves a tap, so that no touch is lost.
pub type Holder = finger | latch | tap

pub data Grip { level: Level, holder: Holder, has_played: Bool = false }

pub type Session {
  // Past the playhead, this is what will happen if no fader is touched again.
  pub readonly life: Life,
  pub readonly beat: Size = 0,
  pub readonly grips: [Grip?; 8] = [none; 8],
}
  // Only playing a beat changes the tape.
  claim every method except [advance] { identical(@life, old @life) }

pub fn Session.new(wiring: Wiring, touches: [Hands]) -> Session {
  claim result.life.wiring == wiring and result.life.touches == touches
  claim result.mix() == silence and not result.is_held()

  Session { life: growth.grow(wiring, touches) }
}

pub fn Session.is_growing(self) -> Bool {
  claim result == (@beat + 1 < @life.mixes.size)

  @beat < @life.last_beat()
}

pub fn Session.is_adult(self) -> Bool {
  claim result == (@life.song_start is not none and not @is_growing())

  @life.is_adult_at(@beat)
}

pub fn Session.is_out_of_tape(self) -> Bool {
  claim result == (@life.song_start is none and @beat >= growth.tape_length)

  not @is_growing() and not @is_adult()
}

pub fn Session.is_held(self) -> Bool {
  claim result == any grip in @grips { grip is not none }

  @hands() != hands_off
}

// Whether there are recorded touches ahead of the playhead, which will be played back.
pub fn Session.is_replaying(self) -> Bool { @is_growing() and @beat < @life.touches.size }

pub fn Session.mix(self) -> Mix {
  claim if @beat < @life.mixes.size { result == @life.mixes[@beat] }

  @life.mix_at(@beat)
}

// Where a fader is drawn, which is under the hand that holds it.
pub fn Session.level(self, gene: Gene) -> Level {
  claim result == if @grips[gene] is some(grip) { grip.level } else { @life.mix_at(@beat)[gene] }

  @grips[gene]?.level else @mix()[gene]
}

fn Session.hands(self) -> Hands {
  claim every gene in 0..gene_count { result[gene] == @grips[gene]?.level }

  var hands = hands_off
  for gene in 0..gene_count { hands[gene] = @grips[gene]?.level }
  hands
}

// Only an embryo's faders can be held. One that's latched stays latched when a finger takes it.
pub fn Session.grab(edit self, gene: Gene) {
  if not @is_growing() or @grips[gene]?.holder == :latch { return }
  @grips[gene] = Grip { level: @level(gene), holder: :finger }
}

pub fn Session.slide(edit self, gene: Gene, level: Level) {
  if edit @grips[gene] is some(grip) and grip.level != level {
    grip.level = level
    grip.has_played = false
  }
}

pub fn Session.lift(edit self, gene: Gene) {
  grip = @grips[gene] else return
  if grip.holder != :finger { return }
  @grips[gene] = if grip.has_played { none } else { Grip { level: grip.level, holder: :tap } }
}

// Moves a fader by a notch or so. That's a tap, unless something is holding it already.
pub fn Session.nudge(edit self, gene: Gene, notches: i8) {
  if @is_growing() and @grips[gene] is none {
    @grips[gene] = Grip { level: @level(gene), holder: :tap }
  }

  @slide(gene, (Int(@level(gene)) + notches).clamp(0, top_level))
}

// Latches a free fader, or frees one that's held in any way.
pub fn Session.toggle_latch(edit self, gene: Gene) {
  is_free = @is_growing() and @grips[gene] is none
  @grips[gene] = if is_free { Grip { level: @level(gene), holder: :latch } } else { none }
}

// Plays one beat. A touch is recorded over whatever the tape had from there on.
pub fn Session.advance(edit self) {
  claim @life.wiring == old @life.wiring
  claim @beat == old @beat + if old @is_out_of_tape() { 0 } else { 1 }

  // The next mix comes from the one on the desk, and from the hands, or else the recorded touches.
  claim if old @is_growing() {
    hands = if old @is_held() { old @hands() } else { hands_at(old @life.touches, old @beat) }
    @mix() == @life.wiring.step(old @mix(), hands)
  }

  claim if old @is_adult() { @mix() == @life.wiring.step(old @mix(), hands_off) }

  // What has been heard already is never rewritten.
  claim every beat: Size {
    beat > old @beat or @life.mix_at(beat) == (old @life).mix_at(beat)
  }

  // An adult's song can't be changed by a hand.
  claim if old @is_adult() { identical(@life, old @life) }

  if @is_out_of_tape() { return }
  if @is_growing() and @is_held() {
    earlier = List.filled_by(@beat, beat => hands_at(@life.touches, beat))
    @life = growth.grow(@life.wiring, earlier + [@hands()])
    proof growth.same_touches_same_levels(old @life, @life, @beat)
  }

  @beat += 1
  prove if old @is_adult() { @mix() == @life.wiring.step(old @mix(), hands_off) } by {
    growth.an_adult_never_changes(@life, old @beat, @beat)
  }

  for gene in 0..gene_count {
    grip = @grips[gene] else continue
    is_over = grip.holder == :tap or not @is_growing()
    @grips[gene] = if is_over { none } else { Grip { ..grip, has_played: true } }
  }
}

// The song that it would grow if every fader were let go now, counting the taps that would leave.
pub fn Session.outlook(self) -> Song? {
  var released = copy self
  for gene in 0..gene_count {
    if @grips[gene]?.holder == :latch { released.toggle_latch(gene) } else { released.lift(gene) }
  }

  released.advance()
  released.life.song()
}

// Moves the playhead, and lets go of every fader. The touches stay on the tape.
pub fn Session.seek(edit self, beat: Size) {
  claim identical(@life, old @life) and not @is_held()
  claim if beat < @life.mixes.size { @beat == beat }

  @beat = min(beat, @life.last_beat())
  @grips = [none; 8]
}
