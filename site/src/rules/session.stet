// One egg on the desk: its growth so far, the playhead, and the faders that are being held.
import ./growth { Life, Song, hands_at }
import ./wiring { Gene, Hands, Level, Mix, Wiring, gene_count, hands_off, silence, top_level }

// A pointer or a key holds a fader until it's lifted, and a latch until it's pressed again.
pub type Holder = pointer(id: Int) | digit | latch

// A grip that's let go before any beat has passed stays for one, so that no touch is lost. That's a
// tap, which has no holders.
pub data Grip { level: Level, holders: List<Holder> = [], has_played: Bool = false }

pub type Session {
  // Past the playhead, this is what will happen if no fader is touched again.
  pub readonly life: Life,
  pub readonly beat: Size = 0,
  pub readonly grips: [Grip?; 8] = [none; 8],
}
  // Only playing a beat changes the tape.
  claim every method except [advance] { identical(@life, old @life) }
  // No hand on a fader moves the playhead.
  claim every method except [advance, seek] { @beat == old @beat }

pub fn Session.new(wiring: Wiring, touches: [Hands]) -> Session {
  claim result.life.wiring == wiring and result.life.touches == touches
  claim result.beat == 0 and result.mix() == silence and not result.is_held()

  Session { life: growth.grow(wiring, touches) }
}

pub fn Session.is_growing(self) -> Bool {
  claim result == (@beat + 1 < @life.mixes.size)

  @beat < @life.last_beat()
}

pub fn Session.is_adult(self) -> Bool {
  claim result == (@life.song_start is not none and not @is_growing())

  @life.is_adult_at(@beat)
}

pub fn Session.is_out_of_tape(self) -> Bool {
  claim result == (@life.song_start is none and @beat >= growth.tape_length)

  not @is_growing() and not @is_adult()
}

pub fn Session.is_held(self) -> Bool {
  claim result == any grip in @grips { grip is not none }

  @hands() != hands_off
}

// Whether there are recorded touches ahead of the playhead, which will be played back.
pub fn Session.is_replaying(self) -> Bool { @is_growing() and @beat < @life.touches.size }

pub fn Session.mix(self) -> Mix {
  claim if @beat < @life.mixes.size { result == @life.mixes[@beat] }

  @life.mix_at(@beat)
}

// Where a fader is drawn, which is under the hand that holds it.
pub fn Session.level(self, gene: Gene) -> Level {
  claim result == if @grips[gene] is some(grip) { grip.level } else { @life.mix_at(@beat)[gene] }

  @grips[gene]?.level else @mix()[gene]
}

fn Session.hands(self) -> Hands {
  claim every gene in 0..gene_count { result[gene] == @grips[gene]?.level }

  var hands = hands_off
  for gene in 0..gene_count { hands[gene] = @grips[gene]?.level }
  hands
}

pub fn Session.holders(self, gene: Gene) -> List<Holder> { @grips[gene]?.holders else [] }

// Only an embryo's faders can be held.
pub fn Session.grab(edit self, gene: Gene, holder: Holder) {
  if not @is_growing() or @holders(gene).has(holder) { return }
  if @grips[gene] is none { @grips[gene] = Grip { level: @level(gene) } }
  if edit @grips[gene] is some(grip) { grip.holders.push(holder) }
}

pub fn Session.slide(edit self, gene: Gene, level: Level) {
  if edit @grips[gene] is some(grip) and grip.level != level {
    grip.level = level
    grip.has_played = false
  }
}

pub fn Session.lift(edit self, gene: Gene, holder: Holder) {
  grip = @grips[gene] else return
  holders = grip.holders.filter(other => other != holder)
  @grips[gene] = if holders.is_empty() and grip.has_played {
    none
  } else {
    Grip { ..grip, holders }
  }
}

// Lifts every pointer and key, and leaves the latches on.
pub fn Session.lift_all(edit self) {
  for gene in 0..gene_count {
    for holder in @holders(gene) {
      if holder != :latch { @lift(gene, holder) }
    }
  }
}

// Moves a fader by a notch or so. That's a tap, unless something is holding it already.
pub fn Session.nudge(edit self, gene: Gene, notches: i8) {
  if @is_growing() and @grips[gene] is none { @grips[gene] = Grip { level: @level(gene) } }

  @slide(gene, (Int(@level(gene)) + notches).clamp(0, top_level))
}

// Latches a free fader, or frees one that's held in any way.
pub fn Session.toggle_latch(edit self, gene: Gene) {
  is_free = @is_growing() and @grips[gene] is none
  @grips[gene] = if is_free { Grip { level: @level(gene), holders: [:latch] } } else { none }
}

// Plays one beat. A touch is recorded over whatever the tape had from there on.
pub fn Session.advance(edit self) {
  claim @life.wiring == old @life.wiring
  claim @beat == old @beat + if old @is_out_of_tape() { 0 } else { 1 }

  // The next mix comes from the one on the desk, and from the hands, or else the recorded touches.
  claim if old @is_growing() {
    hands = if old @is_held() { old @hands() } else { hands_at(old @life.touches, old @beat) }
    @mix() == @life.wiring.step(old @mix(), hands)
  }

  claim if old @is_adult() { @mix() == @life.wiring.step(old @mix(), hands_off) }

  // What has been heard already is never rewritten.
  claim every beat: Size {
    beat > old @beat or @life.mix_at(beat) == (old @life).mix_at(beat)
  }

  // An adult's song can't be changed by a hand, and playing touches back never erases them.
  claim if old @is_adult() or not old @is_held() { identical(@life, old @life) }

  // The tape gets just the touch that was made, even one that moved nothing, and none after it.
  claim if old @is_growing() and old @is_held() {
    @life.touches.size == @beat and hands_at(@life.touches, old @beat) == old @hands()
  }

  if @is_out_of_tape() { return }
  if @is_growing() and @is_held() {
    earlier = List.filled_by(@beat, beat => hands_at(@life.touches, beat))
    @life = growth.grow(@life.wiring, earlier + [@hands()])
    proof growth.same_touches_same_levels(old @life, @life, @beat)
  }

  @beat += 1
  prove if old @is_adult() { @mix() == @life.wiring.step(old @mix(), hands_off) } by {
    growth.an_adult_never_changes(@life, old @beat, @beat)
  }

  for gene in 0..gene_count {
    if @holders(gene).is_empty() or not @is_growing() { @grips[gene] = none }
    if edit @grips[gene] is some(grip) { grip.has_played = true }
  }
}

// The song that it would grow if every fader were let go now, counting the taps that would leave.
pub fn Session.outlook(self) -> Song? {
  var released = copy self
  released.lift_all()
  for gene in 0..gene_count {
    if @holders(gene).has(:latch) { released.toggle_latch(gene) }
  }

  released.advance()
  released.life.song()
}

// Moves the playhead, and lets go of every fader. The touches stay on the tape.
pub fn Session.seek(edit self, beat: Size) {
  claim identical(@life, old @life) and not @is_held()
  claim if beat < @life.mixes.size { @beat == beat }

  @beat = min(beat, @life.last_beat())
  @grips = [none; 8]
}
