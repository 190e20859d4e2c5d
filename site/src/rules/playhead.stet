// Where a piece has got to. `length` is always how many beats the piece has now.
import ./piece { Beat, Length, Next }

// A performance is cued until the playhead's beat has sounded.
pub type Motion = stopped | cued | sounding

pub type Playhead { pub readonly beat: Beat = 1, pub readonly motion: Motion = :stopped }

pub fn Playhead.new() -> Playhead { Playhead {} }

pub fn Playhead.is_playing(self) -> Bool { @motion != :stopped }

// The first beat that's still to be heard this time round.
fn Playhead.ahead(self) -> Next {
  if @motion == :sounding { @beat + 1 } else { @beat }
}

// Whether a looped performance has played its last beat, and is about to go round again.
pub fn Playhead.is_at_join(self, length: Length, is_looping: Bool) -> Bool {
  is_looping and @is_playing() and 0 < length < @ahead()
}

pub fn Playhead.next(self, length: Length, is_looping: Bool) -> Next {
  if @is_at_join(length, is_looping) { 1 } else { @ahead() }
}

pub fn Playhead.start(edit self, length: Length) {
  claim @beat == old @beat and @ahead() == old @ahead()
  claim @is_playing() == (old @is_playing() or @beat <= length)

  if @motion == :stopped and @beat <= length { @motion = :cued }
}

pub fn Playhead.seek(edit self, beat: Beat) {
  claim @beat == beat and @ahead() == beat and @is_playing() == old @is_playing()

  @beat = beat
  if @motion == :sounding { @motion = :cued }
}

pub fn Playhead.stop(edit self, length: Length) {
  claim not @is_playing() and @beat == if old @ahead() <= length { old @ahead() } else { 1 }

  @beat = if @ahead() <= length { @ahead() } else { 1 }
  @motion = :stopped
}

// Returns the beat to play now, or none if the performance is over.
pub fn Playhead.advance(edit self, length: Length, is_looping: Bool) -> Beat? {
  // No beat is skipped or played twice, and in a loop, beat 1 follows the last.
  spec due = old @ahead()
  claim if old @is_playing() and due <= length {
    result == due and @beat == due and @ahead() == due + 1 and @is_playing()
  } else if old @is_playing() and is_looping and length > 0 {
    result == 1 and @ahead() == 2 and @is_playing()
  } else {
    result is none and not @is_playing()
  }

  claim if due > length { @beat == 1 }

  beat = @next(length, is_looping)
  if not @is_playing() or beat > length {
    @stop(length)
    return none
  }

  @beat = beat
  @motion = :sounding
  @beat
}

// An edit that leaves the playhead past the end sends it back to the start. Only a loop goes on.
pub fn Playhead.fit(edit self, length: Length, is_looping: Bool) {
  claim if old @beat <= length {
    identical(self, old self)
  } else {
    @beat == 1
      and @ahead() == 1
      and @is_playing() == (old @is_playing() and is_looping and length > 0)
  }

  if @beat <= length { return }
  if @is_at_join(length, is_looping) { @seek(1) } else { @stop(length) }
}

test "Play begins with the playhead's beat, and Stop leaves it on the next, or else the first" {
  var playhead = Playhead()
  playhead.seek(6)
  playhead.start(8)
  expect playhead.advance(8, false) == 6
  playhead.stop(8)
  expect playhead.beat == 7 and playhead.advance(8, false) is none
  playhead.start(8)
  expect playhead.advance(8, false) == 7 and playhead.advance(8, false) == 8
  if each(false, true) { playhead.stop(8) } else { _ = playhead.advance(8, false) }
  expect playhead == Playhead()
}
