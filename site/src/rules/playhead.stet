// Where a piece has got to. `length` is always how many beats the piece has now.
import ./piece { Beat, Length, Next }

// A performance is cued until the playhead's beat has sounded.
pub type Motion = stopped | cued | sounding

pub type Playhead { pub readonly beat: Beat = 1, pub readonly motion: Motion = :stopped }

pub fn Playhead.new() -> Playhead { Playhead {} }

pub fn Playhead.is_playing(self) -> Bool { @motion != :stopped }

pub fn Playhead.next(self) -> Next {
  if @motion == :sounding { @beat + 1 } else { @beat }
}

pub fn Playhead.start(edit self, length: Length) {
  claim @beat == old @beat and @next() == old @next()
  claim @is_playing() == (old @is_playing() or @beat <= length)

  if @motion == :stopped and @beat <= length { @motion = :cued }
}

pub fn Playhead.seek(edit self, beat: Beat) {
  claim @beat == beat and @next() == beat and @is_playing() == old @is_playing()

  @beat = beat
  if @motion == :sounding { @motion = :cued }
}

pub fn Playhead.stop(edit self, length: Length) {
  claim not @is_playing() and @beat == if old @next() <= length { old @next() } else { 1 }

  @beat = if @next() <= length { @next() } else { 1 }
  @motion = :stopped
}

// Returns the beat to play now, or none if the performance is over.
pub fn Playhead.advance(edit self, length: Length) -> Beat? {
  // No beat is skipped or played twice.
  claim if old @is_playing() and old @next() <= length {
    result == old @next() and @beat == old @next() and @next() == old @next() + 1 and @is_playing()
  } else {
    result is none and not @is_playing()
  }

  claim if old @next() > length { @beat == 1 }

  if not @is_playing() or @next() > length {
    @stop(length)
    return none
  }

  @beat = @next()
  @motion = :sounding
  @beat
}

// An edit that leaves the playhead past the end sends it back to the start.
pub fn Playhead.fit(edit self, length: Length) {
  claim if old @beat <= length {
    identical(self, old self)
  } else {
    @beat == 1 and not @is_playing()
  }

  if @beat > length { @stop(length) }
}

test "Play begins with the playhead's beat, and Stop leaves it on the next, or else the first" {
  var playhead = Playhead()
  playhead.seek(6)
  playhead.start(8)
  expect playhead.advance(8) == 6
  playhead.stop(8)
  expect playhead.beat == 7 and playhead.advance(8) is none
  playhead.start(8)
  expect playhead.advance(8) == 7 and playhead.advance(8) == 8
  if each(false, true) { playhead.stop(8) } else { _ = playhead.advance(8) }
  expect playhead == Playhead()
}
