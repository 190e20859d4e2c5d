// The beat that everything in the room keeps to.
import ./desk

pub type Tempo = Int where 50 <= it <= 240

pub var tempo: Tempo = 120

pub live beat_length = 1m / @tempo

pub fn set_tempo(beats_a_minute: Tempo) { @tempo = beats_a_minute }

// Plays one beat of the desk, and stops.
pub fn step() {
  desk.pause()
  desk.advance()
}

task keep_time {
  run while desk.is_playing

  var due = Clock.monotonic()
  loop {
    desk.advance()

    // Beats are counted from when they were due, so that a late timer doesn't drag the tempo. But
    // after a long stall, the missed beats aren't played in a rush.
    now = Clock.monotonic()
    due = max(due + @beat_length, now + @beat_length / 2)
    await sleep(due - now)
  }
}
