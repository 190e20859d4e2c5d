// The beat that everything in the room keeps to.
import ../sound/score
import ../sound/speaker { Speaker }
import ./desk

pub type Tempo = Int where 50 <= it <= 240

pub var tempo: Tempo = 120
pub var is_muted = false

pub live beat_length = 1m / @tempo
pub live beat_seconds = 60.0 / F64(@tempo)

pub fn set_tempo(beats_a_minute: Tempo) { @tempo = beats_a_minute }

pub fn toggle_mute() {
  @is_muted = not @is_muted
  Speaker.set_volume(if @is_muted { 0.0 } else { 1.0 })
}

fn play_beat() {
  desk.advance()
  Speaker.play(score.notes_at(desk.life, desk.session.beat), @beat_seconds)
}

// Plays one beat of the desk, and stops.
pub fn step() {
  desk.pause()
  play_beat()
}

task keep_time {
  run while desk.is_playing

  var due = Clock.monotonic()
  loop {
    play_beat()

    // Beats are counted from when they were due, so that a late timer doesn't drag the tempo. But
    // after a long stall, the missed beats aren't played in a rush.
    now = Clock.monotonic()
    due = max(due + @beat_length, now + @beat_length / 2)
    await sleep(due - now)
  }
}
