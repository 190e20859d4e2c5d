// The page's music as a whole, whether it's the desk's, the choir's or a piece's.
import ../rules/tempo
import ../sound/speaker { Speaker }
import ./clock
import ./desk
import ./performance
import ./pieces

pub var is_muted = false

pub live is_quiet = not clock.is_running and not performance.is_playing

pub live beat_length = if performance.is_playing and pieces.chosen is some(piece) {
  tempo.beat_length(piece.tempo)
} else {
  clock.beat_length
}

pub fn toggle_mute() {
  @is_muted = not @is_muted
  Speaker.set_volume(if @is_muted { 0.0 } else { 1.0 })
}

pub fn hush() {
  clock.stop()
  performance.stop()
}

// Plays one beat of the desk, and stops. A performance gives way to it, as to any other music.
pub fn step_desk() {
  desk.pause()
  if desk.session.is_out_of_tape() { return }
  performance.stop()
  clock.play_desk_beat()
}
