// The beat that the desk and the choir keep to. A performance has its own, and never shares the
// room.
import ../rules/tempo as pace { Tempo }
import ../sound/score { Note }
import ../sound/speaker { Speaker }
import ./choir
import ./desk
import ./home
import ./metronome
import ./performance

pub var tempo: Tempo = 120
pub var is_muted = false

pub live beat_length = pace.beat_length(@tempo)
pub live beat_seconds = pace.beat_seconds(@tempo)
pub live is_running = desk.is_playing or not choir.singers.is_empty()
pub live is_quiet = not @is_running and not performance.is_playing

pub fn set_tempo(beats_a_minute: Tempo) { @tempo = beats_a_minute }

pub fn toggle_mute() {
  @is_muted = not @is_muted
  Speaker.set_volume(if @is_muted { 0.0 } else { 1.0 })
}

fn next_desk_notes() -> List<Note> {
  desk.advance()
  score.notes_at(desk.life, desk.session.beat)
}

// The creatures hear the desk and each other even when the listener has muted the page.
fn play_beat(voices: [List<Note>], lateness: Duration) {
  Speaker.play(score.together(voices), @beat_seconds)
  home.hear(@beat_length, choir.singers.map(singer => singer.id), lateness)
}

// Plays one beat of the desk, and stops. Any singers keep to the tempo.
pub fn step() {
  desk.pause()
  if desk.session.is_out_of_tape() { return }
  performance.stop()
  play_beat([next_desk_notes()], 0s)
}

pub fn hush() {
  desk.pause()
  choir.stop_all()
  performance.stop()
}

fn play_everyone(lateness: Duration) {
  var voices = choir.next_notes()
  if desk.is_playing { voices.push(next_desk_notes()) }
  play_beat(voices, lateness)
}

task run_the_beat {
  run while @is_running

  await metronome.keep_time(() => @tempo, (_, lateness) => play_everyone(lateness))
}
