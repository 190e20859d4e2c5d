// The beat that the desk and the choir share. A performance has a tempo of its own.
import ../rules/tempo as pace { Tempo }
import ../sound/score { Note }
import ../sound/speaker { Speaker }
import ./choir
import ./desk
import ./metronome
import ./tally

pub var tempo: Tempo = 120

pub live beat_length = pace.beat_length(@tempo)
pub live beat_seconds = pace.beat_seconds(@tempo)
pub live is_running = desk.is_playing or not choir.singers.is_empty()

pub fn set_tempo(beats_a_minute: Tempo) { @tempo = beats_a_minute }

pub fn stop() {
  desk.pause()
  choir.stop_all()
}

fn next_desk_notes() -> List<Note> {
  desk.advance()
  score.notes_at(desk.life, desk.session.beat)
}

// The creatures hear the desk and each other even when the listener has muted the page.
fn play(voices: [List<Note>], lateness: Duration) {
  Speaker.play(score.together(voices), @beat_seconds)
  tally.hear(@beat_length, choir.singers.map(singer => singer.id), lateness)
}

// Plays one beat of the desk at once. Any singers keep to the tempo.
pub fn play_desk_beat() { play([next_desk_notes()], 0s) }

fn play_shared_beat(lateness: Duration) {
  var voices = choir.next_notes()
  if desk.is_playing { voices.push(next_desk_notes()) }
  play(voices, lateness)
}

task play_desk_and_choir {
  run while @is_running

  await metronome.keep_time(() => @tempo, (_, lateness) => play_shared_beat(lateness))
}
