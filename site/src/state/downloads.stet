// Records the growth that's on the desk, or the piece that's on the stage, and saves the file.
import browser
import widgets/toasts

import ../rules/names
import ../rules/tempo
import ../sound/recording
import ../sound/score { Note }
import ./clock
import ./desk
import ./pieces

pub action save_growth() {
  skip if running

  await save_sound(copy desk.egg.name, recording.of_growth(desk.life), clock.beat_seconds)
}

// It's of the piece as it is now, whatever is done while it's being recorded.
pub action save_piece(id: Text) {
  skip if running for id

  piece = copy pieces.chosen else return
  beats = recording.of_piece(pieces.performers)
  await save_sound(piece.name, beats, tempo.beat_seconds(piece.tempo))
}

fn save_sound(name: Text, beats: List<List<Note>>, beat_seconds: F64) {
  sound = await recording.record(beats, beat_seconds) catch _ {
    toasts.show("This browser couldn't make the recording.", kind: :error)
    return
  }

  Files.download(File([Uint8Array(sound)], names.sound_file(name), type: "audio/wav"))
}
