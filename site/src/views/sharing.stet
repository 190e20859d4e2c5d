// Ways to send the growth that's on the desk to someone.
import browser
import icons { Icon }
import widgets/toasts

import ../rules/names
import ../sound/recording
import ../sound/score { Note }
import ../state/clock
import ../state/desk
import ../state/links

pub fn save_sound(name: Text, beats: List<List<Note>>, beat_seconds: F64) {
  sound = await recording.record(beats, beat_seconds) catch _ {
    toasts.show("This browser couldn't make the recording.", kind: :error)
    return
  }

  Files.download(File([Uint8Array(sound)], names.sound_file(name), type: "audio/wav"))
}

action download() {
  skip if running

  await save_sound(copy desk.egg.name, recording.of_growth(desk.life), clock.beat_seconds)
}

pub view Sharing() {
  <button
    class="icon"
    aria-label="Copy a link"
    data-tip="Copy a link to this growth"
    on.click={links.copy_link()}
  >
    <Icon name={icons.link}/>
  </button>
  <button
    class="icon"
    aria-label="Download as sound"
    data-tip="Download this growth as a WAV file"
    aria-busy={download.running}
    on.click={download()}
  >
    <Icon name={icons.download}/>
  </button>
}
