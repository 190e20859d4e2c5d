// Ways to take the growth that's on the desk away with you.
import browser
import icons { Icon }
import widgets/toasts

import ../sound/recording
import ../state/clock
import ../state/desk

action download() {
  skip if running

  name = copy desk.egg.name
  sound = await recording.record(copy desk.life, clock.beat_seconds) catch _ {
    toasts.show("This browser couldn't make the recording.", kind: :error)
    return
  }

  Files.download(File([Uint8Array(sound)], "{name}.wav", type: "audio/wav"))
}

pub view Sharing() {
  <button
    class="icon"
    aria-label="Download as sound"
    data-tip="Download this growth as a WAV file"
    aria-busy={download.running}
    on.click={download()}
  >
    <Icon name={icons.download}/>
  </button>
}
