// Ways to send the growth that's on the desk to someone, and to receive one.
import browser
import icons { Icon }
import router
import widgets/toasts

import ../rules/breeding { Lineage }
import ../rules/link
import ../rules/names
import ../sound/recording
import ../sound/score { Note }
import ../state/clock
import ../state/desk
import ../state/home
import ../state/saves

pub fn save_sound(name: Text, beats: List<List<Note>>, beat_seconds: F64) {
  sound = await recording.record(beats, beat_seconds) catch _ {
    toasts.show("This browser couldn't make the recording.", kind: :error)
    return
  }

  Files.download(File([Uint8Array(sound)], names.sound_file(name), type: "audio/wav"))
}

action download() {
  skip if running

  await save_sound(copy desk.egg.name, recording.of_growth(desk.life), clock.beat_seconds)
}

action copy_link() {
  skip if running

  address = "{window.location.origin}{window.location.pathname}?egg={link.write(desk.life)}"
  if await Clipboard.write(address) {
    toasts.show("Link copied. It grows this egg with your touches.", kind: :success)
  } else {
    toasts.show("This browser wouldn't copy the link.", kind: :error)
  }
}

// The link stays in the address until its egg is saved, so that a reload can't lose that. It's then
// taken out, so that a reload doesn't bring back a discarded egg.
task receive_link {
  text = router.query("egg") else return
  if link.read(text) is some(life) {
    gift = Lineage { is_gift: true }
    desk.load(home.preview_egg(life.wiring, gift), life.touches)
    await saves.wait_for_recovery()
    home.add_linked_egg(life.wiring, gift)
  } else {
    toasts.show("That link is damaged, so its egg couldn't be read.", kind: :error)
  }

  router.replace("?")
}

pub view Sharing() {
  <button
    class="icon"
    aria-label="Copy a link"
    data-tip="Copy a link to this growth"
    on.click={copy_link()}
  >
    <Icon name={icons.link}/>
  </button>
  <button
    class="icon"
    aria-label="Download as sound"
    data-tip="Download this growth as a WAV file"
    aria-busy={download.running}
    on.click={download()}
  >
    <Icon name={icons.download}/>
  </button>
}
