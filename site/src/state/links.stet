// Sends the growth that's on the desk as a link, and opens the one that the page was reached by.
import browser
import router
import widgets/toasts

import ../rules/breeding { Lineage }
import ../rules/link
import ../rules/wiring { Wiring }
import ./desk
import ./home
import ./saves

pub action copy_link() {
  skip if running

  address = "{window.location.origin}{window.location.pathname}?egg={link.write(desk.life)}"
  if await Clipboard.write(address) {
    toasts.show("Link copied. It grows this egg with your touches.", kind: :success)
  } else {
    toasts.show("This browser wouldn't copy the link.", kind: :error)
  }
}

// The link stays in the address until its egg is saved, so that a reload can't lose that. It's then
// taken out, so that a reload doesn't bring back a discarded egg.
task receive_link {
  text = router.query("egg") else return
  if link.read(text) is some(life) {
    gift = Lineage { is_gift: true }
    desk.load(home.preview_egg(life.wiring, gift), life.touches)
    await saves.wait_for_recovery()
    put_on_the_tray(life.wiring, gift)
  } else {
    toasts.show("That link is damaged, so its egg couldn't be read.", kind: :error)
  }

  router.replace("?")
}

// Links can open in several tabs at one moment, and each saves the nest without the others' eggs.
// So for two seconds, this one is put back if it goes missing.
action put_on_the_tray(wiring: Wiring, lineage: Lineage) {
  overlap if running

  discards_before = copy home.discard_count
  for _ in 0..20 {
    if home.discard_count != discards_before { return }
    if home.egg(wiring) is none { _ = home.add_egg(wiring, lineage) }
    await sleep(100ms)
  }
}
