import icons { Icon }
import widgets/dialog
import widgets/toasts
import widgets/tooltips

import ./sound/speaker { Speaker, WebAudio }
import ./state/clock
import ./views/faders { Faders }
import ./views/incubator { Incubator }
import ./views/songs { Songs }
import ./views/tape { Tape }
import ./views/transport { Transport }
import ./views/tray { Tray }

with Speaker = WebAudio {}

view Page() {
  <div class="app dark" style.--glide="{clock.beat_length.ms() * 3 / 5}ms">
    <header class="top">
      <h1>"The Mixing Desk Embryo"</h1>
      <button
        class="ghost icon end"
        aria-label="Mute"
        data-tip="Mute"
        aria-pressed={clock.is_muted}
        on.click={clock.toggle_mute()}
      >
        <Icon name={if clock.is_muted { icons.volume_x } else { icons.volume_2 }}/>
      </button>
    </header>
    <main class="studio">
      <div class="bench">
        <Incubator/>
        <Songs/>
        <Tray/>
      </div>
      <section class="console" aria-label="The desk">
        <Transport/>
        <Tape/>
        <Faders/>
      </section>
    </main>
    <dialog.ConfirmDialog/>
    <toasts.ToastList/>
    <tooltips.Tooltips/>
  </div>
}
