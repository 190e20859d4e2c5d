import widgets/tooltips

import ./state/clock
import ./views/faders { Faders }
import ./views/incubator { Incubator }
import ./views/tape { Tape }
import ./views/transport { Transport }

view Page() {
  <div class="app dark" style.--glide="{clock.beat_length.ms() * 3 / 5}ms">
    <header class="top"><h1>"The Mixing Desk Embryo"</h1></header>
    <main class="studio">
      <Incubator/>
      <section class="console" aria-label="The desk">
        <Transport/>
        <Tape/>
        <Faders/>
      </section>
    </main>
    <tooltips.Tooltips/>
  </div>
}
