// The nest, which is saved in the browser.
import storage

import ../rules/breeding { Egg, Lineage }
import ../rules/nest { Nest }
import ../rules/wiring { Wiring }

live saved = storage.slot("nest", Nest())
var now = time_now()

// Quiet is worked out from the clock, so nothing has to be saved while the creatures rest.
pub live creatures = rested(@saved.value, @now).creatures
pub live eggs = @saved.value.eggs

fn time_now() -> Size { Clock.now().ms().clamp(0, 1 << 50) }

fn rested(take home: Nest, time: Size) -> Nest {
  home.rest_until(time)
  home
}

task watch_the_clock {
  loop {
    await sleep(500ms)
    @now = time_now()
    if @saved.value.is_ahead_of(@now) {
      change(_ => {})
    }
  }
}

// Every change starts by bringing the creatures' care up to date.
fn change<R: Owned, E>(make_change: pure fn(edit Nest) -> R fails E) -> R fails E {
  time = time_now()
  @now = time
  @saved.change(home => {
    home.rest_until(time)
    make_change(edit home)
  })
}

pub fn add_egg(wiring: Wiring, lineage: Lineage) -> Egg {
  change(home => home.add_egg(wiring, lineage))
}

pub fn discard_egg(wiring: Wiring) { change(home => home.discard_egg(wiring)) }
