// The nest, which is saved in the browser.
import storage

import ../rules/breeding { Adult, Egg, Lineage, Picks }
import ../rules/nest { Creature, CrossRefusal, Nest, Sound, Tally, Time, latest_time }
import ../rules/session { Session }
import ../rules/wiring { Wiring }
import ./saves

// A browser has no lock on its storage, so of two tabs' saves at one moment, one is lost. Only a
// press or a link saves the nest, then, and what happens by itself goes in the tally.
live tally = storage.slot("tally", Tally {}, on.outside_change: count_again())

// This tab's latest beat.
var sounding: Sound? = none

// This tells an egg that was discarded, in any tab, from one whose save was lost.
live discards = storage.slot("discards", 0)
var now = time_now()

live counted = caught_up(saves.nest.value, @tally.value)

// Quiet is worked out from the clock, so nothing has to be saved while the creatures rest.
live present = rested(@counted, @now)
pub live creatures = @present.creatures

// The same creatures with the meters of their last save, for what needn't follow every beat.
pub live kept = saves.nest.value.creatures
pub live adults = @kept.map(it => it.adult)
pub live eggs = saves.nest.value.eggs

fn time_now() -> Time { Clock.now().ms().clamp(0, latest_time) }

fn caught_up(take home: Nest, latest: Tally) -> Nest {
  home.catch_up(latest)
  home
}

fn rested(take home: Nest, time: Size) -> Nest {
  home.rest_until(time)
  home
}

pub fn read_the_clock() { @now = time_now() }

task watch_the_clock {
  loop {
    await sleep(500ms)
    read_the_clock()
    if @counted.is_ahead_of(@now) { save_tally(@present) }
  }
}

fn save_tally(later: Nest) {
  @tally.set(Tally { from: saves.nest.value.ledger(), to: later.ledger() })
}

// Every change starts by bringing the creatures' care up to date.
fn change<R: Owned, E>(make_change: pure fn(edit Nest) -> R fails E) -> R fails E {
  time = time_now()
  @now = time
  latest = copy @tally.value
  saves.nest.change(home => {
    home.catch_up(latest)
    home.rest_until(time)
    make_change(edit home)
  })
}

pub fn add_egg(wiring: Wiring, lineage: Lineage) -> Egg {
  change(home => home.add_egg(wiring, lineage))
}

// The egg that add_egg would return.
pub fn preview_egg(wiring: Wiring, lineage: Lineage) -> Egg {
  var trial = copy saves.nest.value
  trial.add_egg(wiring, lineage)
}

// Links can open in several tabs at one moment, and each saves the nest without the others' eggs.
// So for two seconds, this one is put back if it goes missing.
pub action add_linked_egg(wiring: Wiring, lineage: Lineage) {
  overlap if running

  discards_before = copy @discards.value
  for _ in 0..20 {
    if @discards.value != discards_before { return }
    if egg(wiring) is none { _ = add_egg(wiring, lineage) }
    await sleep(100ms)
  }
}

pub fn egg(wiring: Wiring) -> Egg? { saves.nest.value.egg(wiring) }

pub fn discard_egg(wiring: Wiring) {
  @discards.set(@discards.value + 1)
  change(home => home.discard_egg(wiring))
}

pub fn keep(egg: Egg, session: Session) -> Creature { change(home => home.keep(egg, session)) }

pub fn twin_of(adult: Adult) -> Creature? { saves.nest.value.twin_of(adult) }

pub fn creature(id: Int) -> Creature? { @creatures.first_where(it => it.id == id) }

pub fn feed(id: Int) { change(home => home.feed(id)) }

pub fn release(id: Int) { change(home => home.release(id)) }

pub fn cross(first_id: Int, second_id: Int, picks: Picks) -> Egg {
  change(home => home.cross(first_id, second_id, picks))
}

// Tries the crossing on a copy of the nest.
pub fn refusal_to_cross(first_id: Int, second_id: Int, picks: Picks) -> CrossRefusal? {
  var trial = copy @present
  _ = trial.cross(first_id, second_id, picks) catch refusal { return refusal }
  none
}

// A beat that's late is counted from when it was due, so that the wait for it isn't taken for
// quiet.
pub fn hear(length: Duration, singers: [Int], lateness: Duration) {
  if @creatures.is_empty() { return }
  read_the_clock()
  sound = Sound { start: @now - lateness.ms(), milliseconds: u16(length.ms()), singers }
  @sounding = sound
  save_tally(@counted.after(sound))
}

// Two tabs that play in step save at the same moments, so one may lose every beat. Counting a beat
// again changes nothing unless it was lost.
fn count_again() {
  sound = @sounding else return
  is_sounding = sound.start <= time_now() < sound.end()
  if not is_sounding or @counted.is_ahead_of(sound.start) { return }
  later = @counted.after(sound)
  if later.ledger() != @counted.ledger() { save_tally(later) }
}
