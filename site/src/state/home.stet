// The eggs and the creatures in the nest, and all that a listener can do with them.
import storage

import ../rules/breeding { Adult, Egg, Lineage, Picks }
import ../rules/nest { Creature, CrossRefusal, Nest }
import ../rules/session { Session }
import ../rules/wiring { Wiring }
import ./saves
import ./tally

pub live creatures = tally.present.creatures

// The same creatures with the meters of their last save, for what needn't follow every beat.
pub live kept = saves.nest.value.creatures
pub live adults = @kept.map(it => it.adult)
pub live eggs = saves.nest.value.eggs

// This tells an egg that was discarded, in any tab, from one whose save was lost.
live discards = storage.slot("discards", 0)
pub live discard_count = @discards.value

// Every change starts by bringing the creatures' care up to date.
fn change<R: Owned, E>(make_change: pure fn(edit Nest) -> R fails E) -> R fails E {
  tally.read_the_clock()
  (latest, now) = (copy tally.latest, copy tally.now)
  saves.nest.change(home => {
    home.catch_up(latest)
    home.rest_until(now)
    make_change(edit home)
  })
}

pub fn add_egg(wiring: Wiring, lineage: Lineage) -> Egg {
  change(home => home.add_egg(wiring, lineage))
}

// The egg that add_egg would return.
pub fn preview_egg(wiring: Wiring, lineage: Lineage) -> Egg {
  var trial = copy saves.nest.value
  trial.add_egg(wiring, lineage)
}

pub fn egg(wiring: Wiring) -> Egg? { saves.nest.value.egg(wiring) }

pub fn discard_egg(wiring: Wiring) {
  @discards.set(@discards.value + 1)
  change(home => home.discard_egg(wiring))
}

pub fn keep(egg: Egg, session: Session) -> Creature { change(home => home.keep(egg, session)) }

pub fn twin_of(adult: Adult) -> Creature? { saves.nest.value.twin_of(adult) }

pub fn creature(id: Int) -> Creature? { @creatures.first_where(it => it.id == id) }

pub fn feed(id: Int) { change(home => home.feed(id)) }

pub fn release(id: Int) { change(home => home.release(id)) }

pub fn cross(first_id: Int, second_id: Int, picks: Picks) -> Egg {
  change(home => home.cross(first_id, second_id, picks))
}

// Tries the crossing on a copy of the nest.
pub fn refusal_to_cross(first_id: Int, second_id: Int, picks: Picks) -> CrossRefusal? {
  var trial = copy tally.present
  _ = trial.cross(first_id, second_id, picks) catch refusal { return refusal }
  none
}
