// Everything that a listener owns: the eggs on the tray, and the grown creatures. What time and
// noise do to those is in nest_care.stet.
import json { Json }

import ./breeding { Adult, Egg, Lineage, Picks }
import ./care { Activity, Care }
import ./growth
import ./names
import ./session { Session }
import ./starters
import ./tempo { longest_beat_ms }
import ./wiring { Wiring }

part nest_care

pub data Creature is Json {
  key id: Int,
  name: Text,
  adult: Adult,
  lineage: Lineage,
  care: Care = Care {},
  // This is in milliseconds since 1970, or 0 for one that an older version kept.
  kept_at: Size = 0,
}

// What a creature is known by in another save. Its id alone won't do, since a nest that starts anew
// gives out the same ids again.
pub data Tag is Json { id: Int, kept_at: Size, wiring: Wiring }

pub fn Creature.tag(self) -> Tag {
  claim result.id == @id and result.kept_at == @kept_at and result.wiring == @adult.wiring

  Tag { id: @id, kept_at: @kept_at, wiring: @adult.wiring }
}

pub type Nest {
  // The newest egg is first. There's always one, so that the desk is never empty.
  pub readonly eggs: List<Egg>,
  pub readonly creatures: List<Creature> = [],
  next_id: Int = 1,
  // The creatures' care is counted up to this time, in milliseconds since 1970.
  counted_until: Size = 0,
  // By a creature's id, the time up to which its singing has been paid for.
  sung_until: Map<Int, Size> = Map(),
}
  claim @eggs.size > 0
  // Creatures are fed, released and crossed by id, so no two have the same one, now or later.
  // allow(slow-guard): each creature is kept by hand, and growing it again costs far more.
  claim every later in 0..@creatures.size {
    every earlier in 0..later { @creatures[earlier].id != @creatures[later].id }
  }
  claim every creature in @creatures { creature.id < @next_id }
  claim every _, time in @sung_until { time <= @counted_until }
  // A released creature's id is never given to another.
  claim every method { @next_id >= old @next_id }
  // Nothing else, not even neglect, adds or removes a creature, or changes more than its meters.
  claim every method except [keep, release] { differ_only_in_care(old @creatures, @creatures) }
  // No egg is lost unless it's discarded.
  claim every method except [discard_egg] {
    every egg in old @eggs { @eggs.has(egg) }
  }
  // A new egg shares neither its wiring nor its name with one on the tray.
  claim every method {
    every egg in @eggs {
      (old @eggs).has(egg)
        or every other in old @eggs { other.wiring != egg.wiring and other.name != egg.name }
    }
  }

pub Nest is Json

spec fn differ_only_in_care(before: [Creature], after: [Creature]) -> Bool {
  before.size == after.size
    and every at in 0..before.size { after[at] == Creature { ..before[at], care: after[at].care } }
}

pub type KeepRefusal = not_adult | already_kept
pub type CrossRefusal = same_creature | gone | needs_care | same_egg

pub fn Nest.new() -> Nest {
  wirings = [starters.first, starters.second, starters.third]
  Nest { eggs: wirings.map(wiring => Egg { name: names.egg_name(wiring), wiring }) }
}

pub fn Nest.egg(self, wiring: Wiring) -> Egg? { @eggs.first_where(egg => egg.wiring == wiring) }

pub fn Nest.creature(self, id: Int) -> Creature? {
  claim every creature in @creatures { (result == creature) == (creature.id == id) }
  claim if result is some(found) { @creatures.has(found) }

  @creatures.first_where(it => it.id == id)
}

pub fn Nest.twin_of(self, adult: Adult) -> Creature? {
  @creatures.first_where(it => it.adult.is_same_as(adult))
}

// Returns the egg with this wiring, which is put on the tray unless it's there already.
pub fn Nest.add_egg(edit self, wiring: Wiring, lineage: Lineage) -> Egg {
  claim result.wiring == wiring and @eggs.has(result)
  claim @eggs == old @eggs or @eggs == [result] + old @eggs
  claim (@eggs == old @eggs) == any egg in old @eggs { egg.wiring == wiring }
  claim identical(@creatures, old @creatures)

  if @egg(wiring) is some(egg) { return egg }
  name = names.unused(names.egg_name(wiring), @eggs.map(egg => egg.name))
  egg = Egg { name, wiring, lineage }
  @eggs.insert(0, egg)
  egg
}

pub fn Nest.discard_egg(edit self, wiring: Wiring) {
  // That egg goes, unless it's the last, and no other comes or goes.
  spec is_last = every egg in old @eggs { egg.wiring == wiring }
  claim every egg in old @eggs { @eggs.has(egg) == (is_last or egg.wiring != wiring) }
  claim every egg in @eggs { (old @eggs).has(egg) }
  claim identical(@creatures, old @creatures)

  others = @eggs.filter(egg => egg.wiring != wiring)
  if not others.is_empty() { @eggs = others }
}

// Moves the creature that has grown on the desk into the nest.
pub fn Nest.keep(edit self, egg: Egg, session: Session) -> Creature {
  claim if succeeds {
    session.is_adult() and @creatures == old @creatures + [result]
  }

  claim if succeeds {
    result.adult.wiring == session.life.wiring and result.adult.touches == session.life.touches
  }

  claim if succeeds { result.care == Care {} and result.lineage == egg.lineage }
  claim if succeeds {
    result.id == old @next_id and result.kept_at == @counted_until
  }

  // Every adult can be kept, unless the nest has one with its wiring and its song.
  claim if session.is_adult() {
    fails == any kept in old @creatures {
      kept.adult.wiring == session.life.wiring
        and growth.sings_ending_of(kept.adult.life(), session.life)
    }
  }

  claim if fails { identical(self, old self) }

  if not session.is_adult() { fail KeepRefusal.not_adult }

  // An Adult is grown again from its touches, which gives the growth that's on the desk.
  spec regrown = growth.grow(session.life.wiring, session.life.touches)
  proof growth.same_touches_same_levels(session.life, regrown, session.life.last_beat())
  adult = Adult.of(session.life.wiring, session.life.touches) else fail KeepRefusal.not_adult
  if @twin_of(adult) is not none { fail KeepRefusal.already_kept }
  name = names.unused(egg.name, @creatures.map(it => it.name))
  creature = Creature { id: @next_id, name, adult, lineage: egg.lineage, kept_at: @counted_until }
  @next_id += 1
  @creatures.push(creature)
  creature
}

pub fn Nest.release(edit self, id: Int) {
  claim every creature in old @creatures { @creatures.has(creature) == (creature.id != id) }
  claim every creature in @creatures { (old @creatures).has(creature) }

  @creatures.retain(it => it.id != id)
  @sung_until.retain((singer, _) => singer != id)
}

pub fn Nest.feed(edit self, id: Int) {
  claim every at, was in old @creatures {
    @creatures[at].care == if was.id == id { was.care.fed() } else { was.care }
  }

  if @creature(id) is some(creature) { @set_care(id, creature.care.fed()) }
}

// Lays the egg of two creatures, which leaves them both hungrier and more tired.
pub fn Nest.cross(edit self, first_id: Int, second_id: Int, picks: Picks) -> Egg {
  claim if succeeds {
    first_id != second_id and @eggs.has(result) and any first in old @creatures {
      first.id == first_id and first.care.can_cross() and any second in old @creatures {
        second.id == second_id
          and second.care.can_cross()
          and result.wiring == breeding.cross(first.adult, second.adult, picks)
      }
    }
  }

  // Any two creatures that are ready can be crossed, unless their egg is on the tray already.
  claim if old @creature(first_id) is some(first) and old @creature(second_id) is some(second) {
    wiring = breeding.cross(first.adult, second.adult, picks)
    is_new = every egg in old @eggs { egg.wiring != wiring }
    succeeds
      == (first_id != second_id and first.care.can_cross() and second.care.can_cross() and is_new)
  }

  // Each parent pays once, and nobody else does.
  claim every at, was in old @creatures {
    pays = succeeds and (was.id == first_id or was.id == second_id)
    @creatures[at].care == if pays { was.care.after_crossing() } else { was.care }
  }

  claim if fails { identical(self, old self) }

  if first_id == second_id { fail CrossRefusal.same_creature }
  first = @creature(first_id) else fail CrossRefusal.gone
  second = @creature(second_id) else fail CrossRefusal.gone
  if not (first.care.can_cross() and second.care.can_cross()) { fail CrossRefusal.needs_care }
  wiring = breeding.cross(first.adult, second.adult, picks)
  if @egg(wiring) is not none { fail CrossRefusal.same_egg }

  @set_care(first_id, first.care.after_crossing())
  @set_care(second_id, second.care.after_crossing())
  generation = max(first.lineage.generation, second.lineage.generation) + 1
  @add_egg(wiring, Lineage { parents: [first.name, second.name], generation })
}

fn Nest.set_care(edit self, id: Int, care: Care) {
  claim every at, was in old @creatures {
    @creatures[at].care == if was.id == id { care } else { was.care }
  }

  for edit creature in @creatures {
    if creature.id == id { creature.care = care }
  }
}
