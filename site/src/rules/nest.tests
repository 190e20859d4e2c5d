import ./care { percent }
import ./samples { chase, holding, rivals, saga }
import ./wiring { Hands }

const half_each: Picks = [:first, :second, :first, :second, :first, :second, :first, :second]

fn Nest.raise(edit self, wiring: Wiring, touches: [Hands]) -> Creature {
  var session = Session(wiring, touches)
  session.seek(growth.tape_length)
  egg = @add_egg(wiring, Lineage {})
  @keep(egg, session)
}

// Two creatures, with ids 1 and 2, which have been fed and have had six seconds of quiet.
fn ready_pair() -> Nest {
  var nest = Nest()
  for wiring in [chase(), rivals()] { nest.feed(nest.raise(wiring, []).id) }
  nest.rest_until(6000)
  nest
}

fn meters(nest: Nest) -> List<(Int, Int)> {
  nest.creatures.map(it => (percent(it.care.food), percent(it.care.rest)))
}

test "an embryo can't be kept, even one beat before it's adult" {
  var nest = Nest(), session = Session(starters.first, [])
  session.seek(42)
  expect nest.keep(copy nest.eggs[0], session) fails :not_adult
}

test "an egg's creature is kept once for each song, under a name of its own" {
  var nest = Nest()
  name = nest.raise(rivals(), []).name
  expect nest.raise(rivals(), [holding(5, 1)]) fails :already_kept
  expect nest.raise(rivals(), List.filled(4, holding(0, 0))).name == "{name} 2"
}

test "a long song is the same one wherever a growth joins it" {
  var nest = Nest()
  first = nest.raise(saga, [])
  late = List.filled(99, wiring.hands_off) + List.filled(4, holding(7, 2))
  expect growth.grow(saga, late).last_beat() == growth.tape_length
  expect nest.raise(saga, late) fails :already_kept
  expect nest.raise(saga, List.filled(4, holding(4, 0))).name == "{first.name} 2"
}

test "crossing lays an egg of the next generation, and costs both parents" {
  var nest = ready_pair()
  expect meters(nest) == [(64, 50), (64, 50)]
  egg = nest.cross(1, 2, half_each)
  expect nest.eggs[0] == egg and egg.wiring == samples.wired([3, 6], [(1, -2, 0), (0, -2, 1)])
  expect egg.lineage == Lineage { parents: nest.creatures.map(it => it.name), generation: 2 }
  expect meters(nest) == [(24, 10), (24, 10)]
  expect nest.cross(2, 1, half_each) fails :needs_care
}

test "crossing is refused if it makes no sense, or no new egg" {
  var nest = ready_pair()
  expect nest.cross(1, 1, half_each) fails :same_creature
  expect nest.cross(1, 2, [:second; 8]) fails :same_egg
  nest.release(2)
  expect nest.cross(1, 2, half_each) fails :gone
}

test "the last egg can't be discarded" {
  var nest = Nest()
  for egg in copy nest.eggs { nest.discard_egg(egg.wiring) }
  expect nest.eggs.map(egg => egg.wiring) == [starters.third]
}

test "a saved nest is refused if two creatures share an id, or the next id is taken" {
  saved = json.encode(ready_pair())
  expect json.try_decode<Nest>(saved) == ready_pair()
  (sound, damaged) = each(
    (`"id":2`, `"id":1`),
    (`"next_id":3`, `"next_id":2`),
    (`"next_id":3`, `"next_id":1`),
    // The next id is free here, but the one after it isn't.
    (`"id":2`, `"id":4`),
  )
  expect saved.contains(sound) and json.try_decode<Nest>(saved.replace(sound, damaged)) is none
}

test "a nest with gaps in its ids reads back, and a released id isn't used again" {
  var nest = ready_pair()
  nest.release(each(1, 2))
  var read = json.try_decode<Nest>(json.encode(nest)) else panic("it can't be read")
  expect read == nest and read.raise(starters.first, []).id == 3
}

test "a nest that starts anew gives out the same ids, but not the same tags" {
  var lost = Nest(), anew = Nest()
  lost.rest_until(1000)
  anew.rest_until(2000)
  (before, after) = (lost.raise(chase(), []), anew.raise(each(chase(), rivals()), []))
  expect before.id == after.id and before.tag() != after.tag()
}

test "a nest that was saved before there was a stage still opens" {
  saved = json.encode(ready_pair())
  expect saved.contains(`,"kept_at":0`)
  expect json.try_decode<Nest>(saved.replace(`,"kept_at":0`, "")) == ready_pair()
}
