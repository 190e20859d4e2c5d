// What a row's part takes out of its creature, and whether the creature has that much.
import ./care { Activity, Care, enough_to_sing, full }
import ./cast { Performer }
import ./nest { Creature }
import ./piece { Beat, Next, Row }
import ./playhead { Playhead }
import ./tempo { Tempo }

// These are on the meters' scale, but may be more than a meter holds.
pub data Need { food: Int = 0, rest: Int = 0 }

pub fn Need.is_met_by(self, has: Care) -> Bool { has.food >= @food and has.rest >= @rest }

pub fn Need.is_beyond_anyone(self) -> Bool { max(@food, @rest) > full }

// This rounds up, so a meter that reads as much really has enough.
pub fn percent(amount: Int) -> Int {
  claim (result - 1) * full < amount * 100 <= result * full

  (amount * 100).ceil_div(full)
}

// How many of its beats a row has still to sing, counting `from`.
spec fn beats_to_sing(row: Row, from: Int) -> Int {
  claim 0 <= result <= max(row.last_beat() - from + 1, 0)

  if from < 1 or from > row.last_beat() { return 0 }
  beats_to_sing(row, from + 1) + if row.sings_on(from) { 1 } else { 0 }
}

fn activity_on(row: Row, beat: Beat) -> Activity {
  if row.sings_on(beat) { :singing } else { :listening }
}

// What the beats from `from` to the end of the row's last bar would cost if each lasted a minute.
fn drain(row: Row, from: Next) -> Need {
  // A minute of singing takes a fifth of a creature's food and two fifths of its rest, and a minute
  // of listening takes a twentieth and a fifth.
  spec sung = beats_to_sing(row, from)
  spec heard = max(row.last_beat() - from + 1, 0) - sung
  claim result.food == sung * (full / 5) + heard * (full / 20)
  claim result.rest == sung * (full * 2 / 5) + heard * (full / 5)

  var food = 0, rest = 0
  for beat in reverse from..=row.last_beat() {
    food -= activity_on(row, beat).food_rate
    rest -= activity_on(row, beat).rest_rate
  }

  Need { food: food * 60_000, rest: rest * 60_000 }
}

// What those beats cost at a tempo, rounded up.
fn cost(row: Row, tempo: Tempo, from: Next) -> Need {
  claim (result.food - 1) * tempo < drain(row, from).food <= result.food * tempo
  claim (result.rest - 1) * tempo < drain(row, from).rest <= result.rest * tempo

  whole = drain(row, from)
  Need { food: whole.food.ceil_div(tempo), rest: whole.rest.ceil_div(tempo) }
}

// The food and rest that would leave a row's creature 10% of each after its last bar.
pub fn of(row: Row, tempo: Tempo, from: Next) -> Need {
  claim if from > row.last_beat() {
    result == Need {}
  } else {
    result.food == cost(row, tempo, from).food + full / 10
      and result.rest == cost(row, tempo, from).rest + full / 10
  }

  if from > row.last_beat() { return Need {} }
  spent = cost(row, tempo, from)
  Need { food: spent.food + enough_to_sing, rest: spent.rest + enough_to_sing }
}

// A creature that has less than its row needs. It may still have enough to get to the end.
pub data Shortage { name: Text, has: Care, need: Need, would_run_out: Bool }

pub fn shortages(
  performers: [Performer],
  creatures: [Creature],
  tempo: Tempo,
  from: Next,
) -> List<Shortage> {
  claim result.is_empty() == every performer in performers {
    every creature in creatures {
      creature.tag() != performer.row.singer
        or of(performer.row, tempo, from).is_met_by(creature.care)
    }
  }

  var found = List<Shortage>()
  for performer in performers {
    for creature in creatures {
      if creature.tag() != performer.row.singer { continue }
      if shortage(performer.row, creature, tempo, from) is some(it) { found.push(it) }
    }
  }

  found
}

// The shortages that stop a performance before its next beat. Going round again takes all that Play
// would from beat 1. Any other beat only takes enough to get to the end.
pub fn before_next_beat(
  performers: [Performer],
  creatures: [Creature],
  tempo: Tempo,
  playhead: Playhead,
  is_looping: Bool,
) -> List<Shortage> {
  claim if playhead.is_at_join(cast.length(performers), is_looping) {
    result.is_empty() == shortages(performers, creatures, tempo, 1).is_empty()
  }

  length = cast.length(performers)
  short = shortages(performers, creatures, tempo, playhead.next(length, is_looping))
  if playhead.is_at_join(length, is_looping) { short } else { short.filter(it => it.would_run_out) }
}

fn shortage(row: Row, creature: Creature, tempo: Tempo, from: Next) -> Shortage? {
  claim (result is none) == of(row, tempo, from).is_met_by(creature.care)
  claim if result is some(it) {
    spent = cost(row, tempo, from)
    it.would_run_out == (it.has.food <= spent.food or it.has.rest <= spent.rest)
      and it.name == creature.name
      and it.has == creature.care
      and it.need == of(row, tempo, from)
  }

  (has, need) = (creature.care, of(row, tempo, from))
  if need.is_met_by(has) { return none }
  spent = cost(row, tempo, from)
  would_run_out = has.food <= spent.food or has.rest <= spent.rest
  Shortage { name: creature.name, has, need, would_run_out }
}

// A creature's meters once the beats from `from` to `last` have been performed, each of them
// counted as this many milliseconds.
spec fn after_beats(has: Care, row: Row, from: Int, last: Int, milliseconds: Size) -> Care {
  if from < 1 or last < from or last > row.last_beat() { return has }
  after_beats(has, row, from, last - 1, milliseconds).after(activity_on(row, last), milliseconds)
}

// A performance that starts, and is left alone, never runs a singer out. After each beat up to the
// end of its last bar, the singer has 10% of both meters, and all that the rest of its part needs.
pub proof fn nobody_runs_out(
  has: Care,
  row: Row,
  tempo: Tempo,
  from: Beat,
  last: Beat,
  milliseconds: Size,
) {
  require of(row, tempo, from).is_met_by(has) and from <= last <= row.last_beat()
  require milliseconds * tempo <= 60_000

  spec left = after_beats(has, row, from, last, milliseconds)
  claim left.food * 10 >= full and left.rest * 10 >= full
  claim of(row, tempo, last + 1).is_met_by(left)

  if last > from {
    nobody_runs_out(has, row, tempo, from, last - 1, milliseconds)
  }

  a_beat_is_paid_for(row, tempo, last, milliseconds)
}

// Nor does a loop, however often it has gone round. Whenever it's let go past its last beat, each
// singer has 10% of both meters after every beat of its part in the time round that follows.
pub proof fn nobody_runs_out_in_a_loop(
  performers: [Performer],
  creatures: [Creature],
  tempo: Tempo,
  playhead: Playhead,
  row: Row,
  singer: Creature,
  last: Beat,
  milliseconds: Size,
) {
  require playhead.motion == :sounding and playhead.beat >= cast.length(performers)
  require before_next_beat(performers, creatures, tempo, playhead, true).is_empty()
  require performers.any(it => it.row == row)
    and creatures.has(singer)
    and singer.tag() == row.singer
  require last <= row.last_beat() and milliseconds * tempo <= 60_000

  spec left = after_beats(singer.care, row, 1, last, milliseconds)
  claim left.food * 10 >= full and left.rest * 10 >= full

  nobody_runs_out(singer.care, row, tempo, 1, last, milliseconds)
}

// No beat takes more from a meter than it takes off the cost of the part.
proof fn a_beat_is_paid_for(row: Row, tempo: Tempo, beat: Beat, milliseconds: Size) {
  require beat <= row.last_beat() and milliseconds * tempo <= 60_000

  spec before = cost(row, tempo, beat)
  spec after = cost(row, tempo, beat + 1)
  spec activity = activity_on(row, beat)
  claim 0 <= after.food <= before.food + activity.food_rate * milliseconds
  claim 0 <= after.rest <= before.rest + activity.rest_rate * milliseconds

  rounds_safely(
    before.food,
    after.food,
    drain(row, beat).food,
    -activity.food_rate,
    tempo,
    milliseconds,
  )
  rounds_safely(
    before.rest,
    after.rest,
    drain(row, beat).rest,
    -activity.rest_rate,
    tempo,
    milliseconds,
  )
}

proof fn rounds_safely(
  before: Int,
  after: Int,
  whole: Int,
  rate: Int,
  tempo: Tempo,
  milliseconds: Size,
) {
  require rate >= 0 and milliseconds * tempo <= 60_000 and whole <= before * tempo
  require (after - 1) * tempo < whole - rate * 60_000
  claim after <= before - rate * milliseconds

  // Both sides are whole numbers, so dividing this by the tempo gives the claim.
  prove (after - 1) * tempo < (before - rate * milliseconds) * tempo
}

pub const advice = "Shorten its part, or raise the tempo."

pub fn Shortage.words(self) -> Text {
  lacks = [("food", @has.food, @need.food), ("rest", @has.rest, @need.rest)]
    .filter(((_, has, need)) => has < need)
    .map(((meter, has, need)) => "{meter} (has {care.percent(has)}%, needs {percent(need)}%)")
  "{@name} lacks {lacks.join(" and ")}.{if @need.is_beyond_anyone() { " {advice}" } else { "" }}"
}
