// What a row's part takes out of its creature, and whether the creature has that much.
import ./care { Activity, Care, enough_to_sing, full }
import ./cast { Performer }
import ./nest { Creature }
import ./piece { Beat, Next, Row }
import ./tempo { Tempo }

// These are on the meters' scale, but may be more than a meter holds.
pub data Need { food: Int = 0, rest: Int = 0 }

pub fn Need.is_met_by(self, has: Care) -> Bool { has.food >= @food and has.rest >= @rest }

pub fn Need.is_beyond_anyone(self) -> Bool { max(@food, @rest) > full }

// This rounds up, so a meter that reads as much really has enough.
pub fn percent(amount: Int) -> Int {
  claim (result - 1) * full < amount * 100 <= result * full

  (amount * 100).ceil_div(full)
}

// How many of its beats a row has still to sing, counting `from`.
spec fn beats_to_sing(row: Row, from: Int) -> Int {
  claim 0 <= result <= max(row.last_beat() - from + 1, 0)

  if from < 1 or from > row.last_beat() { return 0 }
  beats_to_sing(row, from + 1) + if row.sings_on(from) { 1 } else { 0 }
}

fn activity_on(row: Row, beat: Beat) -> Activity {
  if row.sings_on(beat) { :singing } else { :listening }
}

// What the beats from `from` to the end of the row's last bar cost its creature.
fn cost(row: Row, tempo: Tempo, from: Next) -> Need {
  // A minute of singing takes a fifth of its food and two fifths of its rest, and a minute of
  // listening takes a twentieth and a fifth. The cost is that, rounded up.
  spec sung = beats_to_sing(row, from)
  spec heard = max(row.last_beat() - from + 1, 0) - sung
  claim (result.food - 1) * tempo < sung * (full / 5) + heard * (full / 20) <= result.food * tempo
  claim (result.rest - 1) * tempo
    < sung * (full * 2 / 5) + heard * (full / 5)
    <= result.rest * tempo

  var food = 0, rest = 0
  for beat in reverse from..=row.last_beat() {
    food -= activity_on(row, beat).food_rate
    rest -= activity_on(row, beat).rest_rate
  }

  Need { food: (food * 60_000).ceil_div(tempo), rest: (rest * 60_000).ceil_div(tempo) }
}

// The food and rest that would leave a row's creature 10% of each after its last bar.
pub fn of(row: Row, tempo: Tempo, from: Next) -> Need {
  claim if from > row.last_beat() {
    result == Need {}
  } else {
    result.food == cost(row, tempo, from).food + full / 10
      and result.rest == cost(row, tempo, from).rest + full / 10
  }

  if from > row.last_beat() { return Need {} }
  spent = cost(row, tempo, from)
  Need { food: spent.food + enough_to_sing, rest: spent.rest + enough_to_sing }
}

// A creature that has less than its row needs. It may still have enough to get to the end.
pub data Shortage { name: Text, has: Care, need: Need, would_run_out: Bool }

pub fn shortages(
  performers: [Performer],
  creatures: [Creature],
  tempo: Tempo,
  from: Next,
) -> List<Shortage> {
  claim result.is_empty() == every performer in performers {
    every creature in creatures {
      creature.tag() != performer.row.singer
        or of(performer.row, tempo, from).is_met_by(creature.care)
    }
  }

  var found = List<Shortage>()
  for performer in performers {
    for creature in creatures {
      if creature.tag() != performer.row.singer { continue }
      if shortage(performer.row, creature, tempo, from) is some(it) { found.push(it) }
    }
  }

  found
}

fn shortage(row: Row, creature: Creature, tempo: Tempo, from: Next) -> Shortage? {
  claim (result is none) == of(row, tempo, from).is_met_by(creature.care)
  claim if result is some(it) {
    it.name == creature.name and it.has == creature.care and it.need == of(row, tempo, from)
  }

  (has, need) = (creature.care, of(row, tempo, from))
  if need.is_met_by(has) { return none }
  spent = cost(row, tempo, from)
  would_run_out = has.food <= spent.food or has.rest <= spent.rest
  Shortage { name: creature.name, has, need, would_run_out }
}

pub const advice = "Shorten its part, or raise the tempo."

pub fn Shortage.words(self) -> Text {
  lacks = [("food", @has.food, @need.food), ("rest", @has.rest, @need.rest)]
    .filter(((_, has, need)) => has < need)
    .map(((meter, has, need)) => "{meter} (has {care.percent(has)}%, needs {percent(need)}%)")
  "{@name} lacks {lacks.join(" and ")}.{if @need.is_beyond_anyone() { " {advice}" } else { "" }}"
}
