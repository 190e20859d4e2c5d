// A piece's rows with their creatures, and the levels that each sings on a beat.
import ./breeding { Adult }
import ./growth { Life }
import ./nest { Creature }
import ./piece { Bar, Beat, Length, Row, bar_of, beats_in_a_bar }
import ./wiring { Mix, gene_count, silence }

pub data Performer { row: Row, name: Text, adult: Adult, life: Life }

// A row whose creature isn't in the nest is left out.
pub fn of(rows: [Row], creatures: [Creature]) -> List<Performer> {
  claim every row in rows {
    if creatures.any(it => it.tag() == row.singer) { result.any(it => it.row == row) }
  }

  // A row is only ever sung by its own creature, in that creature's own song.
  claim every performer in result {
    rows.has(performer.row) and any creature in creatures { is_played_by(performer, creature) }
  }

  rows.filter_map(row => performer(row, creatures))
}

spec fn is_played_by(performer: Performer, creature: Creature) -> Bool {
  creature.tag() == performer.row.singer
    and performer.name == creature.name
    and performer.adult == creature.adult
    and performer.life == creature.adult.life()
}

fn performer(row: Row, creatures: [Creature]) -> Performer? {
  creature = try creatures.first_where(it => it.tag() == row.singer)
  Performer { row, name: creature.name, adult: creature.adult, life: creature.adult.life() }
}

// A piece ends with the last bar that's on in any row. An empty one has no beats.
pub fn length(performers: [Performer]) -> Length {
  claim result == 0 or any it in performers { it.row.sings_on(result) }
  claim every it in performers {
    every beat: Beat { beat <= result or not it.row.sings_on(beat) }
  }

  performers.map(it => it.row.last_beat()).max() else 0
}

pub fn singing_on(performers: [Performer], beat: Beat) -> List<Performer> {
  performers.filter(it => it.row.sings_on(beat))
}

// Whether this bar starts a run that's unbroken as far as `last`.
spec fn starts_run(bars: [Bool], first: Int, last: Int) -> Bool {
  0 <= first <= last < bars.size
    and (first == 0 or not bars[first - 1])
    and every bar in first..=last { bars[bar] }
}

fn start_of_run(bars: [Bool; 32], bar: Bar) -> Bar {
  proved require bars[bar]
  claim starts_run(bars, result, bar)

  gap = bars[..bar].find_last_where(is_on => not is_on) else return 0
  gap + 1
}

pub fn Performer.levels_at(self, beat: Beat) -> Mix {
  claim if not @row.sings_on(beat) { result == silence }

  // Each run of bars starts on the mix that it became adult on, and goes on by a mix a beat. A
  // voice that's off is 0, and makes no difference to the others.
  claim every first: Bar {
    if starts_run(@row.bars, first, bar_of(beat)) {
      mix = @life.mix_at(@life.last_beat() + beat - 1 - first * 8)
      every gene in 0..gene_count {
        result[gene] == if @row.voices[gene] { mix[gene] } else { 0 }
      }
    }
  }

  if not @row.sings_on(beat) { return silence }
  beats_sung = beat - 1 - start_of_run(@row.bars, bar_of(beat)) * beats_in_a_bar
  var mix = @life.mix_at(@life.last_beat() + beats_sung)
  for gene in 0..gene_count {
    if not @row.voices[gene] { mix[gene] = 0 }
  }

  mix
}
