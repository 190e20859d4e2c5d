import ./samples { creature, epic, given, jumble, miki, plain_mixes }
import ./wiring { Gene, hands_off }

test "each run of bars starts on the mix that the creature became adult on" {
  performers = [given(miki(), [1, 2, 4]), given(jumble(), [2, 3, 4])]
  expect length(performers) == 32 and length([given(miki(), [])]) == 0 and length([]) == 0
  rows: List<(Beat, Mix, Mix)> = [
    (1, [7, 7, 0, 6, 2, 7, 0, 3], silence),
    (2, [7, 7, 0, 5, 3, 7, 0, 3], silence),
    (9, [7, 7, 0, 7, 1, 7, 0, 2], [3, 0, 1, 6, 0, 6, 1, 0]),
    (17, silence, [6, 0, 0, 1, 2, 6, 1, 0]),
    (25, [7, 7, 0, 6, 2, 7, 0, 3], [3, 0, 2, 5, 1, 6, 2, 0]),
    (32, [7, 6, 0, 7, 1, 7, 0, 1], [5, 0, 0, 2, 1, 6, 0, 1]),
  ]
  for (beat, first, second) in rows {
    expect performers.map(it => it.levels_at(beat)) == [first, second]
  }

  expect given(miki(), [1, 2, 3, 4]).levels_at(25) == [7, 7, 0, 7, 0, 7, 0, 1]
}

test "a voice that's off is 0, and the others go on unchanged" {
  performer = given(jumble(), [2, 3, 4], without: [1, 2, 4, 5, 6, 7])
  expect performer.levels_at(12) == [4, 0, 0, 4, 0, 0, 0, 0]
  expect performer.levels_at(32) == [5, 0, 0, 2, 0, 0, 0, 0]
}

test "the levels are those of a plain run through the piece" (bars: [Bool; 32], off: List<Gene>) {
  singer = [miki(), jumble(), creature("Epic", epic, [])][each(0..3)]
  performer =
    given(singer, List.filled_by(32, bar => bar + 1).filter(bar => bars[bar - 1]), without: off)
  adult_at = performer.life.last_beat()
  first = plain_mixes(singer.adult.wiring, singer.adult.touches, adult_at)[adult_at]
  var mix = first
  for beat in 1..=256 {
    is_on = bars[(beat - 1) / 8]
    for gene, level in performer.levels_at(beat) {
      expect level == if is_on and performer.row.voices[gene] { mix[gene] } else { 0 }
    }

    mix = if is_on { singer.adult.wiring.step(mix, hands_off) } else { first }
  }
}

test "a row isn't sung by another creature that has its id, or its song" {
  rows = [given(miki(), [1]).row]
  other = each(jumble(), Creature { ..miki(), id: 2 }, Creature { ..miki(), kept_at: 1 })
  expect of(rows, [other]).is_empty() and of(rows, [other, miki()]).size == 1
}
