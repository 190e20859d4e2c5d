import ./samples { given, jumble, miki }

fn part(first: Int, last: Int) -> Row {
  given(miki(), List.filled_by(last - first + 1, at => first + at)).row
}

fn shown(row: Row, tempo: Tempo, from: Next) -> (Int, Int) {
  need = of(row, tempo, from)
  (percent(need.food), percent(need.rest))
}

test "a need counts the wait and the singing from the playhead, and 10% to spare" {
  expect shown(part(1, 15), 120, 1) == (30, 50) and shown(part(4, 9), 120, 1) == (19, 30)
  expect shown(part(2, 23), 80, 1) == (55, 100) and shown(part(1, 32), 120, 1) == (53, 96)
  expect shown(part(3, 24), 80, 1) == (55, 102) and shown(part(3, 24), 80, 9) == (55, 100)
  expect shown(part(1, 32), 50, 1) == (113, 215)
}

test "a row with nothing left to sing needs nothing" {
  expect shown(part(1, 2), 120, 16) == (11, 11) and shown(part(1, 2), 120, 17) == (0, 0)
  expect shown(part(1, 0), 120, 1) == (0, 0) and shown(part(1, 32), 120, 257) == (0, 0)
}

test "a beat that isn't a whole number of milliseconds still comes to the exact figure" {
  // These 56 beats last 48 seconds.
  expect of(part(1, 7), 70, 1) == Need { food: full * 26 / 100, rest: full * 42 / 100 }
}

test "a need is just enough to end the last bar with 10%" (
  bars: [Bool; 32],
  tempo: Tempo,
  from: Beat,
) {
  on = List.filled_by(32, at => at + 1).filter(bar => bars[bar - 1])
  last = (on.last() else 0) * 8
  need = of(given(miki(), on).row, tempo, from)
  var food = F64(need.food) / F64(full), rest = F64(need.rest) / F64(full)
  for beat in from..=last {
    minutes = 1.0 / F64(tempo)
    food -= minutes / if bars[(beat - 1) / 8] { 5.0 } else { 20.0 }
    rest -= minutes / if bars[(beat - 1) / 8] { 2.5 } else { 5.0 }
  }

  spare = if from <= last { 0.1 } else { 0.0 }
  for left in [food, rest] { expect spare - 1e-9 < left < spare + 1e-6 }
}

test "each creature that's short is named, with what it lacks" {
  performers = [given(miki(), [1, 32]), given(jumble(), [1])]
  creatures = [Creature { ..jumble(), care: Care { food: 0, rest: full } }, miki()]
  expect shortages(performers, creatures, 50, 1).map(it => it.words()) == [
    "Miki lacks food (has 30%, needs 41%) and rest (has 40%, needs 119%). {advice}",
    "Jumble lacks food (has 0%, needs 14%).",
  ]
  expect shortages(performers, creatures, 240, 9).is_empty()
}
