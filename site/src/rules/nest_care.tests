import ./samples { chase }

fn beat_at(start: Time, singers: [Int]) -> Sound { Sound { start, milliseconds: 500, singers } }

test "the time between beats isn't quiet, and the time after them is" {
  var nest = ready_pair()
  for beat in 0..60 { nest.hear(beat_at(6000 + beat * 500, [2])) }
  expect meters(nest) == [(62, 40), (54, 30)]
  nest.rest_until(36_000 + 6000)
  expect meters(nest) == [(61, 50), (54, 40)]
}

test "two sounds at once, as from two tabs, are counted as one" {
  var once = ready_pair(), twice = ready_pair()
  once.hear(beat_at(6000, []))
  for _ in 0..2 { twice.hear(beat_at(6000, [])) }
  expect once == twice
}

// A beat that starts this many twentieths of a second after the last one did, in whichever tab.
data Cue { wait: u8, length: u8, sings: [Bool; 2] }

test "each moment is paid for once, and as singing if the creature sings in any tab" (
  cues: List<Cue>,
) {
  var nest = ready_pair(), model = nest.creatures.map(it => it.care)
  var sounds = List<Sound>(), start = 6000
  for cue in cues {
    start += Int(cue.wait % 30) * 50
    singers = [1, 2].filter(id => cue.sings[id - 1])
    sounds.push(Sound { start, milliseconds: u16(cue.length % 20 + 5) * 50, singers })
  }

  for sound in sounds { nest.hear(sound) }
  nest.rest_until(start + longest_beat_ms)
  for now in 6000..start + longest_beat_ms by 50 {
    heard = sounds.filter(it => it.start <= now < it.start + it.milliseconds)
    for at, edit care in model {
      is_singing = heard.any(it => it.singers.has(at + 1))
      activity: Activity = if is_singing {
        :singing
      } else if heard.is_empty() {
        :resting
      } else {
        :listening
      }

      care = care.after(activity, 50)
    }
  }

  expect nest.creatures.map(it => it.care) == model
}

test "creatures still rest after the clock is set back" {
  var nest = Nest()
  nest.rest_until(9_000_000_000_000)
  _ = nest.raise(chase(), [])
  nest.rest_until(1000)
  nest.rest_until(7000)
  expect meters(nest) == [(29, 50)]
}

test "a singer still pays in full beside another sound after the clock is set back" {
  var nest = ready_pair()
  nest.hear(beat_at(9000, [2]))
  for beat in 0..6 {
    nest.hear(beat_at(1000 + beat * 500, []))
    nest.hear(beat_at(1000 + beat * 500, [2]))
  }

  (listener, singer) = (nest.creatures[0].care, nest.creatures[1].care)
  expect listener.rest - singer.rest == 3500 * 4 and listener.food - singer.food == 3500 * 3
}

test "a nest and a tally that were saved before singing had its own count still open" {
  var nest = ready_pair(), later = ready_pair()
  later.hear(beat_at(6000, []))
  tally = Tally { from: nest.ledger(), to: later.ledger() }
  [old_nest, old_tally] = [json.encode(nest), json.encode(tally)].map(saved => {
    expect saved.contains(`,"sung_until":[]`)
    saved.replace(`,"sung_until":[]`, "")
  }) else panic("there are two")

  nest = try json.try_decode<Nest>(old_nest)
  nest.catch_up(try json.try_decode<Tally>(old_tally))
  expect nest == later
}
