import ./samples { chase, epic, holding, plain_mixes, rivals, wired }

// The levels of the first two genes, as in "00 10 21".
fn pairs(mixes: [Mix]) -> Text { mixes.map(mix => "{mix[0]}{mix[1]}").join(" ") }

fn song_of(life: Life) -> Text { pairs((life.song() else panic("no song")).mixes) }

test "a growth ends at its first repeat, and the part between is the song" {
  life = grow(chase(), [])
  expect pairs(life.mixes) == "00 10 21 12 01 10"
  expect life.song_start == 1
  expect not life.is_adult_at(4) and life.is_adult_at(5)
  expect song_of(life) == "01 10 21 12"
}

test "an adult sings its song round and round" {
  life = grow(chase(), [])
  expect pairs([5, 6, 7, 8, 9, 10].map(beat => life.mix_at(beat))) == "10 21 12 01 10 21"
}

test "a mix that stops moving is a chord" {
  life = grow(rivals(), [])
  expect pairs(life.mixes) == "00 11 22 32 31 40 50 60 70 70"
  expect song_of(life) == "70"
}

test "a hold at the right time gives another song, and a late one doesn't" {
  expect song_of(grow(rivals(), List.filled(4, holding(0, 0)))) == "06"
  expect song_of(grow(rivals(), List.filled(6, hands_off) + [holding(0, 5)])) == "70"
}

test "a mix that's only held still isn't a repeat" {
  life = grow(wired([3], []), List.filled(4, holding(0, 1)))
  expect pairs(life.mixes) == "00 10 10 10 10 20 30 30"
}

test "a mix that comes back after a touch isn't a repeat" {
  life = grow(wired([3], []), [hands_off, hands_off, holding(0, 0)])
  expect pairs(life.mixes) == "00 10 20 00 10 20 30 30"
}

test "a fader that's never let go runs the tape out, with no adult" {
  life = grow(chase(), List.filled(tape_length, holding(0, 3)))
  expect life.song() is none and not life.is_adult_at(tape_length + 9)
  expect life.position(tape_length + 9) == tape_length
}

test "a wiring with nothing in it is adult after one silent beat" {
  expect pairs(grow(wired([], []), []).mixes) == "00 00"
}

test "a long song is all of the part that repeats, from its lowest mix on" {
  life = grow(epic, [])
  expect life.song_start == 38 and life.last_beat() == 374
  mixes = plain_mixes(epic, [], 2 * 374)
  lowest = mixes.find([0, 3, 7, 4, 1, 7, 7, 0]) else panic("the lowest mix isn't played")
  expect life.song()?.mixes == mixes[lowest..lowest + 336]
}

test "a song is just what the adult goes on to sing" (wiring: Wiring, touches: List<Hands>) {
  life = grow(wiring, touches)
  song = life.song() else return
  var mix = life.mixes[life.last_beat()]
  offset = song.mixes.find(mix) else panic("the last mix isn't in the song")
  for later in 0..song.mixes.size * 2 + 1 {
    expect mix == song.mixes[(offset + later) % song.mixes.size]
    expect mix == life.mix_at(life.last_beat() + later)
    mix = wiring.step(mix, hands_off)
  }
}
