import ./samples { chase, holding, rivals, wired }

fn Session.play(edit self, beats: Int) {
  for _ in 0..beats { @advance() }
}

fn first_levels(session: Session) -> List<Level> { session.life.mixes.map(mix => mix[0]) }

test "a finger holds a fader still until it's lifted" {
  var session = Session(wired([4], []), [])
  session.play(2)
  session.grab(0, :digit)
  session.play(2)
  session.lift(0, :digit)
  session.play(1)
  expect first_levels(session) == [0, 1, 2, 2, 2, 3, 4, 4]
  expect not session.is_held()
}

test "a touch between two beats still counts, for one beat" {
  var session = Session(wired([2], []), [])
  session.grab(0, :digit)
  session.slide(0, 5)
  session.lift(0, :digit)
  expect session.level(0) == 5
  session.play(2)
  expect first_levels(session) == [0, 5, 4, 3, 2, 2]
}

test "a latch outlasts a finger, and records nothing if no beat is played" {
  var session = Session(chase(), [])
  session.toggle_latch(1)
  session.grab(1, :digit)
  session.slide(1, 4)
  session.lift(1, :digit)
  session.play(2)
  session.toggle_latch(1)
  session.toggle_latch(0)
  session.toggle_latch(0)
  session.play(1)
  expect session.life.touches == [holding(1, 4), holding(1, 4)]
}

test "a nudge doesn't make a finger let go" {
  var session = Session(chase(), [])
  session.grab(1, :digit)
  session.nudge(1, 1)
  session.play(2)
  expect session.life.touches == [holding(1, 1), holding(1, 1)]
}

test "rewinding plays the touches back, and a new one replaces those after it" {
  var session = Session(rivals(), List.filled(4, holding(0, 0)))
  session.play(3)
  session.seek(1)
  expect session.is_replaying()
  session.toggle_latch(1)
  session.play(1)
  expect session.life.touches == [holding(0, 0), holding(1, 1)]
  expect not session.is_replaying()
}

test "the outlook counts a touch that hasn't been played yet" {
  var session = Session(rivals(), [])
  session.grab(1, :digit)
  session.slide(1, 6)
  expect session.outlook()?.mixes == [[0, 6, 0, 0, 0, 0, 0, 0]]
  expect session.life.song()?.mixes == [[7, 0, 0, 0, 0, 0, 0, 0]]
}

test "an adult's faders can't be held" {
  var session = Session(chase(), [])
  session.play(5)
  session.grab(0, :digit)
  session.toggle_latch(1)
  expect session.is_adult() and not session.is_held()
}

test "a latch that's forgotten stops at the end of the tape" {
  var session = Session(chase(), [])
  session.toggle_latch(0)
  session.play(growth.tape_length + 5)
  expect session.is_out_of_tape() and session.beat == growth.tape_length and not session.is_held()
}

type Move = grab(Gene) | slide(Gene, Level) | lift(Gene) | latch(Gene) | play(u8) | seek(u8)

test "whatever the hands do, the tape replays just what was heard" (moves: List<Move>) {
  set_time_limit(3m)
  var session = Session(rivals(), [])
  var heard: List<Mix> = [session.mix()]
  for move in moves {
    match move {
      :grab(gene) => session.grab(gene, :digit)
      :slide(gene, level) => session.slide(gene, level)
      :lift(gene) => session.lift(gene, :digit)
      :latch(gene) => session.toggle_latch(gene)
      :play(beats) => for _ in 0..beats % 6 {
        // There's no beat to hear once the tape has run out.
        has_tape = session.beat < growth.tape_length or session.is_adult()
        session.advance()
        if has_tape { heard.push(session.mix()) }
      }
      :seek(beat) => {
        session.seek(min(beat, session.beat))
        heard.truncate(session.beat + 1)
      }
    }
  }

  replay = growth.grow(rivals(), session.life.touches)
  expect heard == List.filled_by(session.beat + 1, beat => replay.mix_at(beat))
}
