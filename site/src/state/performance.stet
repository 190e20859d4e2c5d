// The playhead of the piece that's on the stage, and the performance that moves it.
import widgets/toasts

import ../rules/cast
import ../rules/needs { Shortage }
import ../rules/playhead as position { Playhead }
import ../rules/tempo { Tempo, beat_length, beat_seconds }
import ../rules/wiring { Mix }
import ../sound/score
import ../sound/speaker { Speaker }
import ./clock
import ./home
import ./metronome
import ./pieces
import ./tally

pub var playhead = Playhead()

// This belongs to the tab, and not to a piece.
pub var is_looping = false

// The piece that the playhead is in.
var piece_id: Text? = none

pub live length = cast.length(pieces.performers)
pub live is_playing = @playhead.is_playing()
pub live next_beat = @playhead.next(@length, @is_looping)
live singers = cast.singing_on(pieces.performers, @playhead.beat)

// What a creature is singing now, or none if it isn't.
pub fn mix_of(id: Int) -> Mix? {
  if not @is_playing { return none }
  singer = try @singers.first_where(it => it.row.singer.id == id)
  singer.levels_at(@playhead.beat)
}

pub fn toggle_playing() {
  if @is_playing { stop() } else { play() }
}

pub fn toggle_looping() { @is_looping = not @is_looping }

fn play() {
  if @length == 0 { return }
  short = shortages()
  if short.is_empty() {
    explain.stop()
    clock.stop()
    @playhead.start(@length)
  } else {
    explain("This can't be played yet.", short)
  }
}

pub fn stop() { @playhead.stop(@length) }

// There's nowhere to go before the first beat, or after the last.
pub fn seek(beat: Int) {
  if beat < 1 or beat > @length { return }
  @playhead.seek(beat)
  if @is_playing { stop_for(shortages()) }
}

fn shortages() -> List<Shortage> {
  piece = pieces.chosen else return []
  tally.read_the_clock()
  needs.shortages(pieces.performers, home.creatures, piece.tempo, @next_beat)
}

fn stop_for(short: [Shortage]) {
  if short.is_empty() { return }
  stop()
  explain("The performance stopped.", short)
}

// It's a toast, since the listener may be in another room. Each one replaces the last.
action explain(what_happened: Text, short: List<Shortage>) {
  restart if running

  text = ([what_happened] + short.map(it => it.words())).join(" ")
  _ = await toasts.show_with_button(text, "OK", kind: :warning, duration: 20s)
}

// An edit may come from another tab, and so may the deletion that brings on another piece.
task follow_the_piece {
  restart on pieces.chosen_id, pieces.chosen?.tempo, pieces.performers

  if @piece_id != pieces.chosen_id {
    @playhead = Playhead()
    explain.stop()
  }

  @piece_id = pieces.chosen_id
  @playhead.fit(@length, @is_looping)
  if @is_playing { stop_for(shortages()) }
}

// This covers every way of starting the desk or a singer.
task give_way {
  run while clock.is_running

  stop()
}

fn play_beat(tempo: Tempo, lateness: Duration) {
  // Another tab may have worn a singer down since the last beat, and a loop does so in the end.
  tally.read_the_clock()
  stop_for(needs.before_next_beat(pieces.performers, home.creatures, tempo, @playhead, @is_looping))
  beat = @playhead.advance(@length, @is_looping) else return
  Speaker.play(score.piece_notes(pieces.performers, beat), beat_seconds(tempo))
  tally.hear(beat_length(tempo), @singers.map(it => it.row.singer.id), lateness)
}

task perform {
  run while @is_playing

  await metronome.keep_time(() => pieces.chosen?.tempo, play_beat)
}
