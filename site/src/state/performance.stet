// The playhead of the piece that's on the stage.
import ../rules/cast
import ../rules/playhead as position { Playhead }
import ./pieces

pub var playhead = Playhead()

// The piece that the playhead is in.
var piece_id: Text? = none

pub live length = cast.length(pieces.performers)

// There's nowhere to go before the first beat, or after the last.
pub fn seek(beat: Int) {
  if 1 <= beat <= @length { @playhead.seek(beat) }
}

// An edit may come from another tab, and so may the deletion that brings on another piece.
task follow_the_piece {
  restart on pieces.chosen_id, pieces.performers

  if @piece_id != pieces.chosen_id { @playhead = Playhead() }
  @piece_id = pieces.chosen_id
  @playhead.fit(@length)
}
