// A piece for the stage: who sings in which bars, and with which voices.
import json { Json }

import ./nest { Tag }
import ./tempo { Tempo }
import ./wiring { Gene, gene_count }

pub const max_rows = 6
pub const bar_count = 32
pub const beats_in_a_bar = 8
pub const max_beats = bar_count * beats_in_a_bar

// Beats count from 1. A bar is a place in a row's list, so those count from 0.
pub type Beat = Int where 1 <= it <= max_beats
pub type Bar = Int where 0 <= it < bar_count

// The first beat that's still to be heard, which may be just past the end.
pub type Next = Int where 1 <= it <= max_beats + 1

// How many beats a row or a piece lasts.
pub type Length = Int where 0 <= it <= max_beats

pub fn bar_of(beat: Beat) -> Bar {
  claim result * 8 < beat <= result * 8 + 8

  (beat - 1) / beats_in_a_bar
}

// A drag along a row: the bar that it began on, the one that it has got to, and the row before it.
pub data Drag { first: Bar, last: Bar, before: [Bool; 32] }

pub type Row {
  pub readonly singer: Tag,
  pub readonly bars: [Bool; 32],
  pub readonly voices: [Bool; 8],
}
  claim @voices.has(true)
  // A row never passes to another creature.
  claim every method { @singer == old @singer }

pub Row is Json

pub fn Row.new(singer: Tag) -> Row {
  claim result.singer == singer and not result.bars.has(true) and not result.voices.has(false)

  Row { singer, bars: [false; 32], voices: [true; 8] }
}

pub fn Row.sings_on(self, beat: Beat) -> Bool { @bars[bar_of(beat)] }

// The last beat of its last bar that's on, or 0 if none is.
pub fn Row.last_beat(self) -> Length {
  claim result == 0 or @sings_on(result)
  claim every beat: Beat { beat <= result or not @sings_on(beat) }

  bar = @bars.find_last_where(is_on => is_on) else return 0
  (bar + 1) * beats_in_a_bar
}

pub fn Row.is_only_voice(self, gene: Gene) -> Bool {
  claim result == every other in 0..gene_count { @voices[other] == (other == gene) }

  for other in 0..gene_count {
    if @voices[other] != (other == gene) { return false }
  }

  true
}

// Switches these two bars, which may be in either order, and all that lie between them.
pub fn Row.set_bars(edit self, one: Bar, other: Bar, is_on: Bool) {
  claim @voices == old @voices
  claim every bar in 0..bar_count {
    @bars[bar] == if one <= bar <= other or other <= bar <= one { is_on } else { old @bars[bar] }
  }

  for bar in min(one, other)..=max(one, other) { @bars[bar] = is_on }
}

// Takes a drag on, or back, to this bar.
pub fn Row.drag_to(edit self, drag: Drag, to: Bar) {
  // The bars from its start to here are switched as the first is, and those that it has left are
  // as they were before it.
  claim @voices == old @voices
  claim every bar in 0..bar_count {
    @bars[bar]
      == if drag.first <= bar <= to or to <= bar <= drag.first {
        not drag.before[drag.first]
      } else if drag.first <= bar <= drag.last or drag.last <= bar <= drag.first {
        drag.before[bar]
      } else {
        old @bars[bar]
      }
  }

  for bar in min(drag.first, drag.last)..=max(drag.first, drag.last) {
    @bars[bar] = drag.before[bar]
  }

  @set_bars(drag.first, to, not drag.before[drag.first])
}

pub fn Row.switch_voice(edit self, gene: Gene) {
  claim @bars == old @bars
  claim every other in 0..gene_count {
    (@voices[other] != old @voices[other]) == (other == gene and not old @is_only_voice(gene))
  }

  if not @is_only_voice(gene) { @voices[gene] = not @voices[gene] }
}

pub type RowEdit = set_bars(Bar, Bar, Bool) | drag_to(Drag, Bar) | switch_voice(Gene)

fn Row.apply(edit self, change: RowEdit) {
  match change {
    :set_bars(one, other, is_on) => @set_bars(one, other, is_on)
    :drag_to(drag, to) => @drag_to(drag, to)
    :switch_voice(gene) => @switch_voice(gene)
  }
}

pub type Piece { pub name: Text, pub tempo: Tempo, pub readonly rows: List<Row> }
  claim @rows.size <= max_rows
  // Each row is for a different creature.
  // allow(slow-guard): there are at most six.
  claim every later in 0..@rows.size {
    every earlier in 0..later { @rows[earlier].singer != @rows[later].singer }
  }

pub Piece is Json

pub type RowRefusal = gone | has_a_row | full

pub fn Piece.new(name: Str) -> Piece {
  claim result.name == name and result.tempo == 120 and result.rows.is_empty()

  Piece { name, tempo: 120, rows: [] }
}

pub fn Piece.has_row_for(self, singer: Tag) -> Bool { @rows.any(row => row.singer == singer) }

// `kept` has the creatures in the nest. A row whose creature was lost with an earlier nest isn't
// shown, so it gives up its place here. The new row goes at `place`, or last if there are too few.
pub fn Piece.add_row(edit self, row: Row, place: Size, kept: [Tag]) {
  spec shown = (old @rows).filter(other => kept.has(other.singer))
  claim succeeds == (kept.has(row.singer) and not old @has_row_for(row.singer) and shown.size < 6)
  claim if succeeds {
    at = min(place, shown.size)
    @rows == shown[..at] + [row] + shown[at..]
  }

  claim if fails { identical(self, old self) }

  var rows = @rows.filter(other => kept.has(other.singer))
  if not kept.has(row.singer) { fail RowRefusal.gone }
  if @has_row_for(row.singer) { fail RowRefusal.has_a_row }
  if rows.size == max_rows { fail RowRefusal.full }
  rows.insert(min(place, rows.size), row)
  @rows = rows
}

pub fn Piece.remove_row(edit self, singer: Tag) {
  claim @rows == (old @rows).filter(row => row.singer != singer)
  claim @name == old @name and @tempo == old @tempo

  @rows.retain(row => row.singer != singer)
}

pub fn Piece.edit_row(edit self, singer: Tag, change: RowEdit) {
  claim changes_only(singer, old @rows, @rows)

  for edit row in @rows {
    if row.singer == singer { row.apply(change) }
  }
}

// Every row keeps its place and its creature, and only this singer's may differ.
spec fn changes_only(singer: Tag, before: [Row], after: [Row]) -> Bool {
  before.size == after.size and every at, was in before {
    after[at].singer == was.singer and (was.singer == singer or after[at] == was)
  }
}
