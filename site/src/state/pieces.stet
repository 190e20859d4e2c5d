// The listener's pieces, which are saved in the browser, and the one that's on the stage.
import page
import unicode
import widgets/toasts

import ../rules/cast { Performer }
import ../rules/nest { Tag }
import ../rules/piece { Piece, Row, RowEdit, RowRefusal, max_rows }
import ../rules/tempo { Tempo }
import ./home
import ./saves

pub live all = saves.pieces.value.pieces
pub live is_full = saves.pieces.value.is_full()

// Each tab has its own choice. Until it makes one, or once that's deleted, it shows the first
// piece.
var choice: Text? = none

pub live chosen_id: Text? = if @choice is some(id) and @all.has(id) {
  id
} else {
  @all.keys().first()
}

pub live chosen: Piece? = if @chosen_id is some(id) { @all.get(id) } else { none }

// Rows whose creatures are missing are hidden and not removed, since after a crash the nest may
// only be late in coming back.
pub live performers = cast.of(@chosen?.rows else [], home.kept)

pub fn choose(id: Text) { @choice = id }

pub fn make() {
  id = page.uuid()
  if saves.pieces.change(playbill => playbill.add(id)) { choose(id) }
}

pub fn delete(id: Text) { saves.pieces.change(playbill => playbill.delete(id)) }

// Edits the latest save of a piece, unless another tab has deleted it.
fn revise<E>(id: Text, make_change: pure fn(edit Piece) fails E) fails E {
  saves.pieces.change(playbill => {
    var revised = playbill.pieces.get(id) else return
    make_change(edit revised)
    playbill.replace(id, revised)
  })
}

pub fn rename(id: Text, name: Str) { revise(id, it => it.name = unicode.trim(name)) }

pub fn set_tempo(id: Text, tempo: Tempo) { revise(id, it => it.tempo = tempo) }

table explain(refusal: RowRefusal) -> Str {
  :gone      => "That creature has left the nest."
  :has_a_row => "That creature has a row in the piece already."
  :full      => "The piece has six rows already."
}

pub fn add_row(id: Text, row: Row, place: Size = max_rows) {
  if not @all.has(id) {
    toasts.show("That piece has been deleted.", kind: :error)
    return
  }

  kept = home.kept.map(it => it.tag())
  revise(id, it => it.add_row(row, place, kept)) catch refusal {
    toasts.show(explain(refusal), kind: :error)
  }
}

pub action remove_row(id: Text, performer: Performer, place: Size) {
  overlap if running

  revise(id, it => it.remove_row(performer.row.singer))
  if await toasts.show_with_button("{performer.name}'s row was removed.", "Undo") {
    add_row(id, performer.row, place: place)
  }
}

pub fn edit_row(id: Text, singer: Tag, change: RowEdit) {
  revise(id, it => it.edit_row(singer, change))
}

pub fn count_with(singer: Tag) -> Size { saves.pieces.value.count_pieces_with(singer) }

pub fn remove_rows_of(singer: Tag) {
  if count_with(singer) > 0 {
    saves.pieces.change(playbill => playbill.remove_rows_of(singer))
  }
}
