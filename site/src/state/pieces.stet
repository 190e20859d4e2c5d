// The listener's pieces, which are saved in the browser, and the one that's on the stage.
import page
import storage
import unicode

import ../rules/piece { Piece }
import ../rules/playbill { Playbill }
import ../rules/tempo { Tempo }

// This is kept where the nest is, and only a press saves it. It's a save of its own, so that damage
// to it costs nothing else.
live saved = storage.slot("pieces", Playbill(), area: :unsent)
pub live is_unreadable = @saved.is_unreadable
pub live all = @saved.value.pieces
pub live is_full = @saved.value.is_full()

// Each tab has its own choice. Until it makes one, or once that's deleted, it shows the first piece.
var choice: Text? = none

pub live chosen_id: Text? = if @choice is some(id) and @all.has(id) { id } else { @all.keys().first() }
pub live chosen: Piece? = if @chosen_id is some(id) { @all.get(id) } else { none }

pub fn choose(id: Text) { @choice = id }

pub fn make() {
  id = page.uuid()
  if @saved.change(playbill => playbill.add(id)) { choose(id) }
}

pub fn delete(id: Text) { @saved.change(playbill => playbill.delete(id)) }

// Edits the latest save of a piece, unless another tab has deleted it.
fn revise<E>(id: Text, make_change: pure fn(edit Piece) fails E) fails E {
  @saved.change(playbill => {
    var revised = playbill.pieces.get(id) else return
    make_change(edit revised)
    playbill.replace(id, revised)
  })
}

pub fn rename(id: Text, name: Str) { revise(id, it => it.name = unicode.trim(name)) }

pub fn set_tempo(id: Text, tempo: Tempo) { revise(id, it => it.tempo = tempo) }
