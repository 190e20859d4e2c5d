// All of a listener's pieces, each under an id of its own, in the order that they were made.
import json { Json }

import ./names
import ./nest { Tag }
import ./piece { Piece }

pub const max_pieces = 12

pub type Playbill { pub readonly pieces: Map<Text, Piece> }
  claim @pieces.size <= max_pieces
  // No piece is lost unless it's deleted.
  claim every method except [delete] {
    every id, _ in old @pieces { @pieces.has(id) }
  }

pub Playbill is Json

pub fn Playbill.new() -> Playbill { Playbill { pieces: Map() } }

pub fn Playbill.is_full(self) -> Bool { @pieces.size == max_pieces }

// Makes an empty piece, and returns false if there's no room for it.
pub fn Playbill.add(edit self, id: Text) -> Bool {
  claim result == (old @pieces.size < 12 and not (old @pieces).has(id))
  claim @pieces.size == old @pieces.size + if result { 1 } else { 0 }
  claim if result {
    @pieces.get(id) is some(made) and made.tempo == 120 and made.rows.is_empty()
  }

  claim every other, piece in old @pieces { @pieces.get(other) == piece }

  if @is_full() or @pieces.has(id) { return false }
  @pieces[id] = Piece(names.unused("Untitled", @pieces.map((_, piece) => piece.name)))
  true
}

pub fn Playbill.delete(edit self, id: Text) {
  claim not @pieces.has(id)
  claim every other, piece in old @pieces { other == id or @pieces.get(other) == piece }

  @pieces.retain((other, _) => other != id)
}

// A piece that has been deleted meanwhile stays deleted.
pub fn Playbill.replace(edit self, id: Text, take piece: Piece) {
  claim if (old @pieces).has(id) { @pieces.get(id) == piece } else { identical(self, old self) }
  claim every other, was in old @pieces { other == id or @pieces.get(other) == was }

  if @pieces.has(id) { @pieces[id] = piece }
}

pub fn Playbill.count_pieces_with(self, singer: Tag) -> Size {
  @pieces.count((_, piece) => piece.has_row_for(singer))
}

// A creature that's released leaves every piece, and the rest of each is as it was.
pub fn Playbill.remove_rows_of(edit self, singer: Tag) {
  claim every id, was in old @pieces {
    @pieces.get(id) is some(piece)
      and piece.rows == was.rows.filter(row => row.singer != singer)
      and piece.name == was.name
      and piece.tempo == was.tempo
  }

  for _, edit piece in @pieces { piece.remove_row(singer) }
}
