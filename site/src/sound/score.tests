import ../rules/samples { given, jumble, miki }

test "in a piece, a voice is heard as it comes in, and then keeps its rhythm from the bar" {
  // Miki's Belly stays at 7, and the bass has the rhythm x..x..x.
  bass = [given(miki(), [1, 2, 4], without: [1, 2, 3, 4, 5, 6, 7])]
  beats = List.filled_by(40, at => Beat(at + 1))
  expect beats.filter(beat => not piece_notes(bass, beat).is_empty())
    == [1, 4, 7, 9, 12, 15, 25, 28, 31]
  expect beats.filter(beat => piece_notes(bass, beat).any(note => note.length == 1.0)) == [1, 25]
}

test "the rows that are singing blend as a choir does, and one that's waiting turns nobody down" {
  (first, second) = (given(miki(), [1, 2]), given(jumble(), [2]))
  expect piece_notes([first, second], 1) == notes(silence, [7, 7, 0, 6, 2, 7, 0, 3], 0)
  expect piece_notes([first, second], 9) == together([
    notes(first.levels_at(8), [7, 7, 0, 7, 1, 7, 0, 2], 0),
    notes(silence, [3, 0, 1, 6, 0, 6, 1, 0], 0),
  ])
}
