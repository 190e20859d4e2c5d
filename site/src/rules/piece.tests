import ./starters

fn tag(id: Int) -> Tag { Tag { id, kept_at: 0, wiring: starters.first } }

fn tags(ids: [Int]) -> List<Tag> { ids.map(id => tag(id)) }

fn piece_for(ids: [Int]) -> Piece {
  var piece = Piece("Lullaby")
  for id in ids { piece.add_row(Row(tag(id)), max_rows, tags(ids)) }
  piece
}

fn singers(piece: Piece) -> List<Int> { piece.rows.map(row => row.singer.id) }

test "a row ends with its last bar that's on, and a stroke can go either way" {
  var row = Row(tag(1))
  expect row.last_beat() == 0
  row.set_bars(31, 2, true)
  expect row.last_beat() == 256 and not row.sings_on(16) and row.sings_on(17)
  row.set_bars(4, 31, false)
  expect row.last_beat() == 32
}

test "the last voice can't be switched off" {
  var row = Row(tag(1))
  for gene in 0..gene_count { row.switch_voice(gene) }
  expect row.voices == [false, false, false, false, false, false, false, true]
  row.switch_voice(0)
  row.switch_voice(7)
  expect row.voices == [true, false, false, false, false, false, false, false]
}

test "a row is refused for a seventh creature, for one that has a row, and for one that has gone" {
  var piece = piece_for([1, 2, 3, 4, 5, 6])
  kept = tags([1, 2, 3, 4, 5, 6, 7])
  expect piece.add_row(Row(tag(7)), 0, kept) fails :full
  piece.remove_row(tag(2))
  expect piece.add_row(Row(tag(3)), 0, kept) fails :has_a_row
  expect piece.add_row(Row(tag(8)), 0, kept) fails :gone
  piece.add_row(Row(tag(7)), 1, kept)
  expect singers(piece) == [1, 7, 3, 4, 5, 6]
}

test "the rows of creatures that were lost don't fill a piece" {
  var piece = piece_for([1, 2, 3, 4, 5, 6])
  piece.add_row(Row(tag(7)), max_rows, tags([2, 7]))
  expect singers(piece) == [2, 7]
}

test "a saved piece is refused if it breaks a rule" {
  saved = json.encode(piece_for([1, 2]))
  expect json.try_decode<Piece>(saved) == piece_for([1, 2])
  (sound, damaged) = each(
    (`"id":2`, `"id":1`),
    (`"tempo":120`, `"tempo":241`),
    (`"tempo":120`, `"tempo":49`),
    ("true", "false"),
    (`"bars":[false,`, `"bars":[`),
  )
  expect saved.contains(sound) and json.try_decode<Piece>(saved.replace(sound, damaged)) is none
}
