import ./samples { chase, holding, rivals, saga, wired }
import ./wild
import ./wiring { Hands }

// The slow and obvious way, which grows the egg again for every hold.
fn plain_tips(life: Life) -> List<Tip> {
  var found = List<Tip>()
  for beat in life.touches.size..life.last_beat() {
    for gene in 0..gene_count {
      touches = List.filled_by(beat, earlier => growth.hands_at(life.touches, earlier))
        + List.filled(4, holding(gene, life.mixes[beat][gene]))
      song = growth.grow(life.wiring, touches).song() else continue
      if song != (life.song() else continue) { found.push(Tip { beat, gene, song }) }
    }
  }

  found
}

test "the stronger of two rivals is sensitive until it has won" {
  found = tips(growth.grow(rivals(), []))
  expect found.map(tip => (tip.beat, tip.gene)) == [(0, 0), (1, 0)]
  expect repertoire(rivals()).map(song => song.mixes)
    == [[[7, 0, 0, 0, 0, 0, 0, 0]], [[0, 6, 0, 0, 0, 0, 0, 0]]]
}

test "a wiring with one song has no sensitive moment" {
  expect tips(growth.grow(wired([3, 5], []), [])).is_empty()
  expect repertoire(wired([3, 5], [])).size == 1
}

test "a phrase can be tipped into a chord" {
  found = tips(growth.grow(chase(), []))
  expect found.map(tip => (tip.beat, tip.gene)) == [(1, 0), (2, 1), (3, 0), (4, 1)]
  expect found.all(tip => tip.song.mixes == [[1, 1, 0, 0, 0, 0, 0, 0]])
}

test "a wild egg's moments are those that growing it again would find" {
  touches = List.filled(each(0, 5), holding(2, 6))
  life = growth.grow(wild.find(each(0..6)), touches)
  expect tips(life) == plain_tips(life)
}

test "any wiring's moments are those that growing it again would find" (
  wiring: Wiring,
  touches: List<Hands>,
) {
  life = growth.grow(wiring, touches)
  expect tips(life) == plain_tips(life)
}

test "a hold isn't offered if the tape would run out before its song" {
  both_down: Hands = [0, 0, none, none, none, none, none, none]
  touches = List.filled(each(385..394), both_down)
  life = growth.grow(rivals(), touches)
  expect tips(life) == plain_tips(life)
}

// These figures were worked out apart from this program, by growing the egg again for every hold.
test "a long song has its own moments, and isn't one of them itself" {
  found = tips(growth.grow(saga, []))
  expect [14, 12].map(beats => found.count(tip => tip.song.mixes.size == beats)) == [461, 74]
  expect found.size == 461 + 74 and found.last()?.beat == 346
  expect repertoire(saga).map(song => song.mixes.size) == [297, 14, 12]
}

test "a short song can be tipped into all of a long one" {
  life = growth.grow(saga, List.filled(4, holding(4, 0)))
  expect tips(life) == plain_tips(life)
  expect tips(life).any(tip => tip.song.mixes.size == 297)
}
