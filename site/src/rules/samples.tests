// The wirings, touches and creatures that the tests share. Some wirings are small enough to work
// out by hand, and three grow for a very long time.
import ./breeding { Adult, Lineage }
import ./cast { Performer }
import ./growth { Life }
import ./nest { Creature }
import ./piece { Row }
import ./starters
import ./wiring { Gene, Hands, Inputs, Level, Mix, Urge, Weight, Wiring, hands_off, silence }

// Each link is (source, weight, the gene that it pushes).
pub fn wired(urges: [Urge], links: [(Gene, Weight, Gene)]) -> Wiring {
  var genes = [Inputs { urge: 0, weights: [0; 8] }; 8]
  for gene, urge in urges { genes[gene].urge = urge }
  for (source, weight, gene) in links { genes[gene].weights[source] = weight }
  Wiring { genes }
}

pub fn holding(gene: Gene, level: Level) -> Hands {
  var hands = hands_off
  hands[gene] = level
  hands
}

// Gene 0 raises gene 1, which suppresses it in turn. Their levels go 00, 10, 21, 12, 01, 10.
pub fn chase() -> Wiring { wired([3, 0], [(0, 1, 1), (1, -2, 0)]) }

// Two genes suppress each other. Left alone, gene 0 wins and they settle at 7 and 0. If gene 0 is
// held down while gene 1 climbs, they settle at 0 and 6.
pub fn rivals() -> Wiring { wired([7, 6], [(0, -2, 1), (1, -2, 0)]) }

// Three genes keep themselves where they're put, so this egg has a chord for every first touch.
pub fn memory() -> Wiring { wired([], [(0, 1, 0), (1, 1, 1), (2, 1, 2)]) }

// Puts those three at the digits of a number, in base 8.
pub fn chord_touch(number: Int) -> Hands {
  [number % 8, number / 8 % 8, number / 64, none, none, none, none, none]
}

// The child that has Miki's Belly, Wings and Lantern, and Zubo's other five genes.
pub fn bora() -> Wiring {
  var child = copy starters.third
  for gene in [0, 3, 7] { child.genes[gene] = starters.first.genes[gene] }
  child
}

// Random wirings settle too soon to try the far end of the tape, so these came from a long search.
// This one is adult at beat 374, which repeats beat 38, so its song is 336 beats long.
pub const epic = Wiring {
  genes: [
    Inputs { urge: -2, weights: [0, 2, 0, 0, 0, -2, 2, 0] },
    Inputs { urge: -13, weights: [0, 0, 2, 0, 2, 1, 0, 0] },
    Inputs { urge: 8, weights: [0, -1, 0, -1, 0, 1, 0, 0] },
    Inputs { urge: 4, weights: [2, -1, 0, 0, 0, -1, 0, 0] },
    Inputs { urge: 11, weights: [0, 0, 0, -1, 0, 1, -2, 0] },
    Inputs { urge: 15, weights: [0, 0, 0, 0, -2, 0, -1, 0] },
    Inputs { urge: 8, weights: [0, 0, 2, 0, -1, -2, 0, 0] },
    Inputs { urge: 1, weights: [0, 0, 0, 0, 2, 0, -1, 0] },
  ],
}

// This one's song is 297 beats long, and single holds tip it into songs of 14 and 12.
pub const saga = Wiring {
  genes: [
    Inputs { urge: 7, weights: [0, -2, -1, 0, 0, 2, 0, 0] },
    Inputs { urge: -1, weights: [1, 0, 0, 0, 1, 0, 0, -1] },
    Inputs { urge: -18, weights: [0, 2, 0, 0, 0, 2, 2, 0] },
    Inputs { urge: -7, weights: [0, 1, 2, 0, 0, 0, 0, 0] },
    Inputs { urge: 15, weights: [0, -2, 0, 0, 0, -2, 1, 0] },
    Inputs { urge: 18, weights: [-2, 0, -1, 0, 0, 0, 0, -1] },
    Inputs { urge: -7, weights: [0, 0, 0, 0, 2, 0, 0, 1] },
    Inputs { urge: 3, weights: [0, 1, 0, 0, 0, 0, -1, 0] },
  ],
}

// This one would first repeat at beat 413, which is past the end of the tape.
pub const wanderer = Wiring {
  genes: [
    Inputs { urge: -10, weights: [0, 0, 0, 1, 0, 1, 0, 2] },
    Inputs { urge: -4, weights: [0, 0, 2, -1, 1, 0, 0, 0] },
    Inputs { urge: 10, weights: [0, 0, 0, -1, -1, 0, 0, 0] },
    Inputs { urge: -4, weights: [-1, 2, 0, 0, 0, 0, 0, 1] },
    Inputs { urge: 17, weights: [-2, -1, 0, 0, 0, 0, -1, 0] },
    Inputs { urge: 10, weights: [2, 0, -2, 0, 0, 0, 0, -2] },
    Inputs { urge: 3, weights: [0, 0, -1, -1, 0, 0, 0, 2] },
    Inputs { urge: 6, weights: [-2, 0, 0, 0, 0, 0, 1, 0] },
  ],
}

// Miki's growth with its Crest held from beat 11 to beat 15.
pub fn rainy_waltz() -> Life {
  crest = growth.grow(starters.first, []).mixes[11][6]
  growth.grow(starters.first, List.filled(11, hands_off) + List.filled(4, holding(6, crest)))
}

pub fn creature(name: Str, wiring: Wiring, touches: [Hands]) -> Creature {
  adult = Adult.of(wiring, touches) else panic("it should be adult")
  Creature { id: 1, name, adult, lineage: Lineage {} }
}

pub fn miki() -> Creature { creature("Miki", starters.first, rainy_waltz().touches) }

pub fn jumble() -> Creature { creature("Jumble", starters.second, []) }

// A creature with its row in a piece. These bars count from 1, as they do on the page.
pub fn given(singer: Creature, bars: [Int], without: [Gene] = []) -> Performer {
  var row = Row(singer.tag())
  for bar in bars { row.set_bars(bar - 1, bar - 1, true) }
  for gene in without { row.switch_voice(gene) }
  cast.of([row], [singer])[0]
}

// A link to Rainy Waltz, from before links had a seal.
pub const older_link = "amRlY2RkZGNkW2VkZGRmZWRkZWJkZGRkZWZkemRkYmRkYmRja2RkZGRkY2NlYGVlZGRkZGRkYWRkZmJkZmRkXmRkZGZmY2RkAvADMANwA7A"

// The mixes from beat 0 to `last`, each worked out from the one before, with no use of a Life.
pub fn plain_mixes(wiring: Wiring, touches: [Hands], last: Size) -> List<Mix> {
  var mixes: List<Mix> = [silence]
  for beat in 0..last {
    mixes.push(wiring.step(mixes[beat], touches.get(beat) else hands_off))
  }

  mixes
}
