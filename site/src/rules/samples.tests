// Wirings that are small enough to work out by hand.
import ./wiring { Gene, Hands, Inputs, Level, Urge, Weight, Wiring, hands_off }

// Each link is (source, weight, the gene that it pushes).
pub fn wired(urges: [Urge], links: [(Gene, Weight, Gene)]) -> Wiring {
  var genes = [Inputs { urge: 0, weights: [0; 8] }; 8]
  for gene, urge in urges { genes[gene].urge = urge }
  for (source, weight, gene) in links { genes[gene].weights[source] = weight }
  Wiring { genes }
}

pub fn holding(gene: Gene, level: Level) -> Hands {
  var hands = hands_off
  hands[gene] = level
  hands
}

// Gene 0 raises gene 1, which suppresses it in turn. Their levels go 00, 10, 21, 12, 01, 10.
pub fn chase() -> Wiring { wired([3, 0], [(0, 1, 1), (1, -2, 0)]) }

// Two genes suppress each other. Left alone, gene 0 wins and they settle at 7 and 0. If gene 0 is
// held down while gene 1 climbs, they settle at 0 and 6.
pub fn rivals() -> Wiring { wired([7, 6], [(0, -2, 1), (1, -2, 0)]) }
