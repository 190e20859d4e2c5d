// Wild eggs, which bring new wiring into the nest.
import random { Rng }

import ./growth
import ./moments { Tip }
import ./wiring { Inputs, Urge, Weight, Wiring, gene_count, top_level }

const weights: [Weight; 6] = [-2, -1, -1, 1, 1, 2]

// About one random wiring in twenty is lively, so this many tries all but never run out.
const most_tries = 400

pub fn find(seed: Int) -> Wiring {
  var rng = random.new(seed)
  for _ in 1..most_tries {
    wiring = random_wiring(edit rng)
    if is_lively(wiring) { return wiring }
  }

  random_wiring(edit rng)
}

fn random_wiring(edit rng: Rng) -> Wiring {
  var genes = [Inputs { urge: 0, weights: [0; 8] }; 8]
  for gene, edit inputs in genes {
    others = List.filled_by(gene_count, other => other).filter(other => other != gene)
    for source in rng.sample(others, rng.between(2, 3)) {
      inputs.weights[source] = weights[rng.below(weights.size)]
    }

    // The urge cancels the pushes when every fader is halfway up, which keeps the gene responsive.
    pushes = inputs.weights.sum(weight => Int(weight))
    inputs.urge = Urge(top_level * (1 - pushes) / 2 + rng.between(-1, 1))
  }

  Wiring { genes }
}

// A lively egg takes a while to settle, and has a few other songs in it. Its sensitive moments are
// rare enough to be worth waiting for, and one is long enough for a hand to catch.
fn is_lively(wiring: Wiring) -> Bool {
  life = growth.grow(wiring, [])
  if not 24 <= life.last_beat() <= 52 { return false }
  tips = moments.tips(life)
  tips.size <= 48 and has_wide_moment(tips) and 3 <= moments.repertoire(wiring).size <= 6
}

fn has_wide_moment(tips: [Tip]) -> Bool {
  tips.any(
    first => tips.count(tip => tip.gene == first.gene and first.beat <= tip.beat < first.beat + 3)
      == 3
  )
}

test "a wild egg is lively, and its seed always finds the same one" {
  seed = each(0..12)
  expect is_lively(find(seed))
  expect find(seed) == find(seed) and find(seed) != find(seed + 100)
}
