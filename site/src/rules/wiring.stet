// A creature's eight genes, the connections between them, and what one beat does to their faders.
import json { Json }

pub const gene_count = 8
pub const top_level = 7

pub type Gene = Int where 0 <= it < gene_count
pub type Level = Int where 0 <= it <= top_level

// Where all eight faders stand. This is an embryo's full state, as nothing else about it changes.
pub type Mix = [Level; 8]

// The level at which the listener holds each fader for one beat, or none if it's left alone.
pub type Hands = [Level?; 8]

pub const silence: Mix = [0; 8]
pub const hands_off: Hands = [none; 8]

// A positive weight raises a gene, a negative one suppresses it, and zero is no connection.
pub type Weight = Int where -2 <= it <= 2
pub type Urge = Int where -99 <= it <= 99

// All that acts on one gene: its own urge to rise, and a weight for each gene that pushes it.
pub data Inputs is Json { urge: Urge, weights: [Weight; 8] }

pub data Wiring is Json { genes: [Inputs; 8] }

// The level that a gene is being pushed toward, which may be beyond either end of its fader.
pub fn Inputs.target(self, mix: Mix) -> Int {
  claim result == @urge + range_list(0, gene_count).sum(source => @weights[source] * mix[source])

  var total: Int = @urge
  for source in 0..gene_count { total += @weights[source] * mix[source] }
  total
}

// A fader that's left alone moves one notch toward its target, unless it's at the end of its slot.
pub fn Inputs.next_level(self, level: Level, mix: Mix) -> Level {
  claim (result == level + 1) == (@target(mix) > level and level < top_level)
  claim (result == level - 1) == (@target(mix) < level and level > 0)
  claim level - 1 <= result <= level + 1

  @target(mix).clamp(max(level - 1, 0), min(level + 1, top_level))
}

// The mix one beat later. All the genes move at once, so each one reads the old mix.
pub fn Wiring.step(self, mix: Mix, hands: Hands) -> Mix {
  claim every gene in 0..gene_count {
    result[gene] == (hands[gene] else @genes[gene].next_level(mix[gene], mix))
  }

  var next = silence
  for gene in 0..gene_count {
    next[gene] = hands[gene] else @genes[gene].next_level(mix[gene], mix)
  }

  next
}
