// Eggs, adults, and how two adults' wiring is combined.
import json { Json }

import ./growth { Life, Song }
import ./wiring { Hands, Wiring, gene_count }

// A wild egg has no parents' names, and nor has a gift, which came in a link.
pub data Lineage is Json { parents: List<Text> = [], generation: Int = 1, is_gift: Bool = false }

// An egg has no place for a touch, or for a fader's level. Each one starts from silence.
pub data Egg is Json { name: Text, wiring: Wiring, lineage: Lineage = Lineage {} }

// All that's needed to grow an adult again, beat for beat.
pub type Adult { pub readonly wiring: Wiring, pub readonly touches: List<Hands> }
  claim growth.grow(@wiring, @touches).song_start is not none

pub Adult is Json

pub fn Adult.of(wiring: Wiring, touches: [Hands]) -> Adult? {
  claim if result is some(adult) { adult.wiring == wiring and adult.touches == touches }
  claim (result is none) == (growth.grow(wiring, touches).song_start is none)

  if growth.grow(wiring, touches).song_start is none { return none }
  Adult { wiring, touches }
}

pub fn Adult.life(self) -> Life {
  claim result.wiring == @wiring and result.touches == @touches and result.song_start is not none

  growth.grow(@wiring, @touches)
}

pub fn Adult.song(self) -> Song { @life().song() else panic("an adult has a song") }

// Two growths of one egg that came to the same song made the same creature.
pub fn Adult.is_same_as(self, other: Adult) -> Bool {
  claim result == (@wiring == other.wiring and growth.sings_ending_of(@life(), other.life()))

  proof growth.one_round_is_one_song(@life(), other.life())
  @wiring == other.wiring and @life().song() == other.life().song()
}

pub type Parent = first | second

// Which parent each gene comes from.
pub type Picks = [Parent; 8]

// A gene is inherited whole, with its urge and all the connections into it.
pub fn cross(first: Adult, second: Adult, picks: Picks) -> Wiring {
  claim every gene in 0..gene_count {
    result.genes[gene]
      == if picks[gene] == :first { first.wiring.genes[gene] } else { second.wiring.genes[gene] }
  }

  var child = copy first.wiring
  for gene in 0..gene_count {
    if picks[gene] == :second { child.genes[gene] = second.wiring.genes[gene] }
  }

  child
}

// Had the parents been touched in any other way, their child would be just the same.
pub proof fn touches_leave_no_trace(
  first: Adult,
  second: Adult,
  first_twin: Adult,
  second_twin: Adult,
  picks: Picks,
) {
  require first.wiring == first_twin.wiring and second.wiring == second_twin.wiring
  claim cross(first, second, picks) == cross(first_twin, second_twin, picks)
}
