// Each gene shapes one part of the body, and plays one voice.
import ./wiring { Gene }

pub table Part | label: Str | voice: Str | color: Literal {
  belly        | "Belly"    | "bass"     | "#ff7a6b"
  feet         | "Feet"     | "drum"     | "#ffa552"
  tail         | "Tail"     | "marimba"  | "#f7d354"
  wings        | "Wings"    | "strings"  | "#9bdc6a"
  throat       | "Throat"   | "choir"    | "#4fd8c0"
  ears         | "Ears"     | "harp"     | "#5fb8ff"
  crest        | "Crest"    | "flute"    | "#a996ff"
  lantern      | "Lantern"  | "bell"     | "#ff8fd0"
}

pub fn of(gene: Gene) -> Part { Part.all[gene] }

pub fn Part.gene(self) -> Gene { Int(self) }
