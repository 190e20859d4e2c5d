// Names and descriptions of songs and creatures. The same song or wiring always gets the same name.
import unicode

import ./breeding { Lineage }
import ./care { Care }
import ./growth { Song }
import ./wiring { Inputs, Wiring }

const moods: List<Str> = [
  "Amber", "Velvet", "Drowsy", "Copper", "Tidal", "Paper", "Moonlit", "Mossy", "Breezy", "Hollow",
  "Golden", "Rainy", "Crooked", "Silver", "Smoky", "Orchard", "Winter", "Harbor", "Clockwork",
  "Feather", "Midnight", "Honey", "Thistle", "Glass", "Ember", "Willow", "Lunar", "Pebble",
  "Indigo", "Meadow", "Attic", "Cinnamon", "Foggy", "Marble", "Sunday", "Juniper", "Coral",
]

const first_sounds: List<Str> = [
  "Bo", "Mi", "Lu", "Ta", "Fe", "Zu", "Pi", "No", "Wi", "Ko", "Su", "Da", "Ro", "Vi", "Ju", "Ha",
  "Qui",
]

const last_sounds: List<Str> = [
  "mo", "ra", "bble", "ffin", "lo", "ki", "na", "dge", "po", "zzle", "mble", "sha", "bo",
]

// Stirs numbers into one that's never negative, for choosing names and looks.
fn stir(numbers: [Int]) -> Int {
  var stirred = 7
  for number in numbers { stirred = (stirred * 8191 + number).floor_mod(1_000_003) }
  stirred
}

pub fn gene_number(inputs: Inputs) -> Int {
  stir(inputs.weights.map(weight => Int(weight)) + [Int(inputs.urge), 0])
}

table form(beats: Int) -> Str {
  1                 => "Chord"
  2                 => "Trill"
  3 or 6 or 9 or 12 => "Waltz"
  4..=11            => "Jig"
  13..=23           => "Round"
  else              => "Ballad"
}

// Two songs of one egg may come to the same title here, so a page shows the one in their SongList.
pub fn song_title(song: Song) -> Text {
  number = stir(song.mixes.flat_map(mix => mix.map(level => Int(level))))
  "{moods[number % moods.size]} {form(song.mixes.size)}"
}

pub fn song_shape(song: Song) -> Text {
  if song.mixes.size == 1 { "a held chord" } else { "a phrase of {song.mixes.size} beats" }
}

pub fn egg_name(wiring: Wiring) -> Text {
  number = stir(wiring.genes.map(gene_number))
  "{first_sounds[number % first_sounds.size]}{last_sounds[number % last_sounds.size]}"
}

pub fn descent(lineage: Lineage) -> Text {
  if lineage.is_gift { return "A gift from a link" }
  if lineage.parents.is_empty() { return "Found in the wild" }
  "Child of {lineage.parents.join(" and ")}, generation {lineage.generation}"
}

pub fn condition(needs: Care) -> Str {
  match (needs.is_hungry(), needs.is_tired()) {
    (true, true) => "Needs food and quiet"
    (true, false) => "Needs food"
    (false, true) => "Needs quiet"
    (false, false) => "Ready to cross"
  }
}

// A name that's taken gets a number, as in "Miki 2".
pub fn unused(name: Str, taken: [Text]) -> Text {
  claim not taken.has(result)

  var free: Text = name, number = 1
  while taken.has(free) {
    number += 1
    free = "{name} {number}"
  }

  free
}

expect unused("Miki", ["Bolo"]) == "Miki" and unused("Miki", ["Miki 2", "Miki"]) == "Miki 3"

// A disk allows 255 bytes, and a browser needs some of those for endings such as " (1).crdownload".
const longest_file_stem = 200

// A browser drops the dots and spaces that a file's name starts with, even the dot of ".wav".
pub fn sound_file(name: Str) -> Text {
  claim result.ends_with(".wav") and result.size <= 204 and not result.starts_with(".")

  var stem = unicode.trim(name)
  while stem.strip_prefix(".") is some(rest) { stem = unicode.trim(rest) }
  "{if stem.is_empty() { "Untitled" } else { stem.first_bytes(longest_file_stem) }}.wav"
}

expect sound_file("Op. 1.") == "Op. 1..wav" and sound_file(". .\u{3000}.") == "Untitled.wav"
expect sound_file(".".repeat(300) + " and so on") == "and so on.wav"
