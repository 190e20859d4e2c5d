// A growth as a short text, for a link. Only the wiring and the touches are sent, since the levels
// follow from them.
import codec

import ./growth { Life, tape_length }
import ./seal
import ./wiring { Hands, Inputs, Urge, Weight, Wiring, gene_count, hands_off }

// A gene takes a byte for its urge and one for each weight, with this added so that none is
// negative.
const offset = 100
const gene_size = 9
const wiring_size = gene_size * gene_count

pub fn write(life: Life) -> Text {
  // The seal never refuses a link that's whole.
  claim seal.is_marked(result) and seal.remove(result) == some(encode(life).bytes)

  seal.add(encode(life))
}

// An older link has no seal, and is otherwise the same.
pub fn read(link: Str) -> Life? {
  decode(if seal.is_marked(link) { try seal.remove(link) } else { link.bytes })
}

// After the wiring, each held fader takes two bytes, which have its beat, its gene and its level.
fn encode(life: Life) -> Text {
  var bytes = List<u8>()
  for inputs in life.wiring.genes {
    bytes.push(u8(inputs.urge + offset))
    for weight in inputs.weights { bytes.push(u8(weight + offset)) }
  }

  for beat in 0..life.last_beat() {
    for gene, held in growth.hands_at(life.touches, beat) {
      if held is some(level) { bytes.put_be16(u16(beat * 64 + gene * 8 + level)) }
    }
  }

  codec.base64_url(bytes)
}

fn decode(text: [u8]) -> Life? {
  bytes = try codec.from_base64(text)
  if bytes.size < wiring_size { return none }
  wiring = try read_wiring(bytes[..wiring_size])
  life = growth.grow(wiring, try read_touches(bytes[wiring_size..]))

  // The desk can't record a touch on an adult, so a link that has one is damaged.
  if life.touches.size > life.last_beat() { return none }
  life
}

fn read_wiring(bytes: [u8]) -> Wiring? {
  var genes = [Inputs { urge: 0, weights: [0; 8] }; 8]
  for gene, edit inputs in genes {
    at = gene * gene_size
    inputs.urge = try Urge.of(Int(bytes[at]) - offset)
    for source, edit weight in inputs.weights {
      weight = try Weight.of(Int(bytes[at + 1 + source]) - offset)
    }
  }

  Wiring { genes }
}

fn read_touches(bytes: [u8]) -> List<Hands>? {
  var touches = List<Hands>()
  for at in 0..bytes.size by 2 {
    touch = Int(try bytes.be16(at))
    beat = touch / 64
    if beat >= tape_length { return none }
    while touches.size <= beat { touches.push(hands_off) }
    touches[beat][touch / 8 % 8] = touch % 8
  }

  touches
}

pub proof fn a_cut_link_is_refused(life: Life, cut: Str) {
  require write(life).starts_with(cut) and cut.size < write(life).size
  claim read(cut) is none
}

pub proof fn a_changed_link_is_no_other_growth(life: Life, changed: Str, at: Int) {
  require changed.size == write(life).size
  require every other in 0..changed.size { other == at or changed[other] == write(life)[other] }
  claim read(changed) is none or read(changed) == read(write(life))

  seal.shows_change(encode(life), changed, at)
}
