import sim

import ./samples { chase, holding, older_link, rainy_waltz, wired }

test "a link grows just the same levels" (wiring: Wiring, touches: List<Hands>) {
  life = growth.grow(wiring, touches)
  received = read(write(life)) else panic("it can't be read")
  expect received.wiring == wiring and received.mixes == life.mixes
}

test "a link with a whole tape of touches opens the same growth" {
  life = growth.grow(chase(), List.filled(tape_length, each(holding(7, 7), [7; 8])))
  expect read(write(life)) == life
}

test "a damaged link is refused" {
  whole = codec.from_base64(encode(growth.grow(chase(), []))) else panic("it isn't base64")
  expect read("") is none and read("not a link!") is none
  expect read(codec.base64_url(whole[..71])) is none
  expect read(codec.base64_url(whole[..71] + [103])) is none

  // These are half a touch, a touch past the end of the tape, and one on an adult.
  for extra in [[0][..], [255, 255][..], [1, 64][..]] {
    expect read(codec.base64_url(whole + extra.map(byte => u8(byte)))) is none
  }
}

test "no touches in a link can cause a panic" (wiring: Wiring, extra: List<u8>) {
  whole = codec.from_base64(encode(growth.grow(wiring, []))) else panic("it isn't base64")
  life = read(codec.base64_url(whole + extra)) else return
  expect life.wiring == wiring
}

test "a link is refused wherever it's cut" (wiring: Wiring, touches: List<Hands>) {
  whole = write(growth.grow(wiring, touches))
  expect read(whole[..Sim.below(whole.size)]) is none
}

test "no changed character gives another growth" (wiring: Wiring, touches: List<Hands>, to: Char) {
  whole = write(growth.grow(wiring, touches))
  at = Sim.below(whole.size)
  received = read("{whole[..at]}{to}{whole[at + 1..]}")
  expect received is none or received == read(whole)
}

test "a link is refused at every length but its own, with touches or without" {
  life = each(rainy_waltz(), growth.grow(samples.bora(), []))
  whole = write(life)
  expect read(whole) == life
  for size in 0..whole.size { expect read(whole[..size]) is none }
}

test "a link with any one character changed to any other is refused" {
  whole = write(rainy_waltz())
  for at in 0..whole.size {
    for to in 0..=255 {
      changed = "{whole[..at]}{Char(u8(to))}{whole[at + 1..]}"
      expect changed == whole or read(changed) is none
    }
  }
}

test "a link that's too long for any seal is refused" {
  expect read(write(rainy_waltz()) + "A".repeat(65_536)) is none
}

// The seal was worked out apart from this program.
test "a link that has been sent goes on opening, with a seal or from before there were any" {
  expect read(older_link) == rainy_waltz()
  expect read("zzAGsLnGtS{older_link}") == rainy_waltz()
}

// These two numbers are all that an older link's first two characters depend on.
test "no older link is taken for one that needs a seal" {
  for urge in -99..=99 {
    for weight in -2..=2 {
      life = growth.grow(wired([Urge(urge)], [(0, Weight(weight), 0)]), [])
      expect read(encode(life)) == life
    }
  }
}
