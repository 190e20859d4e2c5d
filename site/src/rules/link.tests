import sim

import ./samples { chase, holding }

test "a link grows just the same levels" (wiring: Wiring, touches: List<Hands>) {
  life = growth.grow(wiring, touches)
  received = read(write(life)) else panic("it can't be read")
  expect received.wiring == wiring and received.mixes == life.mixes
}

test "so does one for a whole tape of touches" {
  life = growth.grow(chase(), List.filled(tape_length, holding(7, 7)))
  expect read(write(life)) == life
}

test "a damaged link is refused" {
  whole = codec.from_base64(write(growth.grow(chase(), []))) else panic("it isn't base64")
  expect read("") is none and read("not a link!") is none
  expect read(codec.base64_url(whole[..71])) is none
  expect read(codec.base64_url(whole[..71] + [103])) is none

  // These are half a touch, a touch past the end of the tape, and one on an adult.
  for extra in [[0][..], [255, 255][..], [1, 64][..]] {
    expect read(codec.base64_url(whole + extra.map(byte => u8(byte)))) is none
  }
}

test "no touches in a link can cause a panic" (wiring: Wiring, extra: List<u8>) {
  whole = codec.from_base64(write(growth.grow(wiring, []))) else panic("it isn't base64")
  life = read(codec.base64_url(whole + extra)) else return
  expect life.wiring == wiring
}

test "a link is refused wherever it's cut" (wiring: Wiring, touches: List<Hands>) {
  whole = write(growth.grow(wiring, touches))
  expect read(whole[..Sim.below(whole.size)]) is none
}

test "no changed character gives another growth" (wiring: Wiring, touches: List<Hands>, to: Char) {
  whole = write(growth.grow(wiring, touches))
  at = Sim.below(whole.size)
  received = read("{whole[..at]}{to}{whole[at + 1..]}")
  expect received is none or received == read(whole)
}
