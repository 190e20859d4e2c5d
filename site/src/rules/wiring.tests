import ./samples { chase, holding, wired }

test "a fader climbs one notch a beat, and stops at its target" {
  wiring = wired([2, 9, -4], [])
  expect wiring.step(silence, hands_off) == [1, 1, 0, 0, 0, 0, 0, 0]
  expect wiring.step([2, 7, 3, 1, 0, 0, 0, 0], hands_off) == [2, 7, 2, 0, 0, 0, 0, 0]
}

test "genes raise and suppress one another, all at once" {
  expect chase().step([1, 0, 0, 0, 0, 0, 0, 0], hands_off) == [2, 1, 0, 0, 0, 0, 0, 0]
  expect chase().step([2, 1, 0, 0, 0, 0, 0, 0], hands_off) == [1, 2, 0, 0, 0, 0, 0, 0]
}

test "a held fader goes where it's held, and pushes the others from the next beat" {
  held = chase().step(silence, holding(0, 6))
  expect held == [6, 0, 0, 0, 0, 0, 0, 0]
  expect chase().step(held, hands_off) == [5, 1, 0, 0, 0, 0, 0, 0]
}
