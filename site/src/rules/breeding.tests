import ./samples { chase, holding, rivals }

fn adult(wiring: Wiring, touches: [Hands]) -> Adult {
  Adult.of(wiring, touches) else panic("it never settled")
}

test "a child has each gene's connections from the parent that was picked" {
  var picks: Picks = [:first; 8]
  picks[1] = :second
  child = cross(adult(chase(), []), adult(rivals(), []), picks)
  expect child == samples.wired([3, 6], [(1, -2, 0), (0, -2, 1)])
}

test "the child of two tipped parents grows the song that they would have grown alone" {
  tipped = adult(rivals(), List.filled(4, holding(0, 0)))
  child = growth.grow(cross(tipped, tipped, [:second; 8]), [])
  expect child.song() != tipped.life().song() and child.song() == adult(rivals(), []).life().song()
}

test "a growth that never repeated isn't an adult, even if a saved file says so" {
  endless = List.filled(growth.tape_length, holding(0, 3))
  expect Adult.of(chase(), endless) is none
  saved = json.encode(adult(chase(), []))
  expect json.try_decode<Adult>(saved) is not none
  expect json.try_decode<Adult>(saved.replace(`"touches":[]`, `"touches":` + json.encode(endless)))
    is none
}
