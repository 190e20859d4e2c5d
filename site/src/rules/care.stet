// What a grown creature needs, which is food and quiet. Neglect silences it, but never harms it.
import json { Json }

// The meters are fine enough that every rate below is a whole number for each millisecond.
pub const full = 1_200_000
pub type Meter = Int where 0 <= it <= full

const meal = full * 35 / 100
pub const enough_to_sing = full / 10
pub const enough_to_cross = full / 2
const cost_of_an_egg = full * 40 / 100

// Food lasts twenty minutes, or five of singing. Rest lasts five minutes of someone else's noise,
// or half that of singing, and comes back in a minute of quiet.
pub table Activity | food_rate: Int | rest_rate: Int {
  resting          | -1             | 20
  listening        | -1             | -4
  singing          | -4             | -8
}

// A hatchling is hungry and tired.
pub data Care is Json { food: Meter = full * 30 / 100, rest: Meter = full * 40 / 100 }

pub fn Care.after(self, activity: Activity, milliseconds: Size) -> Care {
  // Time never feeds a creature, and only quiet rests it.
  claim result.food <= @food
  claim if activity == :resting { result.rest >= @rest } else { result.rest <= @rest }
  claim if activity == :resting and milliseconds >= 60_000 { result.rest == full }

  // Food lasts 20 minutes, or 5 of singing. Rest comes back in 1, and lasts 5, or 2.5 of singing.
  // `whole` is the change in this time to a meter that lasts one minute.
  spec whole = milliseconds * full / 60_000
  claim result.food == max(@food - whole / if activity == :singing { 5 } else { 20 }, 0)
  claim result.rest == match activity {
    :resting => min(@rest + whole, full)
    :listening => max(@rest - whole / 5, 0)
    :singing => max(@rest - whole * 2 / 5, 0)
  }

  Care {
    food: (@food + activity.food_rate * milliseconds).clamp(0, full),
    rest: (@rest + activity.rest_rate * milliseconds).clamp(0, full),
  }
}

// Pays what's still owed for time that was counted as listening, but was spent singing.
pub fn Care.after_joining_in(self, milliseconds: Size) -> Care {
  (sung, heard) = (Activity.singing, Activity.listening)
  Care {
    food: max(@food + (sung.food_rate - heard.food_rate) * milliseconds, 0),
    rest: max(@rest + (sung.rest_rate - heard.rest_rate) * milliseconds, 0),
  }
}

// The two payments come to just what the singing costs.
pub proof fn joining_in_costs_as_singing(care: Care, milliseconds: Size) {
  spec listened = care.after(:listening, milliseconds)
  claim listened.after_joining_in(milliseconds) == care.after(:singing, milliseconds)
}

pub fn Care.is_full(self) -> Bool { @food > full * 95 / 100 }

pub fn Care.fed(self) -> Care {
  claim result.rest == @rest and (result.food > @food or result.food == full)

  Care { food: min(@food + meal, full), rest: @rest }
}

pub fn Care.is_hungry(self) -> Bool { @food < enough_to_cross }

pub fn Care.is_tired(self) -> Bool { @rest < enough_to_cross }

pub fn Care.can_cross(self) -> Bool {
  claim result == (@food * 2 >= full and @rest * 2 >= full)

  not @is_hungry() and not @is_tired()
}

pub fn Care.can_start_singing(self) -> Bool {
  claim result == (@food * 10 >= full and @rest * 10 >= full)

  min(@food, @rest) >= enough_to_sing
}

pub fn Care.is_spent(self) -> Bool {
  claim result == (@food == 0 or @rest == 0)

  min(@food, @rest) == 0
}

pub fn Care.after_crossing(self) -> Care {
  proved require @can_cross()
  claim percent(result.food) == percent(@food) - 40 and percent(result.rest) == percent(@rest) - 40

  Care { food: @food - cost_of_an_egg, rest: @rest - cost_of_an_egg }
}

// This rounds down, so a meter that reads 50 really has enough for crossing.
pub fn percent(meter: Meter) -> Int {
  claim result * full <= meter * 100 < (result + 1) * full

  meter * 100 / full
}

// However long it was neglected, a minute of quiet and two meals make a creature ready to cross.
pub proof fn neglect_can_be_mended(care: Care) {
  claim care.after(:resting, 60_000).fed().fed().can_cross()
}

test "noise wears a creature out, singing does so faster, and quiet restores it" {
  fresh = Care { food: full, rest: full }
  expect fresh.after(:listening, 60_000) == Care { food: full * 95 / 100, rest: full * 80 / 100 }
  expect fresh.after(:singing, 60_000) == Care { food: full * 80 / 100, rest: full * 60 / 100 }
  expect percent(Care {}.after(:resting, 6000).rest) == 50
  expect fresh.after(:resting, 1 << 56) == Care { food: 0, rest: full }
}

test "a hatchling needs both a meal and some quiet before it can be crossed" {
  expect not Care {}.fed().can_cross() and not Care {}.after(:resting, 6000).can_cross()
  expect Care {}.fed().after(:resting, 6000).can_cross()
}
