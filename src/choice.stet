// Turns one of the user's random numbers into a state.

// The source of random numbers gave one that isn't at least 0 and less than 1.
pub data BadRandomNumber { value: F64 }

pub BadRandomNumber is Shown {
  fn text(self) -> Text {
    "the random number {@value} isn't at least 0 and less than 1"
  }
}

// Divides the range from 0 to 1 among the states, in order and in proportion to their weights, and
// returns the state whose part holds `number`. At least one weight has to be positive.
pub fn choose(weights: [F64], number: F64) -> Size fails BadRandomNumber {
  claim fails == not (0.0 <= number < 1.0)
  claim if succeeds { result < weights.size and weights[result] > 0.0 }

  if not 0.0 <= number < 1.0 { fail BadRandomNumber { value: number } }

  target = number * weights.sum()
  var reached = 0.0
  for state, weight in weights {
    reached += weight
    if target < reached and weight > 0.0 { return state }
  }

  // If the total is among the very smallest floats, the target can round up to it.
  weights.find_last_where(weight => weight > 0.0) else panic("some state has a positive weight")
}

// Chooses by the weights' logarithms, of which `heaviest` is the largest and has to be finite. It
// overwrites them to save an allocation, and it's inline since a call slows a chain by 2%.
pub inline fn choose_by_logs(edit weights: [F64], heaviest: F64, number: F64) -> Size
    fails BadRandomNumber {
  claim if succeeds { result < weights.size and (old weights)[result].is_finite() }

  for edit weight in weights {
    weight = if weight.is_finite() { (weight - heaviest).exp() } else { 0.0 }
  }

  choose(weights, number)
}
