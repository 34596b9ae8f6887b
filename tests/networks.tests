// Networks and random numbers that several tests use.

import ../causes { Network, Variable }

// Returns a variable that's "no" or "yes", from the chance of "yes" in each row.
pub fn yes_no(name: Str, parents: List<Text>, chances: [F64]) -> Variable {
  Variable { name, states: ["no", "yes"], parents, table: chances.map(yes => [1.0 - yes, yes]) }
}

// The lawn from Russell and Norvig's textbook. Its one zero is that grass doesn't get wet by
// itself.
pub fn lawn() -> Network {
  Network([
    yes_no("cloudy", [], [0.5]),
    yes_no("sprinkler", ["cloudy"], [0.5, 0.1]),
    yes_no("rain", ["cloudy"], [0.2, 0.8]),
    yes_no("wet", ["sprinkler", "rain"], [0.0, 0.9, 0.9, 0.99]),
  ])
}

pub data OutOfNumbers {}

// Random numbers that a test has chosen.
pub data Numbers { left: List<F64> }

pub fn Numbers.next(edit self) -> F64 {
  if @left.is_empty() { fail OutOfNumbers {} }
  @left.remove(0)
}
