// Networks and random numbers that several tests use.

import ../causes { Network, Scenario, Variable }

// Returns a variable that's "no" or "yes", from the chance of "yes" in each row.
pub fn yes_no(name: Str, parents: List<Text>, chances: [F64]) -> Variable {
  Variable { name, states: ["no", "yes"], parents, table: chances.map(yes => [1.0 - yes, yes]) }
}

// The lawn from Russell and Norvig's textbook. Its one zero is that grass doesn't get wet by
// itself.
pub fn lawn() -> Network {
  Network([
    yes_no("cloudy", [], [0.5]),
    yes_no("sprinkler", ["cloudy"], [0.5, 0.1]),
    yes_no("rain", ["cloudy"], [0.2, 0.8]),
    yes_no("wet", ["sprinkler", "rain"], [0.0, 0.9, 0.9, 0.99]),
  ])
}

// A fault has 2,001 sensors, of which 1,001 say "yes". The chance of that is far too small for a
// float, but all except one cancel out, and leave the fault with a chance of 0.8.
pub fn many_sensors() -> Scenario {
  names = List.filled_by(2_001, n => "sensor {n}")
  sensors = names.map(name => yes_no(name, ["fault"], [0.2, 0.8]))
  var observed = List<(Str, Str)>()
  for n, name in names {
    observed.push((name, if n % 2 == 0 { "yes" } else { "no" }))
  }

  Scenario(Network(sensors + [yes_no("fault", [], [0.5])]), observed)
}

pub data OutOfNumbers {}

// Random numbers that a test has chosen.
pub data Numbers { left: List<F64> }

pub fn Numbers.next(edit self) -> F64 {
  if @left.is_empty() { fail OutOfNumbers {} }
  @left.remove(0)
}
