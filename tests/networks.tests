// Networks and random numbers that several tests use.

import ../causes { Network, Scenario, Variable }

// Returns a variable that's "no" or "yes", from the chance of "yes" in each row.
pub fn yes_no(name: Str, parents: List<Text>, chances: [F64]) -> Variable {
  Variable { name, states: ["no", "yes"], parents, table: chances.map(yes => [1.0 - yes, yes]) }
}

// The lawn from Russell and Norvig's textbook. Its one zero is that grass doesn't get wet by
// itself.
pub fn lawn() -> Network {
  Network([
    yes_no("cloudy", [], [0.5]),
    yes_no("sprinkler", ["cloudy"], [0.5, 0.1]),
    yes_no("rain", ["cloudy"], [0.2, 0.8]),
    yes_no("wet", ["sprinkler", "rain"], [0.0, 0.9, 0.9, 0.99]),
  ])
}

// A fault has 2,001 sensors, of which 1,001 say "yes". The chance of that is far too small for a
// float, but all except one cancel out, and leave the fault with a chance of 0.8.
pub fn many_sensors() -> Scenario {
  names = List.filled_by(2_001, n => "sensor {n}")
  sensors = names.map(name => yes_no(name, ["fault"], [0.2, 0.8]))
  var observed = List<(Str, Str)>()
  for n, name in names {
    observed.push((name, if n % 2 == 0 { "yes" } else { "no" }))
  }

  Scenario(Network(sensors + [yes_no("fault", [], [0.5])]), observed)
}

// Either of two rare faults explains four symptoms, and they're equally likely. An outage has a
// chance of 0.8 with f and 0.1 without, so its exact chance is 0.45.
pub fn two_faults(symptom_chances: [F64] = [0.001, 0.9, 0.9, 0.9]) -> Scenario {
  var variables: List<Variable> = [
    yes_no("f", [], [1e-5]),
    yes_no("g", [], [1e-5]),
    yes_no("outage", ["f"], [0.1, 0.8]),
  ]
  var observed = List<(Str, Str)>()
  for symptom in ["heat", "noise", "smell", "smoke"] {
    variables.push(yes_no(symptom, ["f", "g"], symptom_chances))
    observed.push((symptom, "yes"))
  }

  Scenario(Network(variables), observed)
}

pub fn faults(count: Size) -> List<Text> { List.filled_by(count, n => "fault {n}") }

// An alarm is "yes" exactly when any of the faults is.
pub fn alarm(faults: List<Text>) -> Variable {
  yes_no("alarm", faults, [0.0] + List.filled(2.pow(faults.size) - 1, 1.0))
}

// Half of all customers are parents, who are far likelier to have each of twenty habits.
pub fn customers() -> List<Variable> {
  habits = List.filled_by(20, n => yes_no("habit {n}", ["parent"], [0.1, 0.9]))
  [yes_no("parent", [], [0.5])] + habits
}

const differs = [0.0, 1.0, 1.0, 0.0]

// Without the rare fault, two coins have to differ and also match. A search only finds that out
// after a later choice, so it reaches a dead end. `others` come between the fault and the coins.
pub fn hidden_fault(others: [Variable] = []) -> Scenario {
  network = Network(
    [yes_no("fault", [], [1e-9])] + others + [
      yes_no("a", [], [0.5]),
      yes_no("b", [], [0.5]),
      yes_no("differ", ["a", "b"], differs),
      yes_no("match", ["fault", "a", "b"], [1.0, 0.0, 0.0, 1.0, 1.0, 1.0, 1.0, 1.0]),
    ]
  )

  Scenario(network, observed: [("differ", "yes"), ("match", "yes")])
}

// Three coins all have to differ. That's impossible, but no one table shows it.
pub fn three_different_coins() -> Scenario {
  network = Network([
    yes_no("a", [], [0.5]),
    yes_no("b", [], [0.5]),
    yes_no("c", [], [0.5]),
    yes_no("ab", ["a", "b"], differs),
    yes_no("bc", ["b", "c"], differs),
    yes_no("ca", ["c", "a"], differs),
  ])

  Scenario(network, observed: [("ab", "yes"), ("bc", "yes"), ("ca", "yes")])
}

pub data OutOfNumbers {}

// Random numbers that a test has chosen.
pub data Numbers { left: List<F64> }

pub fn Numbers.next(edit self) -> F64 {
  if @left.is_empty() { fail OutOfNumbers {} }
  @left.remove(0)
}
