// Networks that several tests use.

import causes { Variable }
import ./model { Problem, owned }
import ./variables { yes_no }

// The lawn from Russell and Norvig's textbook. Its one zero is that grass doesn't get wet by
// itself.
pub fn lawn(observed: [(Str, Str)] = [], forced: [(Str, Str)] = []) -> Problem {
  variables: List<Variable> = [
    yes_no("cloudy", [], [0.5]),
    yes_no("sprinkler", ["cloudy"], [0.5, 0.1]),
    yes_no("rain", ["cloudy"], [0.2, 0.8]),
    yes_no("wet", ["sprinkler", "rain"], [0.0, 0.9, 0.9, 0.99]),
  ]

  Problem { variables, observed: owned(observed), forced: owned(forced) }
}

// A fault has 2,001 sensors, of which 1,001 say "yes". The chance of that is far too small for a
// float, but all except one cancel out, and leave the fault with a chance of 0.8.
pub fn many_sensors() -> Problem {
  var problem = Problem { variables: [] }
  for n in 0..2_001 {
    problem.variables.push(yes_no("sensor {n}", ["fault"], [0.2, 0.8]))
    problem.observed.push(("sensor {n}", if n % 2 == 0 { "yes" } else { "no" }))
  }

  problem.variables.push(yes_no("fault", [], [0.5]))
  problem
}

// Either of two rare faults explains four symptoms, and they're equally likely. An outage has a
// chance of 0.8 with f and 0.1 without, so its exact chance is 0.45.
pub fn two_faults(symptom_chances: [F64] = [0.001, 0.9, 0.9, 0.9]) -> Problem {
  var problem = Problem { variables: ["f", "g"].map(name => yes_no(name, [], [1e-5])) }
  problem.variables.push(yes_no("outage", ["f"], [0.1, 0.8]))
  for symptom in ["heat", "noise", "smell", "smoke"] {
    problem.variables.push(yes_no(symptom, ["f", "g"], symptom_chances))
    problem.observed.push((symptom, "yes"))
  }

  problem
}

pub fn faults(count: Size) -> List<Text> { List.filled_by(count, n => "fault {n}") }

// An alarm is "yes" exactly when any of the faults is.
pub fn alarm(faults: List<Text>) -> Variable {
  yes_no("alarm", faults, [0.0] + List.filled(2.pow(faults.size) - 1, 1.0))
}

// Half of all customers are parents, who are far likelier to have each of twenty habits.
pub fn customers() -> Problem {
  habits = List.filled_by(20, n => yes_no("habit {n}", ["parent"], [0.1, 0.9]))
  Problem { variables: [yes_no("parent", [], [0.5])] + habits }
}

const differs = [0.0, 1.0, 1.0, 0.0]

// Without the rare fault, two coins have to differ and also match. A search only finds that out
// after a later choice, so it reaches a dead end. `others` come between the fault and the coins.
pub fn hidden_fault(others: [Variable] = []) -> Problem {
  variables = [yes_no("fault", [], [1e-9])] + others + [
    yes_no("a", [], [0.5]),
    yes_no("b", [], [0.5]),
    yes_no("differ", ["a", "b"], differs),
    yes_no("match", ["fault", "a", "b"], [1.0, 0.0, 0.0, 1.0, 1.0, 1.0, 1.0, 1.0]),
  ]

  Problem { variables, observed: [("differ", "yes"), ("match", "yes")] }
}

// Three coins all have to differ. That's impossible, but no one table shows it.
pub fn three_different_coins() -> Problem {
  variables: List<Variable> = [
    yes_no("a", [], [0.5]),
    yes_no("b", [], [0.5]),
    yes_no("c", [], [0.5]),
    yes_no("ab", ["a", "b"], differs),
    yes_no("bc", ["b", "c"], differs),
    yes_no("ca", ["c", "a"], differs),
  ]

  Problem { variables, observed: [("ab", "yes"), ("bc", "yes"), ("ca", "yes")] }
}
