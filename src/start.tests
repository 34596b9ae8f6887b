import random as generator

import ../tests/networks { Numbers, lawn, yes_no }
import ./network { Network }
import ./variable { Variable }

const differs = [0.0, 1.0, 1.0, 0.0]

test "one attempt explains many symptoms that each need a rare fault" {
  var variables = List<Variable>()
  symptoms = List.filled_by(50, n => "symptom {n}")
  for n, symptom in symptoms {
    variables.push(yes_no("fault {n}", [], [1e-9]))
    variables.push(yes_no("damage {n}", ["fault {n}"], [0.0, 0.5]))
    variables.push(yes_no(symptom, ["damage {n}", "damage {(n + 1) % 50}"], [0.0, 0.9, 0.9, 0.99]))
  }

  var observed = List<(Str, Str)>(), rng = generator.new(1)
  for symptom in symptoms { observed.push((symptom, "yes")) }
  scenario = Scenario(Network(variables), observed)
  states = find(scenario, 1, () => rng.float())
  for position, node in scenario.network.nodes {
    expect node.chances(states)[states[position]] > 0.0
  }
}

test "a cause is found even if its chance is the smallest float" {
  network = Network([yes_no("fault", [], [5e-324]), yes_no("alarm", ["fault"], [0.0, 1.0])])
  expect find(Scenario(network, observed: [("alarm", "yes")]), 1, () => 0.9) == [1, 1]
}

test "values that a table rules out are refused, unless its variable is forced" {
  dry = [("sprinkler", "no"), ("rain", "no")]
  expect find(Scenario(lawn(), dry + [("wet", "yes")]), 1, () => 0.5) fails ImpossibleValues {}
  expect find(Scenario(lawn(), dry, forced: [("wet", "yes")]), 1, () => 0.5) == [1, 0, 0, 1]
}

test "a dead end leads to another attempt" {
  // Two copies of a coin can't both be "no", but that only shows once the coin is chosen.
  network = Network([
    yes_no("coin", [], [0.5]),
    yes_no("left", ["coin"], [0.0, 1.0]),
    yes_no("right", ["coin"], [0.0, 1.0]),
    yes_no("either", ["left", "right"], [0.0, 1.0, 1.0, 1.0]),
  ])

  scenario = Scenario(network, observed: [("either", "yes")])
  var numbers = Numbers { left: [0.1, 0.9, 0.5, 0.5] }
  expect find(scenario, 1, () => 0.1) fails NoCaseFound { attempts: 1 }
  expect find(scenario, 2, () => numbers.next()) == [1, 1, 1, 1]
}

test "the search gives up on three coins that all have to differ" {
  network = Network([
    yes_no("a", [], [0.5]),
    yes_no("b", [], [0.5]),
    yes_no("c", [], [0.5]),
    yes_no("ab", ["a", "b"], differs),
    yes_no("bc", ["b", "c"], differs),
    yes_no("ca", ["c", "a"], differs),
  ])

  var rng = generator.new(1)
  scenario = Scenario(network, observed: [("ab", "yes"), ("bc", "yes"), ("ca", "yes")])
  expect find(scenario, 20, () => rng.float()) fails NoCaseFound { attempts: 20 }
}
