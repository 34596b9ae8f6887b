import random as generator

import ../tests/networks { lawn, yes_no }
import ./network { Network }
import ./variable { Variable }

const differs = [0.0, 1.0, 1.0, 0.0]

test "one attempt explains many symptoms that each need a rare fault" {
  var variables = List<Variable>()
  symptoms = List.filled_by(50, n => "symptom {n}")
  for n, symptom in symptoms {
    variables.push(yes_no("fault {n}", [], [1e-9]))
    variables.push(yes_no("damage {n}", ["fault {n}"], [0.0, 0.5]))
    variables.push(yes_no(symptom, ["damage {n}", "damage {(n + 1) % 50}"], [0.0, 0.9, 0.9, 0.99]))
  }

  var observed = List<(Str, Str)>(), rng = generator.new(1)
  for symptom in symptoms { observed.push((symptom, "yes")) }
  scenario = Scenario(Network(variables), observed)
  states = find(scenario, 1, () => rng.float())
  for position, node in scenario.network.nodes {
    expect node.chances(states)[states[position]] > 0.0
  }
}

test "a cause is found even if its chance is the smallest float" {
  network = Network([yes_no("fault", [], [5e-324]), yes_no("alarm", ["fault"], [0.0, 1.0])])
  expect find(Scenario(network, observed: [("alarm", "yes")]), 1, () => 0.9) == [1, 1]
}

test "values that a table rules out are refused, unless its variable is forced" {
  dry = [("sprinkler", "no"), ("rain", "no")]
  expect find(Scenario(lawn(), dry + [("wet", "yes")]), 1, () => 0.5) fails ImpossibleValues {}
  expect find(Scenario(lawn(), dry, forced: [("wet", "yes")]), 1, () => 0.5) == [1, 0, 0, 1]
}

test "a choice that leaves no way to go on is taken back" {
  // The alarm needs a fault, but that only shows once both of the paths between them are closed.
  network = Network([
    yes_no("fault", [], [1e-9]),
    yes_no("heat", ["fault"], [0.0, 1.0]),
    yes_no("smoke", ["fault"], [0.0, 1.0]),
    yes_no("alarm", ["heat", "smoke"], [0.0, 1.0, 1.0, 1.0]),
  ])

  expect find(Scenario(network, observed: [("alarm", "yes")]), 1, () => 0.1) == [1, 1, 1, 1]
}

test "after a dead end, the next attempt gives rare states an even chance" {
  // Without the fault, the coins have to differ and also match, which only shows after a later
  // choice.
  network = Network([
    yes_no("fault", [], [1e-9]),
    yes_no("a", [], [0.5]),
    yes_no("b", [], [0.5]),
    yes_no("differ", ["a", "b"], differs),
    yes_no("match", ["fault", "a", "b"], [1.0, 0.0, 0.0, 1.0, 1.0, 1.0, 1.0, 1.0]),
  ])

  scenario = Scenario(network, observed: [("differ", "yes"), ("match", "yes")])
  expect find(scenario, 1, () => 0.6) fails NoCaseFound { attempts: 1 }
  expect find(scenario, 2, () => 0.6) == [1, 1, 0, 1, 1]
}

test "the search gives up on three coins that all have to differ" {
  network = Network([
    yes_no("a", [], [0.5]),
    yes_no("b", [], [0.5]),
    yes_no("c", [], [0.5]),
    yes_no("ab", ["a", "b"], differs),
    yes_no("bc", ["b", "c"], differs),
    yes_no("ca", ["c", "a"], differs),
  ])

  var rng = generator.new(1)
  scenario = Scenario(network, observed: [("ab", "yes"), ("bc", "yes"), ("ca", "yes")])
  expect find(scenario, 20, () => rng.float()) fails NoCaseFound { attempts: 20 }
}
