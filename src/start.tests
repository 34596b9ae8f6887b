import random as generator

import ../tests/support/builders { add_tangle }
import ../tests/support/model { Problem }
import ../tests/support/networks { hidden_fault, lawn, three_different_coins }
import ../tests/support/numbers { Numbers }
import ../tests/support/variables { yes_no }
import ./network { Network }
import ./variable { Variable }

test "one attempt explains many symptoms that each need a rare fault" {
  var variables = List<Variable>()
  symptoms = List.filled_by(50, n => "symptom {n}")
  for n, symptom in symptoms {
    variables.push(yes_no("fault {n}", [], [1e-9]))
    variables.push(yes_no("damage {n}", ["fault {n}"], [0.0, 0.5]))
    variables.push(yes_no(symptom, ["damage {n}", "damage {(n + 1) % 50}"], [0.0, 0.9, 0.9, 0.99]))
  }

  var observed = List<(Str, Str)>(), rng = generator.new(1)
  for symptom in symptoms { observed.push((symptom, "yes")) }
  scenario = Scenario(Network(variables), observed)
  states = find(scenario, 1, () => rng.float())
  for position, node in scenario.network.nodes {
    expect node.chances(states)[states[position]] > 0.0
  }
}

test "a cause is found even if its chance is the smallest float" {
  network = Network([yes_no("fault", [], [5e-324]), yes_no("alarm", ["fault"], [0.0, 1.0])])
  expect find(Scenario(network, observed: [("alarm", "yes")]), 1, () => 0.9) == [1, 1]
}

test "values that a table rules out are refused, unless its variable is forced" {
  dry = [("sprinkler", "no"), ("rain", "no")]
  expect find(lawn(dry + [("wet", "yes")]).scenario(), 1, () => 0.5) fails ImpossibleValues {}
  expect find(lawn(dry, forced: [("wet", "yes")]).scenario(), 1, () => 0.5) == [1, 0, 0, 1]
}

test "a choice that leaves no way to go on is taken back" {
  // The alarm needs a fault, but that only shows once both of the paths between them are closed.
  network = Network([
    yes_no("fault", [], [1e-9]),
    yes_no("heat", ["fault"], [0.0, 1.0]),
    yes_no("smoke", ["fault"], [0.0, 1.0]),
    yes_no("alarm", ["heat", "smoke"], [0.0, 1.0, 1.0, 1.0]),
  ])

  expect find(Scenario(network, observed: [("alarm", "yes")]), 1, () => 0.1) == [1, 1, 1, 1]
}

test "taking a choice back reopens a variable that it narrowed twice" {
  // Without the fault the level isn't high. Then the gauge rules out low, and the bell the rest.
  network = Network([
    yes_no("fault", [], [1e-9]),
    Variable {
      name: "level",
      states: ["low", "middle", "high"],
      parents: ["fault"],
      table: [[0.5, 0.5, 0.0], [0.0, 0.0, 1.0]],
    },
    yes_no("gauge", ["fault", "level"], [0.0, 1.0, 1.0, 1.0, 1.0, 1.0]),
    yes_no("bell", ["fault", "level"], [1.0, 0.0, 1.0, 1.0, 1.0, 1.0]),
  ])

  scenario = Scenario(network, observed: [("gauge", "yes"), ("bell", "yes")])
  expect find(scenario, 1, () => 0.1) == [1, 2, 1, 1]
}

test "evidence is followed back through several tables to show that it's impossible" {
  network = Network([
    yes_no("fire", [], [0.5]),
    yes_no("heat", ["fire"], [0.0, 1.0]),
    yes_no("smoke", ["fire"], [0.0, 1.0]),
    yes_no("heat alarm", ["heat"], [0.0, 1.0]),
    yes_no("smoke alarm", ["smoke"], [0.0, 1.0]),
  ])

  scenario = Scenario(network, observed: [("heat alarm", "yes"), ("smoke alarm", "no")])
  expect find(scenario, 1, () => 0.5) fails ImpossibleValues {}
}

// Searches as a chain does where looking ahead isn't affordable.
fn only_search<E>(scenario: Scenario, attempts: Count, random: fn() -> F64 fails E) -> List<Size>? {
  candidates = find_candidates(scenario) else fail ImpossibleValues {}
  search(scenario, candidates, attempts, _ => false, random)
}

test "after a dead end, the choices that led to it give rare states an even chance" {
  expect only_search(hidden_fault().scenario(), 1, () => 0.6) is none
  expect only_search(hidden_fault().scenario(), 2, () => 0.6) == [1, 1, 0, 1, 1]

  // A dead end takes three numbers, so here it's the third attempt that draws the fault.
  var numbers = Numbers { left: List.filled(6, 0.4) + List.filled(3, 0.6) }
  expect only_search(hidden_fault().scenario(), 3, () => numbers.next()) == [1, 1, 0, 1, 1]
}

test "the search gives up on three coins that all have to differ, and looking ahead refuses them" {
  var rng = generator.new(1)
  expect only_search(three_different_coins().scenario(), 20, () => rng.float()) is none
  expect find(
    three_different_coins().scenario(),
    each(2, 20),
    () => rng.float(),
  ) fails ImpossibleValues {}
}

test "after a dead end, other choices are kept unless their parents changed" {
  scenario =
    hidden_fault([yes_no("coin", [], [0.5]), yes_no("leak", ["fault"], [1e-9, 0.9])]).scenario()
  expect scenario.network.nodes.first_items(4).map(node => node.variable.name)
    == ["fault", "coin", "leak", "a"]

  // The first attempt takes five numbers, and the second would change the coin if it drew it.
  var numbers = Numbers { left: List.filled(5, 0.4) + List.filled(5, 0.6) }
  expect (try only_search(scenario, 2, () => numbers.next()))[..3] == [1, 0, 1]
}

test "a search that's soon over isn't cut short to look ahead in a large knot" {
  var problem = Problem { variables: [] }
  add_tangle(edit problem, dial_count: each(7, 8))
  problem.variables += hidden_fault().variables
  problem.observed += hidden_fault().observed
  scenario = problem.scenario()

  var rng = generator.new(each(0..5)), same_rng = copy rng
  expect only_search(scenario, 1_000, () => rng.float())
    == find(scenario, 1_000, () => same_rng.float())
}
