// The groups that are suggested, and what a chain does with them.

import random { Rng }

import causes { ChainOptions, Network, Scenario, Variable, gibbs, suggest_groups }
import ./support/chains { chain }
import ./support/model { Problem, state_in }
import ./support/networks { alarm, faults, two_faults }
import ./support/samples { expect_chances }
import ./support/variables { yes_no }

fn in_order(groups: [List<Text>]) -> List<List<Text>> {
  groups.map(names => names.sorted()).sorted()
}

test "two faults with the same symptoms are suggested once" {
  expect in_order(suggest_groups(two_faults().scenario())) == [["f", "g"]]
}

// Lauritzen and Spiegelhalter's chest clinic, in which "either" is a logic gate.
fn clinic() -> Problem {
  variables: List<Variable> = [
    yes_no("trip", [], [0.01]),
    yes_no("smoking", [], [0.5]),
    yes_no("tuberculosis", ["trip"], [0.01, 0.05]),
    yes_no("cancer", ["smoking"], [0.01, 0.1]),
    yes_no("bronchitis", ["smoking"], [0.3, 0.6]),
    yes_no("either", ["tuberculosis", "cancer"], [0.0, 1.0, 1.0, 1.0]),
    yes_no("X-ray", ["either"], [0.05, 0.98]),
    yes_no("breathless", ["bronchitis", "either"], [0.1, 0.7, 0.8, 0.9]),
  ]

  Problem { variables, observed: [("X-ray", "yes"), ("breathless", "yes")] }
}

test "the suggested groups get a chain past a logic gate, which still gives the warning" {
  scenario = clinic().scenario()
  groups = suggest_groups(scenario)
  expect in_order(groups) == in_order([
    ["trip", "tuberculosis"],
    ["smoking", "cancer"],
    ["smoking", "bronchitis"],
    ["tuberculosis", "cancer", "either"],
    ["bronchitis", "either"],
  ])

  (sample, warning) = chain(scenario, each(0..10), ChainOptions { groups })
  expect_chances(sample, [("tuberculosis", 0.114), ("cancer", 0.621), ("bronchitis", 0.682)])
  expect (try warning).variables == ["either"]
}

test "forcing the gate leaves it and its loose causes out of the groups" {
  problem = Problem { ..clinic(), forced: [("either", "yes")] }
  expect in_order(suggest_groups(problem.scenario())) == [["bronchitis", "smoking"]]

  all_eight = problem.variables.map(variable => variable.name)
  (sample, warning) = chain(problem.scenario(), each(0..10), ChainOptions { groups: [all_eight] })
  expect_chances(sample, [("tuberculosis", 0.010), ("cancer", 0.057), ("bronchitis", 0.513)])
  expect warning is none
}

fn nine_faults() -> Network {
  Network(faults(9).map(name => yes_no(name, [], [1e-6])) + [alarm(faults(9))])
}

test "nine faults behind one alarm are suggested in pairs, and share the blame" {
  scenario = Scenario(nine_faults(), observed: [("alarm", "yes")])
  groups = suggest_groups(scenario)
  expect groups.size == 36 and in_order(groups) == pairs_of(faults(9))

  (sample, _) = chain(scenario, each(0..10), ChainOptions { groups })
  for name in faults(9) { expect_chances(sample, [(name, 1.0 / 9.0)]) }
}

test "once one of them is ruled out, the other eight are one group" {
  scenario = Scenario(nine_faults(), observed: [("alarm", "yes"), ("fault 8", "no")])
  groups = suggest_groups(scenario)
  expect in_order(groups) == [faults(8)]

  (sample, _) = chain(scenario, each(0..10), ChainOptions { groups })
  for name in faults(8) { expect_chances(sample, [(name, 1.0 / 8.0)]) }
}

fn pairs_of(names: [Text]) -> List<List<Text>> {
  names.flat_map(first => names.filter(second => first < second).map(second => {
    pair: List<Text> = [first, second]
    pair
  }))
}

fn Problem.combinations(self, names: [Text]) -> Int {
  var count = 1
  for variable in @variables {
    if names.has(variable.name) { count *= variable.states.size }
  }

  count
}

// Follows README.md's three steps just as they're written.
fn Problem.expected_groups(self) -> List<List<Text>> {
  given = Map.of_pairs(@observed + @forced)
  var candidates = List<List<Text>>()
  for variable in @variables {
    if state_in(@forced, variable) is not none or @is_loose(variable) { continue }
    family = ([variable.name] + variable.parents).filter(name => not given.has(name))
    candidates += if @combinations(family) <= 256 { [family] } else { pairs_of(family) }
  }

  var kept = in_order(candidates.filter(names => names.size >= 2 and @combinations(names) <= 256))
  kept.dedup()
  kept.filter(inner => not kept.any(outer => outer != inner and inner.all(name => outer.has(name))))
}

// Only the shape matters here. Families and pairs fall on both sides of 256 combinations.
fn wide_problem(edit rng: Rng) -> Problem {
  var problem = Problem { variables: [] }
  for n in 0..rng.below(12) {
    name = "v{n}"
    size = [1, 2, 2, 2, 4, 16, 17][rng.below(7)]
    parents = rng.sample(problem.variables, rng.below(4)).map(parent => parent.name)
    table = List.filled(problem.combinations(parents), List.filled(size, 1.0 / F64(size)))
    states = List.filled_by(size, state => "s{state}")
    problem.variables.push(Variable { name, states, parents, table })
    if rng.chance(0.3) { problem.observed.push((name, "s0")) }
    if rng.chance(0.1) { problem.forced.push((name, "s0")) }
  }

  rng.shuffle(edit problem.variables)
  problem
}

test "suggested groups follow their rules, never vary, and are never refused" {
  var rng = random.new(each(0..300))
  problem = wide_problem(edit rng)
  groups = suggest_groups(problem.scenario())
  expect in_order(groups) == problem.expected_groups()
  expect suggest_groups(problem.scenario()) == groups

  options = ChainOptions { burn_in: 0, groups }
  expect gibbs(problem.scenario(), 1, () => rng.float(), options) succeeds
}
