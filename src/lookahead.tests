import random as generator

import ../tests/support/builders { add_gate, random_problem }
import ../tests/support/model { Problem, state_in }
import ../tests/support/networks { three_different_coins }
import ../tests/support/numbers { Numbers }
import ../tests/support/variables { yes_no }
import ./clusters { find_clusters }

fn draw_from<E>(scenario: Scenario, random: fn() -> F64 fails E) -> List<Size>? {
  draw(scenario, find_clusters(scenario) else panic("it's within the limit"), random)
}

test "three coins can't all differ" {
  expect draw_from(three_different_coins().scenario(), () => 0.5) is none
}

test "a negative zero rules a state out, and the smallest float doesn't" {
  problem = Problem {
    variables: [yes_no("fault", [], [5e-324]), yes_no("alarm", ["fault"], [-0.0, 0.5])],
    observed: [("alarm", "yes")],
  }

  expect draw_from(problem.scenario(), () => 0.0) == [1, 1]
}

test "each variable is drawn by its table, from the states that a possible case can still have" (
  seed: u32,
) {
  var rng = generator.new(seed), numbers = Numbers { left: [] }
  var problem = random_problem(edit rng, has_zeros: rng.chance(0.5))
  for n in 0..rng.below(5) {
    add_gate(edit problem, edit rng, "gate {n}", observed_chance: 0.8)
  }

  scenario = problem.scenario()
  var possible = problem.possible_worlds()
  if possible.is_empty() {
    expect draw_from(scenario, () => numbers.next()) is none
    return
  }

  // Aim for any one possible case, by numbers that are near the ends of its states' shares.
  target = copy try rng.choice(possible)
  var expected = List<Size>()
  for node in scenario.network.nodes {
    (name, states) = (node.variable.name, node.variable.states)
    state = try states.find_where(own => target.get(name) == own)
    expected.push(state)
    if state_in(problem.observed + problem.forced, node.variable) is not none { continue }

    var weights = problem.row(node.variable, target)
    for index, other in states {
      if not possible.any(world => world.get(name) == other) { weights[index] = 0.0 }
    }

    part = if rng.chance(0.5) { 0.01 } else { 0.99 }
    numbers.left.push((weights[..state].sum() + part * weights[state]) / weights.sum())
    possible.retain(world => world.get(name) == states[state])
  }

  expect draw_from(scenario, () => numbers.next()) == expected
  expect numbers.left.is_empty()
}
