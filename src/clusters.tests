import random

import ../tests/support/model { Problem }
import ../tests/support/variables { uniform, yes_no }

// Observes a variable with a zero in its table, which links two variables that have `sizes` states.
fn Problem.link(edit self, a: Int, b: Int, sizes: [Size]) {
  name = "link {@variables.size}"
  chances = [0.0] + List.filled(sizes[a] * sizes[b] - 1, 1.0)
  @variables.push(yes_no(name, ["{a}", "{b}"], chances))
  @observed.push((name, "yes"))
}

fn unlinked(sizes: [Size]) -> Problem {
  Problem { variables: List.filled_by(sizes.size, n => uniform("{n}", sizes[n])) }
}

fn fully_linked(sizes: [Size]) -> Scenario {
  var problem = unlinked(sizes)
  for a in 0..sizes.size {
    for b in 0..a { problem.link(a, b, sizes) }
  }

  problem.scenario()
}

test "a knot of just 10,000,000 combinations fits, and one of 24 coins doesn't" {
  at_limit = List.filled(7, Size(5)) + List.filled(7, Size(2))
  expect find_clusters(fully_linked(each(at_limit, at_limit.reversed()))) is not none
  expect find_clusters(fully_linked(List.filled(24, Size(2)))) is none
}

test "a knot's clusters stay inside it, and have at most twice its combinations" (seed: u32) {
  var rng = random.new(seed)
  sizes = List.filled_by(200, _ => Size(rng.between(2, 3)))
  var problem = unlinked(sizes), knots = List<List<Int>>(), used = 1

  // Each knot is a ring with random links across it, and has one variable of the earlier knots.
  while used < 190 {
    knot = [rng.below(used)] + List.filled_by(rng.between(1, 8), n => used + n)
    used += knot.size - 1
    for index, a in knot {
      problem.link(a, knot[(index + 1) % knot.size], sizes)
      b = knot[rng.below(knot.size)]
      if a != b { problem.link(a, b, sizes) }
    }

    knots.push(knot)
  }

  rng.shuffle(edit problem.variables)
  scenario = problem.scenario()
  tree = find_clusters(scenario) else panic("it's within the limit")
  var unplaced = tree.clusters.filter(cluster => cluster.members.size > 1)
  for knot in knots {
    positions = knot.map(n => scenario.network.position_of("{n}"))
    inside = unplaced.filter(cluster => cluster.members.all(member => positions.has(member)))
    unplaced.retain(cluster => not inside.has(cluster))
    combinations = count_combinations(scenario.network.value, positions, max_knot_combinations)
    expect inside.sum(cluster => cluster.size) <= 2 * try combinations
  }

  expect unplaced.is_empty()
}
