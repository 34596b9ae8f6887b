// Chains that redraw groups of variables together.

import random

import causes { ChainOptions, Network, Scenario, gibbs, trap_warning }
import ./support/builders { add_clues, random_groups, random_problem }
import ./support/chains { chain }
import ./support/model { Problem }
import ./support/networks { alarm, two_faults }
import ./support/samples { expect_chances, printed }
import ./support/variables { yes_no }

test "a group moves freely between two rare faults, even if it starts from one" {
  start: List<(Str, Str)> = if each(false, true) { [("f", "yes")] } else { [] }
  (sample, warning) =
    chain(two_faults().scenario(), each(0..10), ChainOptions { groups: [["f", "g"]], start })
  expect_chances(sample, [("f", 0.5), ("outage", 0.45)])
  expect sample.estimate("f", "yes").effective_size > 5_000.0
  expect warning is none
}

test "names that are repeated, loose or observed make no difference to a group" {
  scenario = two_faults().scenario()
  (padded, _) = chain(scenario, 1, ChainOptions { groups: [["f", "g", "f", "outage", "heat"]] })
  (plain, _) = chain(scenario, 1, ChainOptions { groups: [["f", "g"]] })
  expect printed(padded) == printed(plain)
}

test "a group with fewer than two members is ignored" {
  scenario = two_faults().scenario()
  options =
    each(ChainOptions { groups: [[], ["f", "outage"]] }, ChainOptions { groups: [["g", "g"]] })
  expect printed(chain(scenario, 1, options).0) == printed(chain(scenario, 1).0)
}

test "overlapping groups pass the blame for an alarm among three faults" {
  network = Network([
    yes_no("f", [], [1e-5]),
    yes_no("g", [], [2e-5]),
    yes_no("h", [], [5e-5]),
    alarm(["f", "g", "h"]),
    yes_no("light", ["g"], [0.0, 1.0]),
  ])

  scenario = Scenario(network, observed: [("alarm", "yes")])
  (sample, _) = chain(scenario, each(0..10), ChainOptions { groups: [["f", "g"], ["g", "h"]] })
  expect_chances(sample, [("f", 0.125), ("g", 0.25), ("h", 0.625)])
  expect sample.cases.all(case => case.state("light") == case.state("g"))
}

test "a group with hundreds of sensors is still redrawn by the right chances" {
  var problem = Problem { variables: [yes_no("a", [], [0.2]), yes_no("b", [], [0.8])] }
  for n in 0..400 {
    problem.variables.push(yes_no("sensor {n}", ["a", "b"], [0.001, 0.01, 0.01, 0.001]))
    problem.observed.push(("sensor {n}", "yes"))
  }

  (sample, _) = chain(problem.scenario(), each(0..10), ChainOptions { groups: [["a", "b"]] })
  expect_chances(sample, [("a", 1.0 / 17.0), ("b", 16.0 / 17.0)])
}

test "whatever the groups, every case is possible and the warning is the same" (seed: u32) {
  var rng = random.new(seed)
  var problem = random_problem(edit rng, has_zeros: true)
  add_clues(edit problem, edit rng)
  if problem.possible_worlds().is_empty() { return }

  scenario = problem.scenario()
  options = ChainOptions { burn_in: 0, groups: random_groups(problem, edit rng) }
  (sample, warning) =
    gibbs(scenario, 20, () => [0.0, 1.0.nextafter(0.0), rng.float()][rng.below(3)], options)
  expect sample.cases.all(case => problem.is_possible(problem.world_of(case)))
  expect warning == trap_warning(scenario)
}

test "one group of everything gives independent cases by the exact chances, even with zeros" {
  var rng = random.new(each(0..50))
  var problem = random_problem(edit rng, has_zeros: true)
  add_clues(edit problem, edit rng)
  posterior = problem.posterior()
  if posterior.is_empty() { return }

  pair_count = 2_000
  groups: List<List<Text>> = [problem.variables.map(variable => variable.name)]
  options = ChainOptions { burn_in: 0, groups }
  (sample, _) = gibbs(problem.scenario(), 2 * pair_count, () => rng.float(), options)
  drawn = sample.cases.map(case => {
    world = problem.world_of(case)
    posterior.find_where(entry => entry.0 == world)
  })

  // Each world should follow each other one by the product of their chances.
  for first, (_, first_chance) in posterior {
    for second, (_, second_chance) in posterior {
      found = drawn.chunks(2).filter(pair => pair[0] == first and pair[1] == second).size
      expected = F64(pair_count) * first_chance * second_chance
      expect F64(found).is_near(expected, 5.0 * (expected + 1.0).sqrt())
    }
  }
}
