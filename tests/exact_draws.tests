// Checks each draw against the model, on tables with rare chances.
//
// No test could wait for a chance of one in a billion to come up. So here the model picks each
// state, however rare, and gives the package a number that's just inside that state's share.

import random { Rng }

import causes { ChainOptions, NoCaseFound, Variable, forward, gibbs, weighted }
import ./support/builders { add_clues, make_rare, random_groups, random_problem }
import ./support/model { Problem, World, borrowed, state_in }
import ./support/numbers { Numbers }

const count = 10

// Rounding could move the edge of a smaller share past the number that's meant for it.
const smallest_share = 1e-10

// Picks one of the chances, and adds a number that's within a hundredth of one end of its share.
fn steer(edit numbers: Numbers, edit rng: Rng, chances: [F64]) -> Size {
  var picked = rng.below(chances.size)
  while chances[picked] < smallest_share { picked = rng.below(chances.size) }
  part = if rng.chance(0.5) { 0.01 } else { 0.99 }
  numbers.left.push(chances[..picked].sum() + part * chances[picked])
  picked
}

fn rare_problem(edit rng: Rng) -> Problem {
  var problem = random_problem(edit rng, has_zeros: rng.chance(0.3))
  make_rare(edit problem, edit rng)
  problem
}

// Returns the variables in the order that they're drawn, which is the order that a case prints.
fn drawing_order(problem: Problem) -> List<Variable> {
  sample = forward(Problem { variables: problem.variables }.scenario(), 1, () => 0.5)
  printed = "{sample.cases[0]}"
  problem.variables.sorted_by(variable => printed.cut_text("{variable.name}=").0.size)
}

// Draws `count` worlds that have the `filled_in` values, and returns those that are possible.
fn steer_worlds(
  edit numbers: Numbers,
  edit rng: Rng,
  problem: Problem,
  filled_in: [(Text, Text)],
) -> List<World> {
  order = drawing_order(problem)
  attempts = List<World?>.filled_by(count, _ => {
    var world: World = Map()
    for variable in order {
      world[variable.name] = state_in(filled_in, variable)
        else variable.states[steer(edit numbers, edit rng, problem.row(variable, world))]

      // A draw takes no more numbers once it has ruled out the evidence.
      is_observed = state_in(problem.observed, variable) is not none
      if is_observed and problem.entry(variable, world) == 0.0 { return none }
    }

    world
  })

  attempts.filter_map(world => world)
}

test "forward sampling draws each state by its own chance" (seed: u32) {
  var rng = random.new(seed), numbers = Numbers { left: [] }
  problem = Problem { ..rare_problem(edit rng), observed: [] }
  worlds = steer_worlds(edit numbers, edit rng, problem, problem.forced)

  sample = forward(problem.scenario(), count, () => numbers.next())
  expect sample.cases.map(case => problem.world_of(case)) == worlds
}

test "weighted sampling does too, and weights a case by the evidence's chance" (seed: u32) {
  var rng = random.new(seed), numbers = Numbers { left: [] }
  problem = rare_problem(edit rng)
  worlds = steer_worlds(edit numbers, edit rng, problem, problem.observed + problem.forced)
  if worlds.is_empty() {
    expect weighted(problem.scenario(), count, () => numbers.next()) fails NoCaseFound { .. }
    return
  }

  sample = weighted(problem.scenario(), count, () => numbers.next())
  expect sample.cases.map(case => problem.world_of(case)) == worlds

  evidence = problem.variables.filter(variable => state_in(problem.observed, variable) is not none)
  chances = worlds.map(world => {
    var chance = 1.0
    for variable in evidence { chance *= problem.entry(variable, world) }
    chance
  })

  for index, case in sample.cases {
    expected = chances[index] / try chances.max()
    expect case.weight.is_near(expected, 1e-9 * expected)
  }
}

fn expect_steered_chain(edit rng: Rng, problem: Problem, groups: List<List<Text>>) {
  possible = problem.posterior()
  (start, _) = rng.choice(possible) else return

  given = problem.observed + problem.forced
  kept = groups.map(names => problem.members(names)).filter(members => members.size >= 2)
  ungrouped = drawing_order(problem).filter(variable => {
    state_in(given, variable) is none and not kept.any(members => members.has(variable))
  })

  var numbers = Numbers { left: [] }, world = copy start, worlds = List<World>()
  for _ in 0..count {
    for members in kept {
      picked = steer(edit numbers, edit rng, problem.given_the_rest(members, world))
      for name, state in model.worlds(members)[picked] { world[name] = state }
    }

    for variable in ungrouped {
      chances = if problem.is_loose(variable) {
        problem.row(variable, world)
      } else {
        problem.given_the_rest([variable], world)
      }

      world[variable.name] = variable.states[steer(edit numbers, edit rng, chances)]
    }

    worlds.push(world)
  }

  start_values = start.map((name, state) => (name, state))
  options = ChainOptions { burn_in: 0, start: borrowed(start_values), groups }
  (sample, _) = gibbs(problem.scenario(), count, () => numbers.next(), options)
  expect sample.cases.map(case => problem.world_of(case)) == worlds
  expect numbers.left.is_empty()
}

test "a chain draws loose variables by their tables, and other free ones given the rest" (
  seed: u32,
) {
  var rng = random.new(seed)
  problem = rare_problem(edit rng)
  expect_steered_chain(edit rng, problem, groups: [])
}

test "a sweep draws each group in turn by its joint chances, and then the other variables" (
  seed: u32,
) {
  var rng = random.new(seed)
  var problem = rare_problem(edit rng)
  add_clues(edit problem, edit rng)
  groups = random_groups(problem, edit rng)
  expect_steered_chain(edit rng, problem, groups)
}
