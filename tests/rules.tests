// Tries the rules in NOTES.md on random problems, by each way of sampling.

import random

import causes {
  ChainOptions, ImpossibleValues, NoCaseFound, NoTypicalCase, Sample, forward, gibbs, trap_warning,
  weighted,
}
import ./support/builders { add_clues, add_gate, make_rare, random_problem }
import ./support/model { Problem, borrowed, has_all }

type Method = forward | weighted | gibbs

fn draw(method: Method, problem: Problem, count: Int, next: fn() -> F64) -> Sample? {
  scenario = problem.scenario()
  match method {
    :forward => forward(scenario, count, next) catch NoCaseFound(_) { return none }
    :weighted => weighted(scenario, count, next) catch NoCaseFound(_) { return none }
    :gibbs => {
      options = ChainOptions { burn_in: 0 }
      (chain, _) = gibbs(scenario, count, next, options) catch ImpossibleValues(_) {
        expect problem.possible_worlds().is_empty()
        return none
      }

      chain
    }
  }
}

test "every case has the given values, and is possible" (seed: u32, method: Method) {
  var rng = random.new(seed)
  problem = random_problem(edit rng, has_zeros: true)

  // The ends of the range are where a state with no chance would slip in.
  sample = draw(method, problem, 20, () => [0.0, 1.0.nextafter(0.0), rng.float()][rng.below(3)])
    else return
  expect sample.cases.all(case => problem.is_possible(problem.world_of(case)))
}

test "the same numbers give the same cases, whatever a forced variable's table says" (
  seed: u32,
  method: Method,
) {
  var rng = random.new(seed)
  problem = random_problem(edit rng, has_zeros: true)
  var changed = copy problem
  for edit variable in changed.variables {
    if problem.forced.any(((name, _)) => name == variable.name) {
      variable.table = variable.table.reversed().map(row => row.reversed())
    }
  }

  results = [problem, changed].map(version => {
    var numbers = random.new(seed)
    sample = draw(method, version, 20, () => numbers.float())
    sample.map(found => found.cases.map(case => "{case} {case.weight}"))
  })

  expect results[0] == results[1]
}

test "rows that miss 1 give the same cases as rows that add up exactly" (
  seed: u32,
  method: Method,
) {
  var rng = random.new(seed)
  problem = random_problem(edit rng, has_zeros: rng.chance(0.5))
  var rounded = Problem { ..problem, tolerance: 0.25 }
  for edit variable in rounded.variables {
    for edit row in variable.table {
      total = 0.8 + 0.4 * rng.float()
      for edit chance in row { chance *= total }
    }
  }

  results = [problem, rounded].map(version => {
    var numbers = copy rng
    sample = draw(method, version, 20, () => numbers.float())
    sample.map(found => found.cases.map(case => "{case} {case.weight.to_fixed(4)}"))
  })

  expect results[0] == results[1]
}

test "on mild tables, estimates are as near the exact chances as their effective sizes suggest" {
  var rng = random.new(each(0..100))
  method = each(Method.all)
  problem = random_problem(edit rng, has_zeros: rng.chance(0.5))
  posterior = problem.posterior()
  sample = draw(method, problem, 3_000, () => rng.float()) else {
    expect posterior.is_empty()
    return
  }

  if method is :gibbs and trap_warning(problem.scenario()) is not none { return }

  // A value that's paired with itself gives that value's own chance.
  values =
    problem.variables.flat_map(variable => variable.states.map(state => (variable.name, state)))
  for index, first in values {
    for second in values[index..] {
      exact = posterior.sum(((world, chance)) => if has_all(world, [first, second]) {
        chance
      } else {
        0.0
      })

      estimate = sample.estimate_joint(borrowed([first, second]))
      expect 1.0 <= estimate.effective_size <= F64(sample.cases.size)

      standard_error = (exact * (1.0 - exact).abs() / estimate.effective_size).sqrt()
      expect estimate.chance.is_near(exact, 5.0 * standard_error)
    }
  }
}

test "an estimate is its cases' share of the weight, and its size is from 1 to their number" (
  seed: u32,
  method: Method,
) {
  var rng = random.new(seed)
  var problem = random_problem(edit rng, has_zeros: rng.chance(0.3))
  if rng.chance(0.5) { make_rare(edit problem, edit rng) }
  sample = draw(method, problem, 30, () => rng.float()) else return
  total = sample.cases.sum(case => case.weight)

  // The event starts empty, and may come to repeat a value or to contradict itself.
  var event = List<(Text, Text)>()
  for _ in 0..6 {
    hits = sample.cases.filter(case => has_all(problem.world_of(case), event))
    estimate = sample.estimate_joint(borrowed(event))
    expect 0.0 <= estimate.chance <= 1.0
    expect estimate.chance.is_near(hits.sum(case => case.weight) / total, 1e-12 * estimate.chance)
    expect 1.0 <= estimate.effective_size <= F64(sample.cases.size)

    variable = try rng.choice(problem.variables)
    event.push((variable.name, try rng.choice(variable.states)))
  }
}

test "a typical case has the likeliest states, and is refused just when they're impossible" (
  seed: u32,
  method: Method,
) {
  var rng = random.new(seed)
  var problem = random_problem(edit rng, has_zeros: rng.chance(0.3))
  add_gate(edit problem, edit rng)
  if rng.chance(0.5) { add_clues(edit problem, edit rng) }
  if rng.chance(0.2) { make_rare(edit problem, edit rng) }

  // Small samples have the most ties, and the most winners that don't fit together.
  for count in 1..=12 {
    sample = draw(method, problem, count, () => rng.float()) else continue
    likeliest = problem.likeliest_states(sample.cases)
    if problem.is_possible(likeliest) {
      expect problem.world_of(sample.typical_case()) == likeliest
    } else {
      expect sample.typical_case() fails NoTypicalCase { .. }
    }
  }
}

test "a chain's warning names each table in use that has a zero" (seed: u32, has_zeros: Bool) {
  var rng = random.new(seed)
  var problem = Problem { ..random_problem(edit rng, has_zeros), observed: [] }

  // Doing this twice gives chances on both sides of the limit.
  for _ in 0..rng.below(3) { make_rare(edit problem, edit rng) }
  expected = problem.variables
    .filter(variable => variable.table.any(row => row.any(chance => chance < 1e-15)))
    .map(variable => variable.name)
    .filter(name => problem.forced.all(((forced, _)) => forced != name))

  (_, warning) = gibbs(problem.scenario(), 1, () => rng.float(), ChainOptions { burn_in: 0 })
  expect (warning is none) == expected.is_empty()
  if warning is some(found) { expect found.variables.sorted() == expected.sorted() }
}
