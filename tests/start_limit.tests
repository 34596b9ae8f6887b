// Within README.md's limit, a chain starts if its evidence is possible, and otherwise says that it
// isn't. These try that on random networks that are full of dead ends.

import random { Rng }

import causes { ImpossibleValues, Variable }
import ./support/builders { add_cause, add_check, shuffled }
import ./support/chains { Luck, first_case }
import ./support/model { Problem, worlds }
import ./support/variables { yes_no }

// Returns the chances of up to three states, of which all but one are rare.
fn lopsided_row(edit rng: Rng) -> List<F64> {
  var row = List.filled([1, 2, 2, 2, 3, 3][rng.below(6)], 1e-9)
  row[rng.below(row.size)] = 1.0
  row
}

test "a small network starts exactly when a listing finds a possible case" (seed: u32, luck: Luck) {
  var rng = random.new(seed), problem = Problem { variables: [] }
  causes = List.filled_by(5, _ => add_cause(edit problem, lopsided_row(edit rng)))
  for _ in 0..rng.between(3, 8) {
    add_check(edit problem, rng.sample(causes, 3), _ => rng.chance(0.6))
  }

  if rng.chance(0.3) {
    problem.forced.push((causes[0].name, try causes[0].states.last()))
  }

  if rng.chance(0.3) { problem.forced.push(try problem.observed.pop()) }
  scenario = shuffled(problem, edit rng).scenario()
  if problem.possible_worlds().is_empty() {
    expect first_case(scenario, seed, luck) fails ImpossibleValues {}
  } else {
    expect problem.is_possible(problem.world_of(first_case(scenario, seed, luck)))
  }
}

// Each of these knots has up to five variables, and shares one of them with the earlier knots,
// often the same one. Their checks all allow the case in which each cause has its first state.
fn many_knots(edit rng: Rng) -> (Problem, List<Variable>) {
  var problem = Problem { variables: [] }
  var causes: List<Variable> = [add_cause(edit problem, lopsided_row(edit rng))]
  for _ in 0..25 {
    joint = causes[if rng.chance(0.5) { 0 } else { rng.below(causes.size) }]
    added = List.filled_by(rng.between(2, 4), _ => add_cause(edit problem, lopsided_row(edit rng)))
    for _ in 0..5 {
      add_check(edit problem, rng.sample(added + [joint], 3), world => {
        world.all((_, state) => state == "s0") or rng.chance(0.5)
      })
    }

    causes += added
  }

  (problem, causes)
}

// Ties the causes together by tables that don't count toward the limit.
fn Problem.add_bystanders(edit self, edit rng: Rng, causes: [Variable]) {
  for n in 0..60 {
    parents = rng.sample(causes, 3)
    name = "bystander {n}"
    chances = worlds(parents).map(_ => if n % 3 == 0 { 0.5 } else { F64(rng.below(2)) })
    @variables.push(yes_no(name, parents.map(parent => parent.name), chances))
    match n % 3 {
      0 => @observed.push((name, "yes"))  // It has no zero.
      1 => @forced.push((name, "yes"))
      else => {}  // It's loose.
    }
  }
}

test "a network of many joined knots starts from possible evidence" (seed: u32, luck: Luck) {
  var rng = random.new(seed)
  var (problem, causes) = many_knots(edit rng)
  problem.add_bystanders(edit rng, causes)
  scenario = shuffled(problem, edit rng).scenario()
  expect problem.is_possible(problem.world_of(first_case(scenario, seed, luck)))
}

test "one impossible knot among them is shown to be impossible" (seed: u32, luck: Luck) {
  var rng = random.new(seed)
  var (problem, causes) = many_knots(edit rng)
  problem.add_bystanders(edit rng, causes)

  // Around a ring of odd length, exactly one of each two neighbors has to be in its first state.
  coins = List.filled_by(2 * rng.between(1, 4), n => yes_no("coin {n}", [], [0.5]))
  problem.variables += coins
  ring = coins + [causes[rng.below(causes.size)]]
  for n in 0..ring.size {
    pair = [ring[n], ring[(n + 1) % ring.size]]
    add_check(edit problem, pair, world => {
      pair.count(one => world.get(one.name) == one.states[0]) == 1
    })
  }

  scenario = shuffled(problem, edit rng).scenario()
  expect first_case(scenario, seed, luck) fails ImpossibleValues {}
}
