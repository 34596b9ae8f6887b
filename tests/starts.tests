// How a chain starts: by its options, within README.md's limit, and in spite of dead ends.

import random { Rng }

import causes {
  ChainOptions, Conflict, ImpossibleValues, Network, NoCaseFound, Scenario, UnknownName, Variable,
  forward, gibbs,
}
import ./support/builders { add_cause, add_check, add_dials, add_tangle, random_problem, shuffled }
import ./support/chains { Luck, chain, first_case }
import ./support/model { Problem, World, worlds }
import ./support/networks { hidden_fault, lawn, three_different_coins }
import ./support/variables { yes_no }

test "a chain is free to leave its start" {
  scenario = each(lawn().scenario(), lawn(observed: [("wet", "yes")]).scenario())
  options = ChainOptions { burn_in: 0, start: [("cloudy", "yes")] }
  (sample, _) = chain(scenario, 1, options, count: 100)
  expect sample.cases.any(case => case.state("cloudy") == "no")
}

test "a start has to agree with the evidence and the tables" {
  scenario = lawn(observed: [("wet", "yes")]).scenario()
  dry = ChainOptions { start: [("wet", "no")] }
  expect gibbs(scenario, 1, () => 0.5, dry) fails Conflict { variable: "wet" }

  no_water = ChainOptions { start: [("sprinkler", "no"), ("rain", "no")] }
  expect gibbs(scenario, 1, () => 0.5, no_water) fails ImpossibleValues {}
}

fn start_lawn(start: List<(Str, Str)>) {
  _ = gibbs(lawn().scenario(), 1, () => 0.5, ChainOptions { start })
}

test "a start that only names loose variables still has to be possible" {
  expect start_lawn([("sprinkler", "no"), ("rain", "no"), ("wet", "yes")]) fails ImpossibleValues {}
  expect start_lawn([("wet", "yes"), ("wet", "no")]) fails Conflict { variable: "wet" }
  expect start_lawn([("wet", "Yes")]) fails UnknownName.state("wet", "Yes")
}

test "a loose variable in the start still decides where its causes begin" {
  network = Network([
    yes_no("coin", [], [0.5]),
    yes_no("echo", ["coin"], [0.0, 1.0]),
    yes_no("lamp", ["echo"], [0.2, 0.6]),
    yes_no("loose echo", ["coin"], [0.0, 1.0]),
  ])

  side = each("no", "yes")
  options = ChainOptions { start: [("loose echo", side)] }
  (sample, _) = gibbs(Scenario(network, observed: [("lamp", "yes")]), 10, () => 0.5, options)
  expect sample.estimate("coin", side).chance == 1.0
}

test "the search for a start makes as many attempts as it's allowed" {
  once = ChainOptions { start_attempts: 1 }
  expect gibbs(hidden_fault().scenario(), 1, () => 0.6, once) fails NoCaseFound { attempts: 1 }

  twice = ChainOptions { start_attempts: 2 }
  (sample, _) = gibbs(hidden_fault().scenario(), 1, () => 0.6, twice)
  expect sample.cases[0].state("fault") == "yes"
}

test "three coins that all have to differ are impossible, but beyond the limit a chain gives up" {
  var problem = three_different_coins()
  expect gibbs(problem.scenario(), 1, () => 0.6) fails ImpossibleValues {}

  add_tangle(edit problem)
  expect gibbs(problem.scenario(), 1, () => 0.6) fails NoCaseFound { attempts: 1_000 }

  few = ChainOptions { start_attempts: 20 }
  expect gibbs(problem.scenario(), 1, () => 0.6, few) fails NoCaseFound { attempts: 20 }
}

// Returns how many random numbers a chain uses before it refuses those coins, beside some dials.
fn numbers_before_refusal(dial_count: Size) -> Int {
  var problem = three_different_coins(), used = 0
  add_tangle(edit problem, dial_count)
  expect gibbs(problem.scenario(), 1, () => {
    used += 1
    0.6
  }) fails ImpossibleValues {}

  used
}

// The larger the knots, the longer the search goes on before it looks ahead. If these change, so do
// the cases that a user gets from the same random numbers.
test numbers_before_refusal {
  0 => 7
  3 => 21
  5 => 1_217
}

type Links = observed | forced | loose

// Adds eight dials to those coins. A link has the chance `z` if both of its dials are at 0.
fn coins_and_dials(z: F64, links: Links) -> Scenario {
  var problem = three_different_coins()
  values = add_dials(edit problem, 8, [z] + List.filled(99, 0.5))
  match links {
    :observed => problem.observed += values
    :forced => problem.forced += values
    :loose => {}
  }

  problem.scenario()
}

test "a tiny chance isn't a zero for the limit" {
  expect first_case(coins_and_dials(1e-20, :observed), each(1..=20)) fails ImpossibleValues {}
}

test "the zeros of loose and forced variables don't count toward the limit" {
  scenario = coins_and_dials(0.0, each(Links.loose, Links.forced))
  expect first_case(scenario, each(1..=20)) fails ImpossibleValues {}
}

test "a start can bring a knot within the limit" {
  (scenario, seed) = (coins_and_dials(0.0, :observed), each(1..=20))
  expect first_case(scenario, seed) fails NoCaseFound { attempts: 1_000 }

  start = [("dial 0", "1"), ("dial 1", "1")]
  expect first_case(scenario, seed, start: start) fails ImpossibleValues {}
}

// Within README.md's limit, a chain starts if its evidence is possible, and otherwise says that it
// isn't. The next tests try that on random networks, most of which are full of dead ends.

test "a chain finds a start whenever the evidence is possible" (seed: u32) {
  var rng = random.new(seed)
  problem = random_problem(edit rng, has_zeros: true)
  if problem.possible_worlds().is_empty() {
    expect first_case(problem.scenario(), seed) fails ImpossibleValues {}
  } else {
    expect first_case(problem.scenario(), seed) succeeds
  }
}

// Returns the chances of up to three states, of which all but one are rare.
fn lopsided_row(edit rng: Rng) -> List<F64> {
  var row = List.filled([1, 2, 2, 2, 3, 3][rng.below(6)], 1e-9)
  row[rng.below(row.size)] = 1.0
  row
}

test "a small network starts exactly when a listing finds a possible case" (seed: u32, luck: Luck) {
  var rng = random.new(seed), problem = Problem { variables: [] }
  causes = List.filled_by(5, _ => add_cause(edit problem, lopsided_row(edit rng)))
  for _ in 0..rng.between(3, 8) {
    add_check(edit problem, rng.sample(causes, 3), _ => rng.chance(0.6))
  }

  if rng.chance(0.3) {
    problem.forced.push((causes[0].name, try causes[0].states.last()))
  }

  if rng.chance(0.3) { problem.forced.push(try problem.observed.pop()) }
  scenario = shuffled(problem, edit rng).scenario()
  if problem.possible_worlds().is_empty() {
    expect first_case(scenario, seed, luck) fails ImpossibleValues {}
  } else {
    expect problem.is_possible(problem.world_of(first_case(scenario, seed, luck)))
  }
}

// Each of these knots has up to five variables, and shares one of them with the earlier knots,
// often the same one. Their checks all allow the case in which each cause has its first state.
fn many_knots(edit rng: Rng) -> (Problem, List<Variable>) {
  var problem = Problem { variables: [] }
  var causes: List<Variable> = [add_cause(edit problem, lopsided_row(edit rng))]
  for _ in 0..25 {
    joint = causes[if rng.chance(0.5) { 0 } else { rng.below(causes.size) }]
    added = List.filled_by(rng.between(2, 4), _ => add_cause(edit problem, lopsided_row(edit rng)))
    for _ in 0..5 {
      add_check(edit problem, rng.sample(added + [joint], 3), world => {
        world.all((_, state) => state == "s0") or rng.chance(0.5)
      })
    }

    causes += added
  }

  (problem, causes)
}

// Ties the causes together by tables that don't count toward the limit.
fn Problem.add_bystanders(edit self, edit rng: Rng, causes: [Variable]) {
  for n in 0..60 {
    parents = rng.sample(causes, 3)
    name = "bystander {n}"
    chances = worlds(parents).map(_ => if n % 3 == 0 { 0.5 } else { F64(rng.below(2)) })
    @variables.push(yes_no(name, parents.map(parent => parent.name), chances))
    match n % 3 {
      0 => @observed.push((name, "yes"))  // It has no zero.
      1 => @forced.push((name, "yes"))
      else => {}  // It's loose.
    }
  }
}

test "a network of many joined knots starts from possible evidence" (seed: u32, luck: Luck) {
  var rng = random.new(seed)
  var (problem, causes) = many_knots(edit rng)
  problem.add_bystanders(edit rng, causes)
  scenario = shuffled(problem, edit rng).scenario()
  expect problem.is_possible(problem.world_of(first_case(scenario, seed, luck)))
}

test "one impossible knot among them is shown to be impossible" (seed: u32, luck: Luck) {
  var rng = random.new(seed)
  var (problem, causes) = many_knots(edit rng)
  problem.add_bystanders(edit rng, causes)

  // Around a ring of odd length, exactly one of each two neighbors has to be in its first state.
  coins = List.filled_by(2 * rng.between(1, 4), n => yes_no("coin {n}", [], [0.5]))
  problem.variables += coins
  ring = coins + [causes[rng.below(causes.size)]]
  for n in 0..ring.size {
    pair = [ring[n], ring[(n + 1) % ring.size]]
    add_check(edit problem, pair, world => {
      pair.count(one => world.get(one.name) == one.states[0]) == 1
    })
  }

  scenario = shuffled(problem, edit rng).scenario()
  expect first_case(scenario, seed, luck) fails ImpossibleValues {}
}

// The rest meets dead ends in networks that are too large to list.

// A machine works out the parity of two bits, and then again with a part that's wrong if it has a
// fault. Whether the two answers agree shows the fault, but neither table does by itself.
fn Problem.add_machine(edit self, name: Str, fault_chance: F64, is_faulty: Bool) {
  (fault, a, b) = ("{name} fault", "{name} a", "{name} b")
  @variables += [
    yes_no(fault, [], [fault_chance]),
    yes_no(a, [], [0.99]),
    yes_no(b, [], [0.01]),
    yes_no("{name} parity", [a, b], [0.0, 1.0, 1.0, 0.0]),
    yes_no("{name} recheck", [fault, a, b], [0.0, 1.0, 1.0, 0.0, 1.0, 0.0, 0.0, 1.0]),
  ]

  @observed.push(("{name} parity", "yes"))
  @observed.push(("{name} recheck", if is_faulty { "no" } else { "yes" }))
}

// Damp comes with a flood and never without, so a chain that starts in a flood stays there. The
// observed smell says nothing about either, but makes the chain redraw each given the other.
fn Problem.add_flood(edit self, name: Str, chance: F64) {
  @variables += [
    yes_no(name, [], [chance]),
    yes_no("{name} damp", [name], [0.0, 1.0]),
    yes_no("{name} smell", ["{name} damp"], [0.5, 0.5]),
  ]

  @observed.push(("{name} smell", "yes"))
}

// Each test of dead ends is tried within README.md's limit, and also beyond it, where the search is
// on its own.
fn within_and_beyond(take problem: Problem) -> Scenario {
  if each(false, true) { add_tangle(edit problem) }
  problem.scenario()
}

test "a chain starts from evidence that a third of all cases have" {
  var problem = Problem { variables: [] }, rng = random.new(1)
  problem.add_machine("old", 0.5, is_faulty: false)
  for n in 0..19 { problem.add_machine("new {n}", 0.001, is_faulty: false) }

  expect forward(problem.scenario(), 1_000, () => rng.float()).cases.size > 300
  expect first_case(within_and_beyond(problem), each(0..10)).state("old fault") == "no"
}

test "a chain starts from common evidence that rules out a long list of rare causes" {
  var problem = Problem { variables: [yes_no("0 or before", [], [0.5])] }
  for n in 1..=40 {
    problem.variables += [
      yes_no("{n}", [], [1e-9]),
      yes_no("{n} or before", ["{n}", "{n - 1} or before"], [0.0, 1.0, 1.0, 1.0]),
    ]
  }

  // Any of them would give the machine its fault.
  fault_index = problem.variables.size
  problem.add_machine("pump", 0.0, is_faulty: false)
  problem.variables[fault_index] = yes_no("pump fault", ["40 or before"], [0.0, 1.0])
  expect first_case(within_and_beyond(problem), each(0..10)).state("pump fault") == "no"
}

test "a chain starts when twenty machines each have a rare fault" {
  var problem = Problem { variables: [] }
  for n in 0..20 { problem.add_machine("{n}", 0.001, is_faulty: true) }

  case = first_case(within_and_beyond(problem), each(0..10))
  for n in 0..20 { expect case.state("{n} fault") == "yes" }
}

test "a machine's fault doesn't trap a chain in a flood that has nothing to do with it" {
  var problem = Problem { variables: [] }
  problem.add_flood("flood", 1e-6)
  problem.add_machine("pump", 0.001, is_faulty: true)

  expect first_case(within_and_beyond(problem), each(0..10)).state("flood") == "no"
}

// The last tests try random networks of many parts, whose evidence is read off a case that's known
// to be possible.

// Adds four causes, and three checks of whether an odd number are present among some of those and
// the `common` ones. A check rules out none of its causes' states until all but one are chosen, so
// several make dead ends. In the known case, a common cause is absent, and any other is present by
// its own chance if `is_typical`, and otherwise half of the time.
fn Problem.add_part(
  edit self,
  edit rng: Rng,
  chances: [F64],
  is_typical: Bool,
  common: [Variable] = [],
) {
  var causes = List<Variable>(), known: World = Map()
  for _ in 0..4 {
    chance = chances[rng.below(chances.size)]
    cause = add_cause(edit self, [1.0 - chance, chance])
    if rng.chance(if is_typical { chance } else { 0.5 }) { known[cause.name] = "s1" }
    causes.push(cause)
  }

  for _ in 0..3 {
    checked = rng.sample(causes + common, rng.between(3, 4))
    add_check(edit self, checked, world => is_odd(checked, world), answer: is_odd(checked, known))
  }
}

fn is_odd(causes: [Variable], world: World) -> Bool {
  causes.count(cause => world.get(cause.name) == "s1") % 2 == 1
}

const any_chances = [1e-9, 0.001, 0.5, 0.999]

test "a chain starts in a network of many small parts, however rare its evidence" (seed: u32) {
  var rng = random.new(seed), problem = Problem { variables: [] }
  for _ in 0..40 { problem.add_part(edit rng, any_chances, is_typical: false) }

  case = first_case(within_and_beyond(shuffled(problem, edit rng)), seed)
  expect problem.is_possible(problem.world_of(case))
}

test "a chain starts from common evidence, however many rare causes it has to leave out" (
  seed: u32,
) {
  var rng = random.new(seed), problem = Problem { variables: [] }
  common = [add_cause(edit problem, [1.0 - 1e-9, 1e-9])]

  // Only this part's three checks are in doubt, so about an eighth of all cases have the evidence.
  problem.add_part(edit rng, [0.5], is_typical: true, common)
  for _ in 0..40 { problem.add_part(edit rng, [1e-9], is_typical: true, common) }

  case = first_case(within_and_beyond(shuffled(problem, edit rng)), seed)
  expect problem.is_possible(problem.world_of(case))
}

test "a chain isn't trapped in a rare cause that no evidence bears on" (seed: u32) {
  var rng = random.new(seed), problem = Problem { variables: [] }
  for _ in 0..3 { problem.add_part(edit rng, any_chances, is_typical: false) }

  floods = List.filled_by(10, n => "flood {n}")
  for flood in floods { problem.add_flood(flood, 1e-12) }

  case = first_case(within_and_beyond(shuffled(problem, edit rng)), seed)
  expect floods.all(flood => case.state(flood) == "no")
}
