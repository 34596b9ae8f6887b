// Chains whose search for a start meets dead ends, in networks that are too large to list.

import random { Rng }

import causes { Scenario, Variable, forward }
import ./support/builders { add_cause, add_check, add_tangle, shuffled }
import ./support/chains { first_case }
import ./support/model { Problem, World }
import ./support/variables { yes_no }

// A machine works out the parity of two bits, and then again with a part that's wrong if it has a
// fault. Whether the two answers agree shows the fault, but neither table does by itself.
fn Problem.add_machine(edit self, name: Str, fault_chance: F64, is_faulty: Bool) {
  (fault, a, b) = ("{name} fault", "{name} a", "{name} b")
  @variables += [
    yes_no(fault, [], [fault_chance]),
    yes_no(a, [], [0.99]),
    yes_no(b, [], [0.01]),
    yes_no("{name} parity", [a, b], [0.0, 1.0, 1.0, 0.0]),
    yes_no("{name} recheck", [fault, a, b], [0.0, 1.0, 1.0, 0.0, 1.0, 0.0, 0.0, 1.0]),
  ]

  @observed.push(("{name} parity", "yes"))
  @observed.push(("{name} recheck", if is_faulty { "no" } else { "yes" }))
}

// Damp comes with a flood and never without, so a chain that starts in a flood stays there. The
// observed smell says nothing about either, but makes the chain redraw each given the other.
fn Problem.add_flood(edit self, name: Str, chance: F64) {
  @variables += [
    yes_no(name, [], [chance]),
    yes_no("{name} damp", [name], [0.0, 1.0]),
    yes_no("{name} smell", ["{name} damp"], [0.5, 0.5]),
  ]

  @observed.push(("{name} smell", "yes"))
}

// Each test is tried within README.md's limit, and also beyond it, where the search is on its own.
fn within_and_beyond(take problem: Problem) -> Scenario {
  if each(false, true) { add_tangle(edit problem) }
  problem.scenario()
}

test "a chain starts from evidence that a third of all cases have" {
  var problem = Problem { variables: [] }, rng = random.new(1)
  problem.add_machine("old", 0.5, is_faulty: false)
  for n in 0..19 { problem.add_machine("new {n}", 0.001, is_faulty: false) }

  expect forward(problem.scenario(), 1_000, () => rng.float()).cases.size > 300
  expect first_case(within_and_beyond(problem), each(0..10)).state("old fault") == "no"
}

test "a chain starts from common evidence that rules out a long list of rare causes" {
  var problem = Problem { variables: [yes_no("0 or before", [], [0.5])] }
  for n in 1..=40 {
    problem.variables += [
      yes_no("{n}", [], [1e-9]),
      yes_no("{n} or before", ["{n}", "{n - 1} or before"], [0.0, 1.0, 1.0, 1.0]),
    ]
  }

  // Any of them would give the machine its fault.
  fault_index = problem.variables.size
  problem.add_machine("pump", 0.0, is_faulty: false)
  problem.variables[fault_index] = yes_no("pump fault", ["40 or before"], [0.0, 1.0])
  expect first_case(within_and_beyond(problem), each(0..10)).state("pump fault") == "no"
}

test "a chain starts when twenty machines each have a rare fault" {
  var problem = Problem { variables: [] }
  for n in 0..20 { problem.add_machine("{n}", 0.001, is_faulty: true) }

  case = first_case(within_and_beyond(problem), each(0..10))
  for n in 0..20 { expect case.state("{n} fault") == "yes" }
}

test "a machine's fault doesn't trap a chain in a flood that has nothing to do with it" {
  var problem = Problem { variables: [] }
  problem.add_flood("flood", 1e-6)
  problem.add_machine("pump", 0.001, is_faulty: true)

  expect first_case(within_and_beyond(problem), each(0..10)).state("flood") == "no"
}

// The rest tries random networks of many parts, whose evidence is read off a case that's known to
// be possible.

// Adds four causes, and three checks of whether an odd number are present among some of those and
// the `common` ones. A check rules out none of its causes' states until all but one are chosen, so
// several make dead ends. In the known case, a common cause is absent, and any other is present by
// its own chance if `is_typical`, and otherwise half of the time.
fn Problem.add_part(
  edit self,
  edit rng: Rng,
  chances: [F64],
  is_typical: Bool,
  common: [Variable] = [],
) {
  var causes = List<Variable>(), known: World = Map()
  for _ in 0..4 {
    chance = chances[rng.below(chances.size)]
    cause = add_cause(edit self, [1.0 - chance, chance])
    if rng.chance(if is_typical { chance } else { 0.5 }) { known[cause.name] = "s1" }
    causes.push(cause)
  }

  for _ in 0..3 {
    checked = rng.sample(causes + common, rng.between(3, 4))
    add_check(edit self, checked, world => is_odd(checked, world), answer: is_odd(checked, known))
  }
}

fn is_odd(causes: [Variable], world: World) -> Bool {
  causes.count(cause => world.get(cause.name) == "s1") % 2 == 1
}

const any_chances = [1e-9, 0.001, 0.5, 0.999]

test "a chain starts in a network of many small parts, however rare its evidence" (seed: u32) {
  var rng = random.new(seed), problem = Problem { variables: [] }
  for _ in 0..40 { problem.add_part(edit rng, any_chances, is_typical: false) }

  case = first_case(within_and_beyond(shuffled(problem, edit rng)), seed)
  expect problem.is_possible(problem.world_of(case))
}

test "a chain starts from common evidence, however many rare causes it has to leave out" (
  seed: u32,
) {
  var rng = random.new(seed), problem = Problem { variables: [] }
  common = [add_cause(edit problem, [1.0 - 1e-9, 1e-9])]

  // Only this part's three checks are in doubt, so about an eighth of all cases have the evidence.
  problem.add_part(edit rng, [0.5], is_typical: true, common)
  for _ in 0..40 { problem.add_part(edit rng, [1e-9], is_typical: true, common) }

  case = first_case(within_and_beyond(shuffled(problem, edit rng)), seed)
  expect problem.is_possible(problem.world_of(case))
}

test "a chain isn't trapped in a rare cause that no evidence bears on" (seed: u32) {
  var rng = random.new(seed), problem = Problem { variables: [] }
  for _ in 0..3 { problem.add_part(edit rng, any_chances, is_typical: false) }

  floods = List.filled_by(10, n => "flood {n}")
  for flood in floods { problem.add_flood(flood, 1e-12) }

  case = first_case(within_and_beyond(shuffled(problem, edit rng)), seed)
  expect floods.all(flood => case.state(flood) == "no")
}
