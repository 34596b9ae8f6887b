// Chains whose search for a start meets dead ends, in networks that are too large to list.

import random

import causes { ChainOptions, Network, Sample, Scenario, Variable, forward, gibbs }
import ./model { Problem }
import ./networks { yes_no }

// A machine works out the parity of two bits, and then again with a part that's wrong if it has a
// fault. Whether the two answers agree shows the fault, but neither table does by itself.
fn Problem.add_machine(edit self, name: Str, fault_chance: F64, is_faulty: Bool) {
  (fault, a, b) = ("{name} fault", "{name} a", "{name} b")
  @variables += [
    yes_no(fault, [], [fault_chance]),
    yes_no(a, [], [0.99]),
    yes_no(b, [], [0.01]),
    yes_no("{name} parity", [a, b], [0.0, 1.0, 1.0, 0.0]),
    yes_no("{name} recheck", [fault, a, b], [0.0, 1.0, 1.0, 0.0, 1.0, 0.0, 0.0, 1.0]),
  ]

  @observed.push(("{name} parity", "yes"))
  @observed.push(("{name} recheck", if is_faulty { "no" } else { "yes" }))
}

fn short_chain(problem: Problem, seed: Int) -> Sample {
  var rng = random.new(seed)
  gibbs(problem.scenario(), 1, () => rng.float(), ChainOptions { burn_in: 0 }).0
}

test "a chain starts from evidence that a third of all cases have" {
  var problem = Problem { variables: [] }, rng = random.new(1)
  problem.add_machine("old", 0.5, is_faulty: false)
  for n in 0..19 { problem.add_machine("new {n}", 0.001, is_faulty: false) }

  expect forward(problem.scenario(), 1_000, () => rng.float()).cases.size > 300
  expect short_chain(problem, each(0..10)).cases[0].state("old fault") == "no"
}

test "a chain starts when twenty machines each have a rare fault" {
  var problem = Problem { variables: [] }
  for n in 0..20 { problem.add_machine("{n}", 0.001, is_faulty: true) }

  case = short_chain(problem, each(0..10)).cases[0]
  for n in 0..20 { expect case.state("{n} fault") == "yes" }
}

test "a machine's fault doesn't trap a chain in a flood that has nothing to do with it" {
  var problem = Problem {
    variables: [yes_no("flood", [], [1e-6]), yes_no("damp", ["flood"], [0.0, 1.0])],
  }

  problem.add_machine("pump", 0.001, is_faulty: true)

  expect short_chain(problem, each(0..10)).estimate("flood", "yes").chance == 0.0
}
