// Chains with loose variables, which are free and lead to nothing that's observed.

import random { Rng }

import causes { ChainOptions, Variable, gibbs }
import ./support/builders { random_problem }
import ./support/model { Problem, borrowed, has_all }
import ./support/networks { customers }
import ./support/variables { yes_no }

fn all_twenty(name: Str) -> List<(Text, Text)> {
  List<(Text, Text)>.filled_by(20, n => ("{name} {n}", "yes"))
}

// `exact` has the chances of a parent, of the second habit, and of the second and third together.
fn expect_habits(problem: Problem, seed: Int, exact: [F64; 3], start: [(Text, Text)] = []) {
  var rng = random.new(seed)
  options = ChainOptions { start: borrowed(start) }
  (sample, warning) = gibbs(problem.scenario(), 10_000, () => rng.float(), options)
  expect warning is none
  expect sample.estimate("parent", "yes").chance.is_near(exact[0], 0.03)
  expect sample.estimate("habit 1", "yes").chance.is_near(exact[1], 0.03)
  both = sample.estimate_joint([("habit 1", "yes"), ("habit 2", "yes")])
  expect both.chance.is_near(exact[2], 0.03)
}

test "habits that aren't observed don't hold a chain in place" {
  expect_habits(customers(), each(0..20), [0.5, 0.5, 0.41])
}

test "a chain leaves a start in which a parent has every habit" {
  var start = all_twenty("habit")
  start.push(("parent", "yes"))
  expect_habits(customers(), each(0..20), [0.5, 0.5, 0.41], start)
}

test "seeing one habit tells a chain about the others" {
  problem = Problem { ..customers(), observed: [("habit 0", "yes")] }
  expect_habits(problem, each(0..20), [0.9, 0.82, 0.73])
}

test "forcing one habit tells a chain nothing about the others" {
  problem = Problem { ..customers(), forced: [("habit 0", "yes")] }
  expect_habits(problem, each(0..20), [0.5, 0.5, 0.41])
}

test "habits that only reach the evidence through forced coupons don't hold a chain in place" {
  var variables = customers().variables
  for n in 0..20 {
    variables.push(yes_no("coupon {n}", ["habit {n}"], [0.2, 0.7]))
    variables.push(yes_no("visit {n}", ["coupon {n}"], [0.3, 0.6]))
  }

  problem = Problem { variables, observed: all_twenty("visit"), forced: all_twenty("coupon") }
  expect_habits(problem, each(0..20), [0.5, 0.5, 0.41])
}

// Returns a child that has its parent's state, unless by the chance `noise` it takes any state.
fn echo_of(parent: Variable, name: Str, noise: F64) -> Variable {
  size = parent.states.size
  table = List.filled_by(size, state => {
    var row = List.filled(size, noise / F64(size))
    row[state] += 1.0 - noise
    row
  })

  Variable { name, states: parent.states, parents: [parent.name], table }
}

// Adds echoes, and echoes of those. Some lead to new evidence, but only through a forced variable.
fn Problem.add_echoes(edit self, edit rng: Rng) {
  for n in 0..12 {
    parent = @variables[rng.below(@variables.size)]
    echo = echo_of(parent, "echo {n}", [0.0, 1e-9, 0.01][rng.below(3)])
    @variables.push(echo)
    if rng.chance(0.3) {
      cut = echo_of(echo, "cut {n}", 0.01)
      seen = echo_of(cut, "seen {n}", 0.01)
      @forced.push((cut.name, cut.states[0]))
      @observed.push((seen.name, seen.states[0]))
      @variables += [cut, seen]
    }
  }

  rng.shuffle(edit @variables)
}

test "adding variables that lead to no evidence never holds a chain in place" {
  var rng = random.new(each(0..50))
  problem = random_problem(edit rng, has_zeros: false)
  var larger = copy problem
  larger.add_echoes(edit rng)

  (sample, _) = gibbs(larger.scenario(), 10_000, () => rng.float())
  posterior = problem.posterior()
  for variable in problem.variables {
    for state in variable.states {
      exact = posterior
        .filter(((world, _)) => has_all(world, [(variable.name, state)]))
        .sum(((_, chance)) => chance)
      expect sample.estimate(variable.name, state).chance.is_near(exact, 0.03)
    }
  }
}
