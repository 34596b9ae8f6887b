// Chains with loose variables, which are free and lead to nothing that's observed.

import random

import causes { ChainOptions, gibbs }
import ./model { Problem, borrowed }
import ./networks { customers, yes_no }

fn all_twenty(name: Str) -> List<(Text, Text)> {
  List<(Text, Text)>.filled_by(20, n => ("{name} {n}", "yes"))
}

// `exact` has the chances of a parent, of the second habit, and of the second and third together.
fn expect_habits(problem: Problem, seed: Int, exact: [F64; 3], start: [(Text, Text)] = []) {
  var rng = random.new(seed)
  options = ChainOptions { start: borrowed(start) }
  (sample, warning) = gibbs(problem.scenario(), 10_000, () => rng.float(), options)
  expect warning is none
  expect sample.estimate("parent", "yes").chance.is_near(exact[0], 0.03)
  expect sample.estimate("habit 1", "yes").chance.is_near(exact[1], 0.03)
  both = sample.estimate_joint([("habit 1", "yes"), ("habit 2", "yes")])
  expect both.chance.is_near(exact[2], 0.03)
}

test "habits that aren't observed don't hold a chain in place" {
  expect_habits(Problem { variables: customers() }, each(0..20), [0.5, 0.5, 0.41])
}

test "a chain leaves a start in which a parent has every habit" {
  var start = all_twenty("habit")
  start.push(("parent", "yes"))
  expect_habits(Problem { variables: customers() }, each(0..20), [0.5, 0.5, 0.41], start)
}

test "seeing one habit tells a chain about the others" {
  problem = Problem { variables: customers(), observed: [("habit 0", "yes")] }
  expect_habits(problem, each(0..20), [0.9, 0.82, 0.73])
}

test "forcing one habit tells a chain nothing about the others" {
  problem = Problem { variables: customers(), forced: [("habit 0", "yes")] }
  expect_habits(problem, each(0..20), [0.5, 0.5, 0.41])
}

test "habits that only reach the evidence through forced coupons don't hold a chain in place" {
  var variables = customers()
  for n in 0..20 {
    variables.push(yes_no("coupon {n}", ["habit {n}"], [0.2, 0.7]))
    variables.push(yes_no("visit {n}", ["coupon {n}"], [0.3, 0.6]))
  }

  problem = Problem { variables, observed: all_twenty("visit"), forced: all_twenty("coupon") }
  expect_habits(problem, each(0..20), [0.5, 0.5, 0.41])
}
