import random

import causes { ChainOptions, Estimate, Network, Scenario, Variable, gibbs }
import ./support/chains { chain }
import ./support/networks { lawn, many_sensors }
import ./support/samples { printed }
import ./support/variables { yes_no }

test "a chain finds the textbook's chance of rain, and warns of the lawn's zero" {
  var rng = random.new(1)
  scenario = lawn(observed: [("wet", "yes")]).scenario()
  (sample, warning) = gibbs(scenario, 20_000, () => rng.float())
  expect sample.cases.size == 20_000 and sample.cases.all(case => case.weight == 1.0)
  expect sample.estimate("rain", "yes").chance.is_near(0.7079, 0.025)
  expect "{try warning}"
    == "single-variable redraws may get trapped by the zeros in these tables: wet"
}

// The observed bell says nothing about the echo, so the coin's exact chance is 0.5. It's there so
// that both lead to evidence, and have to be redrawn given each other.
fn coin_and_echo(echo_chances: [F64]) -> List<Variable> {
  [
    yes_no("coin", [], [0.5]),
    yes_no("echo", ["coin"], echo_chances),
    yes_no("bell", ["echo"], [0.5, 0.5]),
  ]
}

const rung = ("bell", "yes")

test "a trapped chain stays where it started, and is worth one case" {
  var rng = random.new(1)
  scenario = Scenario(Network(coin_and_echo([0.0, 1.0])), observed: [rung])
  side = each("no", "yes")
  (sample, warning) =
    gibbs(scenario, 100, () => rng.float(), ChainOptions { start: [("echo", side)] })
  expect sample.estimate("coin", side) == Estimate { chance: 1.0, effective_size: 1.0 }
  expect (try warning).variables == ["echo"]
}

test "joining a given value to a trapped one doesn't hide that the chain is stuck" {
  network = Network(coin_and_echo([0.0, 1.0]) + [yes_no("lamp", [], [0.5])])
  lit = ("lamp", "yes")
  scenario = each(Scenario(network, [rung, lit]), Scenario(network, [rung], forced: [lit]))
  (sample, _) = gibbs(scenario, 100, () => 0.5)
  expect sample.estimate_joint([lit, ("coin", each("no", "yes"))]).effective_size == 1.0
}

test "a sticky chain's effective size matches how far its estimates scatter" {
  (size, exact) = each((1, 0.5), (2, 0.485))
  values = [("coin", "yes"), ("echo", "yes")]
  var rng = random.new(1), squared_error = 0.0, promised = 0.0
  scenario = Scenario(Network(coin_and_echo([0.03, 0.97])), observed: [rung])
  for _ in 0..200 {
    (sample, warning) = gibbs(scenario, 1_000, () => rng.float(), ChainOptions { burn_in: 0 })
    estimate = sample.estimate_joint(values[..size])
    expect warning is none and estimate.effective_size < 200.0
    squared_error += (estimate.chance - exact).powi(2)
    promised += exact * (1.0 - exact) / estimate.effective_size
  }

  expect (squared_error / promised).is_near(1.0, 0.3)
}

test "an estimate that the given values settle has every case behind it" {
  wet = ("wet", "yes")
  scenario = each(lawn(observed: [wet]).scenario(), lawn(forced: [wet]).scenario())
  (sample, _) = gibbs(scenario, 10, () => 0.5)
  expect sample.estimate("wet", "yes") == Estimate { chance: 1.0, effective_size: 10.0 }
  expect sample.estimate_joint([("wet", "no"), ("rain", "no")])
    == Estimate { chance: 0.0, effective_size: 10.0 }
}

test "joining given values to an event doesn't change its estimate" {
  var rng = random.new(1)
  wet = ("wet", "yes")
  cloudy = ("cloudy", "no")
  rain = ("rain", "yes")
  scenario = lawn(observed: [wet], forced: [cloudy]).scenario()
  (sample, _) = gibbs(scenario, 1_000, () => rng.float())
  alone = sample.estimate_joint([rain])
  expect 1.0 < alone.effective_size < 1_000.0
  expect sample.estimate_joint(each([rain, wet, cloudy], [wet, cloudy, rain])) == alone
}

test "a variable with thousands of children is still redrawn by the right chances" {
  var rng = random.new(1)
  (sample, _) =
    gibbs(many_sensors().scenario(), 1_000, () => rng.float(), ChainOptions { burn_in: 0 })
  expect sample.estimate("fault", "yes").chance.is_near(0.8, 0.05)
}

test "burn-in and thinning leave out sweeps of the same chain" {
  scenario = each(lawn().scenario(), lawn(observed: [("wet", "yes")]).scenario())
  every_sweep = printed(chain(scenario, 1, ChainOptions { burn_in: 0 }, count: 65).0)
  (thinned, _) = chain(scenario, 1, ChainOptions { burn_in: 5, sweeps_per_case: 3 }, count: 20)
  expect printed(thinned) == List.filled_by(20, index => every_sweep[7 + 3 * index])
}
