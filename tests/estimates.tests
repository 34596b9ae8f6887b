import causes { Estimate, Network, Scenario, UnknownName, Variable, forward, weighted }
import random

import ./support/networks { lawn }
import ./support/numbers { Numbers }

test "an estimate is the share of the weight that agrees with it" {
  var numbers = Numbers { left: [0.4, 0.5, 0.5, 0.6, 0.5, 0.5] }
  sample = weighted(lawn(observed: [("sprinkler", "yes")]).scenario(), 2, () => numbers.next())

  // The clear day has a weight of 1, and the cloudy and rainy one has 0.2.
  cloudy = sample.estimate("cloudy", "yes")
  expect cloudy.chance.is_near(0.2 / 1.2, 1e-12)
  expect cloudy.effective_size.is_near(1.44 / 1.04, 1e-12)
  expect sample.estimate_joint([("cloudy", "yes"), ("wet", "yes")]) == cloudy
  expect sample.estimate_joint([("cloudy", "yes"), ("rain", "no")]).chance == 0.0
  expect sample.estimate_each("cloudy")
    == [("no", sample.estimate("cloudy", "no")), ("yes", cloudy)]
}

test "each state is estimated, in the order that they were declared" {
  level = Variable { name: "level", states: ["low", "middle", "high"], table: [[0.25, 0.5, 0.25]] }
  sample = forward(Scenario(Network([level])), 1, () => 0.5)
  expect sample.estimate_each("level").map(((state, estimate)) => "{state} {estimate.chance}")
    == ["low 0", "middle 1", "high 0"]
}

test "only the cases that forward sampling kept count toward its effective size" {
  var numbers = Numbers { left: [0.4, 0.4, 0.6, 0.6, 0.6, 0.6] }
  sample = forward(lawn(observed: [("cloudy", "yes")]).scenario(), 3, () => numbers.next())
  expect sample.estimate("cloudy", "yes") == Estimate { chance: 1.0, effective_size: 1.0 }
}

test "a misspelled name is refused, and isn't given a chance of 0" {
  sample = forward(lawn().scenario(), 1, () => 0.5)
  expect sample.estimate("rain", "Yes") fails UnknownName.state("rain", "Yes")
  expect sample.estimate("Rain", "yes") fails UnknownName.variable("Rain")
  expect sample.estimate_each("snow") fails UnknownName.variable("snow")
}

test "seeing the sprinkler on suggests a clear sky, and turning it on doesn't" {
  var rng = random.new(1)
  seen = weighted(lawn(observed: [("sprinkler", "yes")]).scenario(), 20_000, () => rng.float())
  expect seen.estimate("cloudy", "yes").chance.is_near(1.0 / 6.0, 0.015)
  expect seen.estimate("rain", "yes").chance.is_near(0.3, 0.015)

  forced = weighted(lawn(forced: [("sprinkler", "yes")]).scenario(), 20_000, () => rng.float())
  expect forced.estimate("cloudy", "yes").chance.is_near(0.5, 0.015)
  expect forced.estimate("wet", "yes").chance.is_near(0.945, 0.015)
}
