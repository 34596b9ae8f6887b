import causes { BadRandomNumber, Network, NoCaseFound, Scenario, UnknownName, Variable, forward }
import ./support/networks { lawn }
import ./support/numbers { Numbers, OutOfNumbers }
import ./support/samples { printed }

test "each variable takes one number, and is drawn from the row that its parents select" {
  var numbers = Numbers { left: [0.6, 0.6, 0.6, 0.6, 0.4, 0.6, 0.6, 0.05] }
  sample = forward(lawn().scenario(), 2, () => numbers.next())
  expect printed(sample)
    == ["cloudy=yes, sprinkler=no, rain=yes, wet=yes", "cloudy=no, sprinkler=yes, rain=no, wet=no"]

  expect sample.cases[1].state("sprinkler") == "yes"
  expect sample.cases[1].state("snow") fails UnknownName.variable("snow")
}

test "a row that was rounded is scaled, so that no state gets all of the difference" {
  half = each(0.45, 0.55)
  coin = Variable { name: "coin", states: ["heads", "tails"], table: [[half, half]] }
  var numbers = Numbers { left: [0.499, 0.501] }
  sample = forward(Scenario(Network([coin], tolerance: 0.2)), 2, () => numbers.next())
  expect printed(sample) == ["coin=heads", "coin=tails"]
}

test "a draw is dropped as soon as it disagrees with the evidence" {
  var numbers = Numbers { left: [0.4, 0.6, 0.6, 0.6, 0.6] }
  sample = forward(lawn(observed: [("cloudy", "yes")]).scenario(), 2, () => numbers.next())
  expect printed(sample) == ["cloudy=yes, sprinkler=no, rain=yes, wet=yes"]
}

test "a variable can be forced into a state that its table rules out" {
  sample = forward(lawn(forced: [("wet", "yes")]).scenario(), 1, () => 0.0)
  expect "{sample.cases[0]}" == "cloudy=no, sprinkler=no, rain=no, wet=yes"
}

test "impossible evidence gives a failure, and not an empty sample" {
  scenario = lawn(observed: [("sprinkler", "no"), ("rain", "no"), ("wet", "yes")]).scenario()
  expect forward(scenario, 9, () => 0.3) fails NoCaseFound { attempts: 9 }
}

test "a source of numbers that fails or is out of range stops the work" {
  var numbers = Numbers { left: [0.5] }
  expect forward(lawn().scenario(), 1, () => numbers.next()) fails OutOfNumbers {}
  expect forward(lawn().scenario(), 1, () => 1.0) fails BadRandomNumber { .. }
}

test "a network of no variables has empty cases" {
  expect forward(Scenario(Network([])), 2, () => 0.5).cases.map(case => "{case}") == ["", ""]
}
