import causes { Network, NoCaseFound, Scenario, Variable, weighted }
import ./support/networks { lawn, many_sensors }
import ./support/numbers { Numbers }
import ./support/variables { yes_no }

test "a case is weighted by how likely it makes the evidence" {
  var numbers = Numbers { left: [0.4, 0.5, 0.5, 0.6, 0.5, 0.5] }
  cases = weighted(lawn(observed: [("sprinkler", "yes")]).scenario(), 2, () => numbers.next()).cases
  expect "{cases[0]}" == "cloudy=no, sprinkler=yes, rain=no, wet=yes"
  expect "{cases[1]}" == "cloudy=yes, sprinkler=yes, rain=yes, wet=yes"
  expect cases[0].weight == 1.0 and cases[1].weight.is_near(0.1 / 0.5, 1e-12)
}

test "a forced value adds no weight" {
  var numbers = Numbers { left: [0.4, 0.5, 0.5, 0.6, 0.5, 0.5] }
  cases = weighted(lawn(forced: [("sprinkler", "yes")]).scenario(), 2, () => numbers.next()).cases
  expect cases.map(case => case.weight) == [1.0, 1.0]
}

test "a case that rules out the evidence is left out" {
  scenario = lawn(observed: [("wet", "yes")]).scenario()
  var numbers = Numbers { left: [0.0, 0.0, 0.0, 0.0, 0.0, 0.9] }
  cases = weighted(scenario, 2, () => numbers.next()).cases
  expect cases.map(case => "{case}") == ["cloudy=no, sprinkler=no, rain=yes, wet=yes"]
  expect weighted(scenario, 5, () => 0.0) fails NoCaseFound { attempts: 5 }
}

test "a draw takes no more numbers once it has ruled out the evidence" {
  network = Network([
    yes_no("fault", [], [0.5]),
    yes_no("alarm", ["fault"], [0.0, 1.0]),
    yes_no("call", ["alarm"], [0.5, 0.5]),
  ])

  var numbers = Numbers { left: [0.1, 0.9, 0.1] }
  cases = weighted(Scenario(network, observed: [("alarm", "yes")]), 2, () => numbers.next()).cases
  expect cases.map(case => "{case}") == ["fault=yes, alarm=yes, call=no"]
}

test "evidence too unlikely for a float still gives the right weights" {
  var numbers = Numbers { left: [0.1, 0.9] }
  cases = weighted(many_sensors().scenario(), 2, () => numbers.next()).cases
  expect cases[0].weight.is_near(0.25, 1e-9) and cases[1].weight == 1.0
}

test "a possible case is returned even if its weight rounds to 0" {
  sensors = ["a", "b"].map(name => yes_no(name, ["fault"], [1e-200, 0.5]))
  network = Network(sensors + [yes_no("fault", [], [0.5])])
  scenario = Scenario(network, observed: [("a", "yes"), ("b", "yes")])
  var numbers = Numbers { left: [0.1, 0.9] }
  expect weighted(scenario, 2, () => numbers.next()).cases.map(case => case.weight) == [0.0, 1.0]
}

test "a row that was rounded is scaled before it's used as a weight" {
  half = each(0.45, 0.55)
  effect = Variable { ..yes_no("effect", ["cause"], []), table: [[half, half], [0.5, 0.5]] }
  network = Network([yes_no("cause", [], [0.5]), effect], tolerance: 0.2)
  var numbers = Numbers { left: [0.1, 0.9] }
  cases = weighted(Scenario(network, observed: [("effect", "yes")]), 2, () => numbers.next()).cases
  expect cases.all(case => case.weight.is_near(1.0, 1e-12))
}
