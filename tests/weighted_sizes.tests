// The effective size of each weighted estimate.

import causes { Estimate, Network, Sample, Scenario, forward, weighted }
import ./networks { Numbers, yes_no }

const tripped = [("sensor", "yes")]

fn sensor(false_alarm: F64 = 0.2) -> Network {
  Network([yes_no("fault", [], [0.5]), yes_no("sensor", ["fault"], [false_alarm, 0.6])])
}

fn ten_cases(scenario: Scenario, fault_count: Int) -> Sample {
  var numbers = Numbers { left: List.filled_by(10, n => if n < fault_count { 0.9 } else { 0.1 }) }
  weighted(scenario, 10, () => numbers.next())
}

fn expect_near(estimate: Estimate, chance: F64, size: F64) {
  expect estimate.chance.is_near(chance, 1e-12)
  expect estimate.effective_size.is_near(size, 1e-12)
}

test "an estimate that rests on one heavy case is worth less than Kish's size" {
  sample = ten_cases(Scenario(sensor(), observed: tripped), fault_count: 1)
  expect_near(sample.estimate("fault", "yes"), 0.25, size: 4.8)
  expect_near(sample.estimate("fault", "no"), 0.75, size: 4.8)
  expect_near(sample.estimate("sensor", "yes"), 1.0, size: 8.0)
}

test "an estimate is never worth more than Kish's size" {
  sample = ten_cases(Scenario(sensor(), observed: tripped), fault_count: 9)
  expect_near(sample.estimate("fault", "yes"), 27.0 / 28.0, size: 784.0 / 82.0)
}

test "an event that never changed is worth one case, unless the given values settle it" {
  sample = ten_cases(Scenario(sensor(), observed: tripped), fault_count: 0)
  expect sample.estimate("fault", "yes") == Estimate { chance: 0.0, effective_size: 1.0 }
  expect sample.estimate("fault", "no") == Estimate { chance: 1.0, effective_size: 1.0 }
  expect sample.estimate("sensor", "yes") == Estimate { chance: 1.0, effective_size: 10.0 }
  expect sample.estimate_joint([("sensor", "no"), ("fault", "no")])
    == Estimate { chance: 0.0, effective_size: 10.0 }
}

test "with no evidence, an event that never changed is worth every case" {
  // A value that's both observed and forced counts as forced.
  scenario = each(Scenario(sensor(), forced: tripped), Scenario(sensor(), tripped, tripped))
  expect ten_cases(scenario, fault_count: 0).estimate("fault", "yes")
    == Estimate { chance: 0.0, effective_size: 10.0 }
}

test "in forward sampling, an event that never changed is worth every case that was kept" {
  var numbers = Numbers { left: List.filled_by(20, n => [0.1, 0.9][n % 2]) }
  sample = forward(Scenario(sensor(), observed: tripped), 10, () => numbers.next())
  expect sample.estimate("fault", "yes") == Estimate { chance: 0.0, effective_size: 10.0 }
}

test "if the cases on one side weigh next to nothing, both sides get Kish's size" {
  false_alarm = each(1e-17, 1e-160, 1e-200, 5e-324)
  sample = ten_cases(Scenario(sensor(false_alarm), observed: tripped), fault_count: 5)
  expect sample.estimate("fault", "yes") == Estimate { chance: 1.0, effective_size: 5.0 }
  expect sample.estimate("fault", "no").effective_size == 5.0
}
