// The effective size of each weighted estimate.

import random

import causes { Estimate, Network, Sample, Scenario, forward, weighted }
import ./support/builders { random_problem }
import ./support/model { Problem, borrowed, has_all }
import ./support/numbers { Numbers }
import ./support/variables { yes_no }

const tripped = [("sensor", "yes")]

fn sensor(false_alarm: F64 = 0.2) -> Network {
  Network([yes_no("fault", [], [0.5]), yes_no("sensor", ["fault"], [false_alarm, 0.6])])
}

fn ten_cases(scenario: Scenario, fault_count: Int) -> Sample {
  var numbers = Numbers { left: List.filled_by(10, n => if n < fault_count { 0.9 } else { 0.1 }) }
  weighted(scenario, 10, () => numbers.next())
}

fn expect_near(estimate: Estimate, chance: F64, size: F64) {
  expect estimate.chance.is_near(chance, 1e-12)
  expect estimate.effective_size.is_near(size, 1e-12)
}

test "an estimate that rests on one heavy case is worth less than Kish's size" {
  sample = ten_cases(Scenario(sensor(), observed: tripped), fault_count: 1)
  expect_near(sample.estimate("fault", "yes"), 0.25, size: 4.8)
  expect_near(sample.estimate("fault", "no"), 0.75, size: 4.8)
  expect_near(sample.estimate("sensor", "yes"), 1.0, size: 8.0)
}

test "an estimate is never worth more than Kish's size" {
  sample = ten_cases(Scenario(sensor(), observed: tripped), fault_count: 9)
  expect_near(sample.estimate("fault", "yes"), 27.0 / 28.0, size: 784.0 / 82.0)
}

test "an event that never changed is worth one case, unless the given values settle it" {
  sample = ten_cases(Scenario(sensor(), observed: tripped), fault_count: 0)
  expect sample.estimate("fault", "yes") == Estimate { chance: 0.0, effective_size: 1.0 }
  expect sample.estimate("fault", "no") == Estimate { chance: 1.0, effective_size: 1.0 }
  expect sample.estimate("sensor", "yes") == Estimate { chance: 1.0, effective_size: 10.0 }
  expect sample.estimate_joint([("sensor", "no"), ("fault", "no")])
    == Estimate { chance: 0.0, effective_size: 10.0 }
}

test "with no evidence, an event that never changed is worth every case" {
  // A value that's both observed and forced counts as forced.
  scenario = each(Scenario(sensor(), forced: tripped), Scenario(sensor(), tripped, tripped))
  expect ten_cases(scenario, fault_count: 0).estimate("fault", "yes")
    == Estimate { chance: 0.0, effective_size: 10.0 }
}

test "in forward sampling, an event that never changed is worth every case that was kept" {
  var numbers = Numbers { left: List.filled_by(20, n => [0.1, 0.9][n % 2]) }
  sample = forward(Scenario(sensor(), observed: tripped), 10, () => numbers.next())
  expect sample.estimate("fault", "yes") == Estimate { chance: 0.0, effective_size: 10.0 }
}

test "if the cases on one side weigh next to nothing, both sides get Kish's size" {
  false_alarm = each(1e-17, 1e-160, 1e-200, 5e-324)
  sample = ten_cases(Scenario(sensor(false_alarm), observed: tripped), fault_count: 5)
  expect sample.estimate("fault", "yes") == Estimate { chance: 1.0, effective_size: 5.0 }
  expect sample.estimate("fault", "no").effective_size == 5.0
}

test "cases whose weights round to 0 still show that an event changed" {
  sensors = ["left", "right"].map(name => yes_no(name, ["fault"], [1e-200, 0.6]))
  network = Network([yes_no("fault", [], [0.5])] + sensors)
  sample = ten_cases(Scenario(network, [("left", "yes"), ("right", "yes")]), fault_count: 5)
  expect sample.cases.map(case => case.weight) == List.filled(5, 1.0) + List.filled(5, 0.0)
  expect sample.estimate("fault", "yes") == Estimate { chance: 1.0, effective_size: 5.0 }
  expect sample.estimate("fault", "no") == Estimate { chance: 0.0, effective_size: 5.0 }
}

test "a size doesn't promise much less scatter than there is, whatever the fault and its sensor" {
  var rng = random.new(each(0..12))
  fault = 10.0.pow(-2.5 * rng.float()) / 2.0
  false_alarm = 10.0.pow(-2.0 * rng.float()) / 2.0
  exact = fault * 0.9 / (fault * 0.9 + (1.0 - fault) * false_alarm)
  network = Network([yes_no("fault", [], [fault]), yes_no("sensor", ["fault"], [false_alarm, 0.9])])
  scenario = Scenario(network, observed: tripped)

  var squared_error = 0.0, promised = 0.0
  for _ in 0..200 {
    estimate = weighted(scenario, 2_000, () => rng.float()).estimate("fault", "yes")
    squared_error += (estimate.chance - exact).powi(2)
    promised += exact * (1.0 - exact) / estimate.effective_size
  }

  expect squared_error < 1.3 * promised
}

fn kish(sample: Sample) -> F64 {
  sample.cases.sum(case => case.weight).powi(2) / sample.cases.sum(case => case.weight.powi(2))
}

// Follows README.md's rules and formula just as they're written.
fn Problem.expected_size(self, sample: Sample, event: [(Text, Text)]) -> F64 {
  given = Map.of_pairs(@observed + @forced)
  is_settled = event.all(((name, _)) => given.has(name))
    or event.any(((name, state)) => given.has(name) and given.get(name) != state)
  if @observed.is_empty() or is_settled { return kish(sample) }

  cases = sample.cases.map(case => {
    (case.weight, if has_all(@world_of(case), event) { 1.0 } else { 0.0 })
  })

  if cases.all(((_, h)) => h == cases[0].1) { return 1.0 }

  total = cases.sum(((w, _)) => w)
  p = cases.sum(((w, h)) => w * h) / total
  if p == 0.0 or p == 1.0 { return kish(sample) }
  min(kish(sample), p * (1.0 - p) * total.powi(2) / cases.sum(((w, h)) => (w * (h - p)).powi(2)))
}

test "a size follows its rules, and is from 1 to Kish's however uneven the weights are" (
  seed: u32,
) {
  var rng = random.new(seed)
  var problem = random_problem(edit rng, has_zeros: false)

  // The last of these makes weights so uneven that some round to 0.
  digits = [1.0, 20.0, 320.0][rng.below(3)]
  for n in 0..rng.below(4) {
    parent = problem.variables[rng.below(problem.variables.size)]
    chances = parent.states.map(_ => 10.0.pow(-digits * rng.float()))
    problem.variables.push(yes_no("sensor {n}", [parent.name], chances))
    problem.observed.push(("sensor {n}", "yes"))
  }

  sample = weighted(problem.scenario(), rng.between(1, 30), () => rng.float())
  for _ in 0..20 {
    event = List.filled_by(rng.below(3), _ => {
      variable = problem.variables[rng.below(problem.variables.size)]
      (variable.name, variable.states[rng.below(variable.states.size)])
    })

    size = sample.estimate_joint(borrowed(event)).effective_size
    expect 1.0 <= size <= kish(sample) * (1.0 + 1e-14)
    expect size.is_near(problem.expected_size(sample, event), 1e-9)
  }
}
