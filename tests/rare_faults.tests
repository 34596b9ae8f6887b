// With one rare fault and its sensor, each method's effective size matches how far its estimates
// scatter.

import random

import causes { Network, Sample, Scenario, forward, gibbs, weighted }
import ./support/variables { yes_no }

const count = 10_000

fn tripped_sensor() -> Scenario {
  network = Network([yes_no("fault", [], [0.001]), yes_no("sensor", ["fault"], [0.05, 0.95])])
  Scenario(network, observed: [("sensor", "yes")])
}

const fault_chance = 0.001 * 0.95 / (0.001 * 0.95 + 0.999 * 0.05)

// `real_size` is the number of independent cases whose estimates would scatter as much as these
// did.
data Runs { mean_chance: F64, mean_effective_size: F64, real_size: F64 }

fn estimate_fault_repeatedly<E>(draw: fn() -> Sample fails E) -> Runs {
  estimates = List.filled_by(200, _ => draw().estimate("fault", "yes"))
  runs = F64(estimates.size)
  variance = estimates.sum(estimate => (estimate.chance - fault_chance).powi(2)) / runs
  Runs {
    mean_chance: estimates.sum(estimate => estimate.chance) / runs,
    mean_effective_size: estimates.sum(estimate => estimate.effective_size) / runs,
    real_size: fault_chance * (1.0 - fault_chance) / variance,
  }
}

test "forward sampling finds a rare fault's chance, and its effective size matches the scatter" {
  var rng = random.new(1)
  runs = estimate_fault_repeatedly(() => forward(tripped_sensor(), count, () => rng.float()))
  expect runs.mean_chance.is_near(fault_chance, 0.0015)
  expect (runs.mean_effective_size / runs.real_size).is_near(1.0, 0.3)
}

test "a chain finds a lone rare fault's chance, and its effective size matches the scatter" {
  var rng = random.new(1)
  runs = estimate_fault_repeatedly(() => gibbs(tripped_sensor(), count, () => rng.float()).0)
  expect runs.mean_chance.is_near(fault_chance, 0.0004)
  expect (runs.mean_effective_size / runs.real_size).is_near(1.0, 0.3)
}

test "weighting finds a rare fault's chance, and its effective size matches the scatter" {
  var rng = random.new(1)
  runs = estimate_fault_repeatedly(() => weighted(tripped_sensor(), count, () => rng.float()))
  expect runs.mean_chance.is_near(fault_chance, 0.0015)
  expect (runs.mean_effective_size / runs.real_size).is_near(1.0, 0.3)
  expect runs.real_size.is_near(550.0, 150.0)
}
