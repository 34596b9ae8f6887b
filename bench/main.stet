// Times each method on 100,000 cases of a network of 1,000 variables, each with three states and up
// to three parents.

import random

import causes { Sample, Scenario }
import ../tests/support/stopwatch { timed }
import ../tests/support/variables { random_network }

const variable_count = 1_000
const case_count = 100_000

fn time<E>(label: Str, draw: fn() -> Sample fails E) {
  (sample, drawing) = timed(draw)
  (estimate, estimating) = timed(() => sample.estimate("v0", "low"))
  (typical, summing_up) = timed(() => sample.typical_case())
  Console.print("{label}: {sample.cases.size} cases in {drawing}")
  Console.print("  {estimate} in {estimating}")
  Console.print("  a typical case with v0={typical.state("v0")} in {summing_up}")
}

fn main() {
  var rng = random.new(1)
  network = random_network(edit rng, variable_count)
  scenario = Scenario(network, observed: [("v5", "high"), ("v999", "low")], forced: [("v9", "low")])

  time("forward", () => causes.forward(scenario, case_count, () => rng.float()))
  time("weighted", () => causes.weighted(scenario, case_count, () => rng.float()))
  time("gibbs", () => causes.gibbs(scenario, case_count, () => rng.float()).0)
}
