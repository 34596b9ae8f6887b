// Checks that finding a typical case doesn't read every case once for each state. Its time is
// compared with one estimate's, which keeps the machine's speed out of it.

import random

import causes { Network, Scenario, Variable, forward }

const state_count = 10_000
const case_count = 100_000
const max_ratio = 100

type Miss = wrong_product | slow_typical_case

fn main() {
  states = List.filled_by(state_count, n => "product {n}")
  last = states[state_count - 1]
  chances = List.filled(state_count - 1, 0.5 / F64(state_count - 1)) + [0.5]
  network = Network([Variable { name: "product", states, table: [chances] }])
  var rng = random.new(1)
  sample = forward(Scenario(network), case_count, () => rng.float())

  began = Clock.monotonic()
  typical = sample.typical_case()
  found = Clock.monotonic()
  estimate = sample.estimate("product", last)
  estimated = Clock.monotonic()
  Console.print("{typical} took {found - began}, and {estimate} took {estimated - found}")

  if typical.state("product") != last { fail Miss.wrong_product }
  if found - began > (estimated - found) * max_ratio { fail Miss.slow_typical_case }
}
