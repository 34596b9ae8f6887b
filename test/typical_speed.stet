// Checks that finding a typical case doesn't read every case once for each state. Its time is
// compared with one estimate's, which keeps the machine's speed out of it.

import random

import causes { Network, Scenario, Variable, forward }
import ../tests/support/stopwatch { timed }

const state_count = 10_000
const case_count = 100_000
const max_ratio = 100

type Miss = wrong_product | slow_typical_case

fn main() {
  states = List.filled_by(state_count, n => "product {n}")
  last = states[state_count - 1]
  chances = List.filled(state_count - 1, 0.5 / F64(state_count - 1)) + [0.5]
  network = Network([Variable { name: "product", states, table: [chances] }])
  var rng = random.new(1)
  sample = forward(Scenario(network), case_count, () => rng.float())

  (typical, summing_up) = timed(() => sample.typical_case())
  (estimate, estimating) = timed(() => sample.estimate("product", last))
  Console.print("{typical} took {summing_up}, and {estimate} took {estimating}")

  if typical.state("product") != last { fail Miss.wrong_product }
  if summing_up > estimating * max_ratio { fail Miss.slow_typical_case }
}
