// Checks that the search for a chain's start doesn't take much longer than building the network,
// which reads each chance once. Comparing the two keeps the machine's speed out of it.

import random

import causes { ChainOptions, Network, Scenario, Variable, gibbs }

const level_count = 200
const day_count = 365
const max_ratio = 10

// A stock's level on each day of a year, which moves by at most one from the day before.
fn stock_levels() -> List<Variable> {
  states = List.filled_by(level_count, level => "{level}")
  table = List.filled_by(level_count, before => {
    weights =
      List.filled_by(level_count, after => if (after - before).abs() <= 1 { 1.0 } else { 0.0 })
    weights.map(weight => weight / weights.sum())
  })

  first = Variable { name: "day 0", states, table: [table[level_count / 2]] }
  [first] + List.filled_by(day_count, day => {
    Variable { name: "day {day + 1}", states, parents: ["day {day}"], table }
  })
}

fn main() -> u8 {
  variables = stock_levels()
  began = Clock.monotonic()
  scenario = Scenario(Network(variables), observed: [("day 365", "100")])
  built = Clock.monotonic()

  var rng = random.new(1)
  _ = gibbs(scenario, 1, () => rng.float(), ChainOptions { burn_in: 0 })
  (building, starting) = (built - began, Clock.monotonic() - built)
  Console.print("built in {building}, and started in {starting}")
  if starting <= building * max_ratio { 0 } else { 1 }
}
