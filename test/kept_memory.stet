// Checks that what a program keeps from many scenarios of one network doesn't hold copies of the
// network's tables.

import random
import unix { Process }

import causes { ChainOptions, Network, Scenario, Variable, forward, gibbs, weighted }
import ../tests/support/variables { levels, random_network }

const megabyte = 1_000_000

type Miss = no_measurement | too_much_memory | wrong_state

fn peak_memory() -> Int {
  :ok(_, _, peak) = Process.resource_usage() else fail Miss.no_measurement
  peak
}

// Keeps what `make` returns for each report. It stops as soon as the whole program is over `limit`
// bytes, so that a miss doesn't fill the machine.
fn keep<T: Owned, E>(label: Str, count: Size, limit: Int, make: fn(Int) -> T fails E) -> List<T> {
  var kept = List<T>()
  while kept.size < count and peak_memory() < limit { kept.push(make(kept.size)) }
  Console.print("{kept.size} of {count} {label}: {peak_memory() / megabyte} MB")
  if peak_memory() >= limit { fail Miss.too_much_memory }
  kept
}

fn scenario_for(network: Network, report: Int) -> Scenario {
  Scenario(network, observed: [("v{report % 1_000}", levels[report % 3])])
}

fn check_reports() {
  var rng = random.new(1)
  network = random_network(edit rng, 1_000)
  limit = 100 * megabyte
  _ = keep("scenarios", 2_000, limit, report => scenario_for(network, report))
  for kind in ["typical cases", "drawn cases"] {
    cases = keep(kind, 2_000, limit, report => {
      sample = weighted(scenario_for(network, report), 100, () => rng.float())
      if kind == "typical cases" { sample.typical_case() } else { sample.cases[0] }
    })

    for report, case in cases {
      if case.state("v{report % 1_000}") != levels[report % 3] { fail Miss.wrong_state }
    }
  }
}

// Keeps several of each thing that a caller can, with far less room than one copy of the tables.
fn check_large_tables() {
  var rng = random.new(1)
  states = List.filled_by(1_000, n => "{n}")
  row = List.filled(states.size, 0.001)
  variables = [Variable { name: "day 0", states, table: [row] }] + List.filled_by(8, day => {
    table = List.filled(states.size, row)
    Variable { name: "day {day + 1}", states, parents: ["day {day}"], table }
  })

  network = Network(variables)
  limit = peak_memory() + 20 * megabyte
  _ = keep("networks", 10, limit, _ => network)
  scenarios = keep("scenarios", 10, limit, n => {
    Scenario(network, observed: [("day 8", states[n])], forced: [("day 4", states[n])])
  })

  options = ChainOptions { burn_in: 0, start: [("day 1", "0")] }
  samples = keep("samples", 30, limit, n => match n % 3 {
    0 => forward(scenarios[n / 3], 20_000, () => rng.float())
    1 => weighted(scenarios[n / 3], 10, () => rng.float())
    else => gibbs(scenarios[n / 3], 10, () => rng.float(), options).0
  })

  _ = keep("copies of samples", 30, limit, n => samples[n])
  _ = keep("drawn cases", 30, limit, n => samples[n].cases[0])
  _ = keep("typical cases", 30, limit, n => samples[n].typical_case())
}

// The peak never falls, so the smaller check has to come first.
fn main() {
  check_reports()
  check_large_tables()
}
