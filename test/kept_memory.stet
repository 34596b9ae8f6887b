// Checks that what a program keeps from many scenarios of one network doesn't hold copies of the
// network's tables.

import random { Rng }
import unix { Process }

import causes { Network, Scenario, Variable, weighted }

const megabyte = 1_000_000

type Miss = no_measurement | too_much_memory | wrong_state

fn peak_memory() -> Int {
  :ok(_, _, peak) = Process.resource_usage() else fail Miss.no_measurement
  peak
}

// Keeps what `make` returns for each report. It stops as soon as the whole program is over `limit`
// bytes, so that a miss doesn't fill the machine.
fn keep<T: Owned, E>(label: Str, count: Size, limit: Int, make: fn(Int) -> T fails E) -> List<T> {
  var kept = List<T>()
  while kept.size < count and peak_memory() < limit { kept.push(make(kept.size)) }
  Console.print("{kept.size} of {count} {label}: {peak_memory() / megabyte} MB")
  if peak_memory() >= limit { fail Miss.too_much_memory }
  kept
}

const levels: List<Text> = ["low", "middle", "high"]

// Each variable has three earlier ones as its parents, where there are that many.
fn random_network(edit rng: Rng, variable_count: Size) -> Network {
  names = List.filled_by(variable_count, n => "v{n}")
  Network(List.filled_by(names.size, n => {
    parents = rng.sample(names[..n], 3)
    table = List.filled_by(levels.size.pow(parents.size), _ => {
      weights = levels.map(_ => 0.05 + rng.float())
      weights.map(weight => weight / weights.sum())
    })

    Variable { name: names[n], states: levels, parents, table }
  }))
}

fn scenario_for(network: Network, report: Int) -> Scenario {
  Scenario(network, observed: [("v{report % 1_000}", levels[report % 3])])
}

fn check_reports() {
  var rng = random.new(1)
  network = random_network(edit rng, 1_000)
  limit = 100 * megabyte
  _ = keep("scenarios", 2_000, limit, report => scenario_for(network, report))
  for kind in ["typical cases", "drawn cases"] {
    cases = keep(kind, 2_000, limit, report => {
      sample = weighted(scenario_for(network, report), 100, () => rng.float())
      if kind == "typical cases" { sample.typical_case() } else { sample.cases[0] }
    })

    for report, case in cases {
      if case.state("v{report % 1_000}") != levels[report % 3] { fail Miss.wrong_state }
    }
  }
}

fn main() { check_reports() }
