// Times each method on 100,000 cases of a network of 1,000 variables, each with three states and up
// to three parents.

import random { Rng }

import causes { Network, Sample, Scenario, Variable }

const variable_count = 1_000
const case_count = 100_000

fn random_variable(edit rng: Rng, name: Str, earlier: [Text]) -> Variable {
  parents = rng.sample(earlier, 3)
  table = List.filled_by(3.pow(parents.size), _ => {
    weights = List.filled_by(3, _ => 0.05 + rng.float())
    weights.map(weight => weight / weights.sum())
  })

  Variable { name, states: ["low", "middle", "high"], parents, table }
}

fn time<E>(label: Str, draw: fn() -> Sample fails E) {
  began = Clock.monotonic()
  sample = draw()
  drawn = Clock.monotonic()
  estimate = sample.estimate("v0", "low")
  estimated = Clock.monotonic()
  typical = sample.typical_case()
  summed_up = Clock.monotonic()
  Console.print("{label}: {sample.cases.size} cases in {drawn - began}")
  Console.print("  {estimate} in {estimated - drawn}")
  Console.print("  a typical case with v0={typical.state("v0")} in {summed_up - estimated}")
}

fn main() {
  var rng = random.new(1)
  names = List.filled_by(variable_count, n => "v{n}")
  network =
    Network(List.filled_by(names.size, n => random_variable(edit rng, names[n], names[..n])))
  scenario = Scenario(network, observed: [("v5", "high"), ("v999", "low")], forced: [("v9", "low")])

  time("forward", () => causes.forward(scenario, case_count, () => rng.float()))
  time("weighted", () => causes.weighted(scenario, case_count, () => rng.float()))
  time("gibbs", () => causes.gibbs(scenario, case_count, () => rng.float()).0)
}
