// A program that uses the package. Clouds bring rain and keep the sprinkler off, and either rain or
// the sprinkler can wet the grass.

import random

import causes { Estimate, Network, Scenario, Variable }

fn lawn() -> Network {
  Network([
    Variable { name: "sky", states: ["clear", "cloudy"], table: [[0.5, 0.5]] },
    Variable {
      name: "sprinkler",
      states: ["off", "on"],
      parents: ["sky"],
      table: [[0.5, 0.5], [0.9, 0.1]],
    },
    Variable {
      name: "rain",
      states: ["no", "yes"],
      parents: ["sky"],
      table: [[0.8, 0.2], [0.2, 0.8]],
    },
    Variable {
      name: "grass",
      states: ["dry", "wet"],
      parents: ["sprinkler", "rain"],
      table: [
        [1.0, 0.0],    // off, no
        [0.1, 0.9],    // off, yes
        [0.1, 0.9],    // on, no
        [0.01, 0.99],  // on, yes
      ],
    },
  ])
}

fn report(label: Str, estimate: Estimate) {
  size = estimate.effective_size.to_fixed(0)
  Console.print("  {label.pad_end(9)} {estimate.chance.to_fixed(3)}, worth {size} samples")
}

fn main() {
  network = lawn()
  var rng = random.new(2027)

  wet = Scenario(network, observed: [("grass", "wet")])
  kept = causes.forward(wet, 20_000, () => rng.float())
  weighted = causes.weighted(wet, 20_000, () => rng.float())
  (chain, warning) = causes.gibbs(wet, 20_000, () => rng.float())

  Console.print("Five days when the grass was wet:")
  for case in kept.cases.first_items(5) { Console.print("  {case}") }

  Console.print("The chance that it rained on such a day:")
  report("forward", kept.estimate("rain", "yes"))
  report("weighted", weighted.estimate("rain", "yes"))
  report("gibbs", chain.estimate("rain", "yes"))
  if warning is some(trap) { Console.print("  warning: {trap}") }

  Console.print("The chance of clouds when the sprinkler is on:")
  seen = Scenario(network, observed: [("sprinkler", "on")])
  turned_on = Scenario(network, forced: [("sprinkler", "on")])
  report("observed", causes.weighted(seen, 20_000, () => rng.float()).estimate("sky", "cloudy"))
  report("forced", causes.weighted(turned_on, 20_000, () => rng.float()).estimate("sky", "cloudy"))
}
