// Variables that the tests, the scripts and the benchmark share.

import random { Rng }

import causes { Network, Variable }

// Returns a variable that's "no" or "yes", from the chance of "yes" in each row.
pub fn yes_no(name: Str, parents: List<Text>, chances: [F64]) -> Variable {
  Variable { name, states: ["no", "yes"], parents, table: chances.map(yes => [1.0 - yes, yes]) }
}

// Returns a variable whose states are the numbers from 0.
pub fn numbered(name: Str, parents: List<Text>, table: List<List<F64>>) -> Variable {
  Variable { name, states: List.filled_by(table[0].size, n => "{n}"), parents, table }
}

// Returns one with no parents, whose numbers are equally likely.
pub fn uniform(name: Str, state_count: Size) -> Variable {
  numbered(name, [], [List.filled(state_count, 1.0 / F64(state_count))])
}

pub const levels: List<Text> = ["low", "middle", "high"]

// Each variable has three earlier ones as its parents, where there are that many.
pub fn random_network(edit rng: Rng, variable_count: Size) -> Network {
  names = List.filled_by(variable_count, n => "v{n}")
  Network(List.filled_by(names.size, n => {
    parents = rng.sample(names[..n], 3)
    table = List.filled_by(levels.size.pow(parents.size), _ => {
      weights = levels.map(_ => 0.05 + rng.float())
      weights.map(weight => weight / weights.sum())
    })

    Variable { name: names[n], states: levels, parents, table }
  }))
}
