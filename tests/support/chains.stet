// Draws the chains of the tests and the scripts.

import random

import causes { Case, ChainOptions, Sample, Scenario, TrapWarning, gibbs }

pub fn chain(
  scenario: Scenario,
  seed: Int,
  options: ChainOptions = ChainOptions {},
  count: Int = 10_000,
) -> (Sample, TrapWarning?) {
  var rng = random.new(seed)
  gibbs(scenario, count, () => rng.float(), options)
}

// Numbers that never change are no help to a search that relies on luck.
pub type Luck = fair | always_lowest | always_middle | always_highest

// Returns the case that a chain has one sweep after its start.
pub fn first_case(
  scenario: Scenario,
  seed: Int,
  luck: Luck = :fair,
  start: List<(Str, Str)> = [],
) -> Case {
  var rng = random.new(seed)
  (sample, _) = gibbs(
    scenario,
    1,
    () => match luck {
      :fair => rng.float()
      :always_lowest => 0.0
      :always_middle => 0.5
      :always_highest => 1.0.nextafter(0.0)
    },
    ChainOptions { burn_in: 0, start },
  )

  sample.cases[0]
}
