// This file is only here for its proofs, which go from the names that a user gives to what they
// read back.

import ./causes { ChainOptions, Count, GroupTooLarge, Network, Sample, Scenario, UnknownName }

pub type Method = forward | weighted | gibbs(ChainOptions)
pub type WhichCase = drawn(Size) | typical
pub data OutOfNumbers {}

// Whatever the random numbers are, every case has each value that was observed or forced.
pub fn read_back(
  network: Network,
  observed: [(Str, Str)],
  forced: [(Str, Str)],
  method: Method,
  count: Count,
  edit numbers: List<F64>,
  which: WhichCase,
  variable: Str,
) -> Text {
  claim if succeeds {
    every value in observed {
      if value.0 == variable { result == value.1 }
    }
  }

  claim if succeeds {
    every value in forced {
      if value.0 == variable { result == value.1 }
    }
  }

  sample = draw(Scenario(network, observed, forced), method, count, edit numbers)
  match which {
    :drawn(index) => sample.cases[index].state(variable)
    :typical => sample.typical_case().state(variable)
  }
}

// However unlikely the forced values are, no case is dropped or counts for less because of them.
pub fn only_force(
  network: Network,
  forced: [(Str, Str)],
  method: Method,
  count: Count,
  edit numbers: List<F64>,
) -> Sample {
  claim if succeeds {
    result.cases.size == count and every case in result.cases { case.weight == 1.0 }
  }

  draw(Scenario(network, [], forced), method, count, edit numbers)
}

// A scenario's suggested groups are never refused for that scenario.
pub fn follow_suggestions(scenario: Scenario, count: Count, edit numbers: List<F64>) -> Sample {
  claim not (fails GroupTooLarge) and not (fails UnknownName)

  options = ChainOptions { groups: causes.suggest_groups(scenario) }
  draw(scenario, :gibbs(options), count, edit numbers)
}

fn draw(scenario: Scenario, method: Method, count: Count, edit numbers: List<F64>) -> Sample {
  match method {
    :forward => causes.forward(scenario, count, () => next(edit numbers))
    :weighted => causes.weighted(scenario, count, () => next(edit numbers))
    :gibbs(options) => causes.gibbs(scenario, count, () => next(edit numbers), options).0
  }
}

fn next(edit numbers: List<F64>) -> F64 { numbers.pop() else fail OutOfNumbers {} }
