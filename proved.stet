// This file is only here for its proof, which follows a value from the names that a user gives to
// the name that they read back.

import ./causes { ChainOptions, Count, Network, Scenario }

pub type Method = forward | weighted | gibbs(ChainOptions)
pub data OutOfNumbers {}

// Whatever the random numbers are, every case has each value that was observed or forced.
pub fn read_back(
  network: Network,
  observed: [(Str, Str)],
  forced: [(Str, Str)],
  method: Method,
  count: Count,
  edit numbers: List<F64>,
  case_index: Size,
  variable: Str,
) -> Text {
  claim if succeeds {
    every value in observed {
      if value.0 == variable { result == value.1 }
    }
  }

  claim if succeeds {
    every value in forced {
      if value.0 == variable { result == value.1 }
    }
  }

  scenario = Scenario(network, observed, forced)
  sample = match method {
    :forward => causes.forward(scenario, count, () => next(edit numbers))
    :weighted => causes.weighted(scenario, count, () => next(edit numbers))
    :gibbs(options) => causes.gibbs(scenario, count, () => next(edit numbers), options).0
  }

  sample.cases[case_index].state(variable)
}

fn next(edit numbers: List<F64>) -> F64 { numbers.pop() else fail OutOfNumbers {} }
