// The cases that were drawn.

import ./network { Network, UnknownName }
import ./scenario { Scenario }

// A state for every variable. `weight` says how much it counts beside the sample's heaviest case,
// whose weight is 1.
pub type Case { network: Frozen<Network>, states: List<Size>, pub readonly weight: F64 }

// A case as a sampler draws it. `log_weight` is the logarithm of its weight, on any common scale.
pub data Draw { states: List<Size>, log_weight: F64 = 0.0 }

pub type Sample { scenario: Scenario, pub readonly cases: List<Case> }

// No attempt agreed with the evidence, which is either impossible or too rare for that many.
pub data NoCaseFound { attempts: Int }

pub NoCaseFound is Shown {
  fn text(self) -> Text {
    "no case agreed with the evidence in {@attempts.with_noun("attempt", "attempts")}"
  }
}

pub type Count = Int where it >= 1

// Returns the name of the variable's state in this case.
pub fn Case.state(self, variable: Str) -> Str fails UnknownName {
  from self

  position = @network.position_of(variable)
  @network.nodes[position].variable.states[@states[position]]
}

pub Case is Shown {
  fn text(self) -> Text {
    values = List.filled_by(@states.size, position => {
      variable = @network.nodes[position].variable
      "{variable.name}={variable.states[@states[position]]}"
    })

    values.join(", ")
  }
}

internal fn Sample.new(scenario: Scenario, take draws: List<Draw>) -> Sample {
  heaviest = draws.map(draw => draw.log_weight).max() else panic("a sample has at least one case")
  var cases = List<Case>()
  for draw in take draws {
    weight = (draw.log_weight - heaviest).exp()
    cases.push(Case { network: scenario.network, states: draw.states, weight })
  }

  Sample { scenario, cases }
}
