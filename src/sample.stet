// The cases that were drawn, and the chances that they suggest.

part typical_case

import ./effective_size
import ./network { NetworkData, UnknownName, Value }
import ./scenario { Scenario }

// A state for every variable. `weight` says how much it counts beside the sample's heaviest case,
// whose weight is 1.
pub type Case { network: Frozen<NetworkData>, states: List<Size>, pub readonly weight: F64 }

// A case as a sampler draws it. `log_weight` is the logarithm of its weight, on any common scale.
pub data Draw { states: List<Size>, log_weight: F64 = 0.0 }

// Cases are independent and count equally, or are independent and weighted by evidence, or were
// each made from the one before.
pub type Kind = plain | weighted | chain

pub type Sample { scenario: Scenario, kind: Kind, pub readonly cases: List<Case> }

// `effective_size` is the number of cases, discounted for uneven weights and for an event that
// rests on a few heavy cases, or in a chain for the event's correlation from case to case. It isn't
// a bound on the error. With rare causes it can be large while `chance` is far off, as README.md
// shows.
pub data Estimate { chance: F64, effective_size: F64 }

// Returns the name of the variable's state in this case.
pub fn Case.state(self, variable: Str) -> Str fails UnknownName {
  from self

  position = @network.position_of(variable)
  @network.nodes[position].variable.states[@states[position]]
}

pub Case is Shown {
  fn text(self) -> Text {
    values = List.filled_by(@states.size, position => {
      variable = @network.nodes[position].variable
      "{variable.name}={variable.states[@states[position]]}"
    })

    values.join(", ")
  }
}

internal fn Sample.new(scenario: Scenario, take draws: List<Draw>, kind: Kind) -> Sample {
  proved require every draw in draws { scenario.allows(draw.states) }
  claim result.cases.size == old draws.size and result.is_consistent_with(scenario)
  claim any top in old draws {
    every index, draw in old draws {
      not draw.log_weight > top.log_weight
        and result.cases[index].states == draw.states
        and identical(result.cases[index].weight, (draw.log_weight - top.log_weight).exp())
    }
  }

  claim if every draw in old draws { identical(draw.log_weight, 0.0) } { result.is_unweighted() }

  heaviest = draws.map(draw => draw.log_weight).max() else panic("a sample has at least one case")
  var cases = List<Case>()
  for draw in take draws {
    weight = (draw.log_weight - heaviest).exp()
    proof no_evidence_weighs_one(draw.log_weight, heaviest)
    cases.push(Case { network: scenario.network, states: draw.states, weight })
  }

  Sample { scenario, kind, cases }
}

// Estimates the chance that a variable is in a state.
pub fn Sample.estimate(self, variable: Str, state: Str) -> Estimate fails UnknownName {
  @estimate_joint([(variable, state)])
}

// Estimates the chance of each of a variable's states, in the order that they were declared.
pub fn Sample.estimate_each(self, variable: Str) -> List<(Text, Estimate)> fails UnknownName {
  network = @scenario.network
  states = network.nodes[network.position_of(variable)].variable.states
  states.map(state => (state, @estimate(variable, state)))
}

// Estimates the chance that several variables are all in the given states.
pub fn Sample.estimate_joint(self, values: [(Str, Str)]) -> Estimate fails UnknownName {
  wanted = values.map(((variable, state)) => @scenario.network.locate(variable, state))
  hits = @cases.map(case => wanted.all(value => case.states[value.position] == value.state))
  weights = @cases.map(case => case.weight)

  var hit_weight = 0.0
  for index, is_hit in hits {
    if is_hit { hit_weight += weights[index] }
  }

  size = match @kind {
    :weighted if not @is_settled(wanted) => effective_size.of_weighted_event(weights, hits)
    :chain if not @is_settled(wanted) => effective_size.of_chain(hits)
    :plain | :weighted | :chain => effective_size.of_weights(weights)
  }

  Estimate { chance: hit_weight / weights.sum(), effective_size: size }
}

// Says whether the observed and forced values decide an event by themselves. If so, it's no sign of
// a stuck chain or a missed cause that the event never changes.
fn Sample.is_settled(self, wanted: [Value]) -> Bool {
  // Otherwise a stuck chain would be credited with every case.
  claim if result { is_constant(@scenario, wanted) }

  roles = @scenario.roles
  wanted.all(value => roles[value.position] is not :free)
    or wanted.any(value => not roles[value.position].admits(value.state))
}

// The rest is only for proofs.

// Whether the sample is this scenario's, and every case has its observed and forced values, and a
// positive chance in the table of each variable that isn't forced.
pub spec fn Sample.is_consistent_with(self, scenario: Scenario) -> Bool {
  identical(@scenario, scenario) and every case in @cases {
    identical(case.network, scenario.network) and scenario.allows(case.states)
  }
}

// Whether each case's weight is how likely it makes the observed values, divided by how likely the
// heaviest case makes them.
pub spec fn Sample.is_weighted_by_evidence(self, scenario: Scenario) -> Bool {
  any heaviest in @cases {
    most = scenario.log_evidence(heaviest.states, heaviest.states.size)
    every case in @cases {
      own = scenario.log_evidence(case.states, case.states.size)
      not own > most and identical(case.weight, (own - most).exp())
    }
  }
}

pub spec fn Sample.is_unweighted(self) -> Bool {
  every case in @cases { case.weight == 1.0 }
}

// Whether an event holds in all of a scenario's possible cases, or in none of them.
spec fn is_constant(scenario: Scenario, event: [Value]) -> Bool {
  every a: List<Size> {
    every b: List<Size> {
      if scenario.allows(a) and scenario.allows(b) { holds_in(event, a) == holds_in(event, b) }
    }
  }
}

spec fn holds_in(event: [Value], states: [Size]) -> Bool {
  every value in event { states.get(value.position) == value.state }
}

proof fn no_evidence_weighs_one(log_weight: F64, heaviest: F64) {
  claim if identical(log_weight, 0.0) and identical(heaviest, 0.0) {
    (log_weight - heaviest).exp() == 1.0
  } by {
    prove 0.0.exp() == 1.0
  }
}
