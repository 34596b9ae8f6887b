// The cases that were drawn, and the chances that they suggest.

import ./effective_size
import ./network { NetworkData, UnknownName, Value }
import ./scenario { Scenario }

// A state for every variable. `weight` says how much it counts beside the sample's heaviest case,
// whose weight is 1.
pub type Case { network: Frozen<NetworkData>, states: List<Size>, pub readonly weight: F64 }

// A case as a sampler draws it. `log_weight` is the logarithm of its weight, on any common scale.
pub data Draw { states: List<Size>, log_weight: F64 = 0.0 }

// Cases are independent and count equally, or are independent and weighted by evidence, or were
// each made from the one before.
pub type Kind = plain | weighted | chain

pub type Sample { scenario: Scenario, kind: Kind, pub readonly cases: List<Case> }

// `effective_size` is the number of cases, discounted for uneven weights and for an event that
// rests on a few heavy cases, or in a chain for the event's correlation from case to case. It isn't
// a bound on the error. With rare causes it can be large while `chance` is far off, as README.md
// shows.
pub data Estimate { chance: F64, effective_size: F64 }

// No attempt agreed with the evidence, which is either impossible or too rare for that many.
pub data NoCaseFound { attempts: Int }

pub NoCaseFound is Shown {
  fn text(self) -> Text {
    "no case agreed with the evidence in {@attempts.with_noun("attempt", "attempts")}"
  }
}

// This variable's table gives its likeliest state no chance when its parents are in theirs.
pub data NoTypicalCase { variable: Text, state: Text }

pub NoTypicalCase is Shown {
  fn text(self) -> Text {
    "there's no typical case, since the variable \"{@variable}\" can't be \"{@state}\" "
      + "when its parents are in their likeliest states"
  }
}

pub type Count = Int where it >= 1

// Returns the name of the variable's state in this case.
pub fn Case.state(self, variable: Str) -> Str fails UnknownName {
  from self

  position = @network.position_of(variable)
  @network.nodes[position].variable.states[@states[position]]
}

pub Case is Shown {
  fn text(self) -> Text {
    values = List.filled_by(@states.size, position => {
      variable = @network.nodes[position].variable
      "{variable.name}={variable.states[@states[position]]}"
    })

    values.join(", ")
  }
}

internal fn Sample.new(scenario: Scenario, take draws: List<Draw>, kind: Kind) -> Sample {
  proved require every draw in draws { scenario.allows(draw.states) }
  claim result.cases.size == old draws.size and result.is_consistent_with(scenario)
  claim any top in old draws {
    every index, draw in old draws {
      not draw.log_weight > top.log_weight
        and result.cases[index].states == draw.states
        and identical(result.cases[index].weight, (draw.log_weight - top.log_weight).exp())
    }
  }

  claim if every draw in old draws { identical(draw.log_weight, 0.0) } { result.is_unweighted() }

  heaviest = draws.map(draw => draw.log_weight).max() else panic("a sample has at least one case")
  var cases = List<Case>()
  for draw in take draws {
    weight = (draw.log_weight - heaviest).exp()
    proof no_evidence_weighs_one(draw.log_weight, heaviest)
    cases.push(Case { network: scenario.network, states: draw.states, weight })
  }

  Sample { scenario, kind, cases }
}

// Estimates the chance that a variable is in a state.
pub fn Sample.estimate(self, variable: Str, state: Str) -> Estimate fails UnknownName {
  @estimate_joint([(variable, state)])
}

// Estimates the chance of each of a variable's states, in the order that they were declared.
pub fn Sample.estimate_each(self, variable: Str) -> List<(Text, Estimate)> fails UnknownName {
  network = @scenario.network
  states = network.nodes[network.position_of(variable)].variable.states
  states.map(state => (state, @estimate(variable, state)))
}

// Estimates the chance that several variables are all in the given states.
pub fn Sample.estimate_joint(self, values: [(Str, Str)]) -> Estimate fails UnknownName {
  wanted = values.map(((variable, state)) => @scenario.network.locate(variable, state))
  hits = @cases.map(case => wanted.all(value => case.states[value.position] == value.state))
  weights = @cases.map(case => case.weight)

  var hit_weight = 0.0
  for index, is_hit in hits {
    if is_hit { hit_weight += weights[index] }
  }

  size = match @kind {
    :weighted if not @is_settled(wanted) => effective_size.of_weighted_event(weights, hits)
    :chain if not @is_settled(wanted) => effective_size.of_chain(hits)
    :plain | :weighted | :chain => effective_size.of_weights(weights)
  }

  Estimate { chance: hit_weight / weights.sum(), effective_size: size }
}

// Says whether the observed and forced values decide an event by themselves. If so, it's no sign of
// a stuck chain or a missed cause that the event never changes.
fn Sample.is_settled(self, wanted: [Value]) -> Bool {
  // Otherwise a stuck chain would be credited with every case.
  claim if result { is_constant(@scenario, wanted) }

  roles = @scenario.roles
  wanted.all(value => roles[value.position] is not :free)
    or wanted.any(value => not roles[value.position].admits(value.state))
}

// Returns the case in which each variable has the first of its states whose total weight is within
// a billionth of the greatest. It needn't have been drawn, and its weight is 1. Each state wins by
// itself, so a zero in a table can rule them out together, and then this fails.
pub fn Sample.typical_case(self) -> Case fails NoTypicalCase {
  claim if succeeds { @are_likeliest(result.states) and result.weight == 1.0 }

  // Like a case that was drawn, it has the given values and is possible.
  claim if succeeds {
    identical(result.network, @scenario.network) and @scenario.allows(result.states)
  }

  claim fails == not @scenario.allows(@likeliest_states())

  states = @likeliest_states()
  for position, node in @scenario.network.nodes {
    state = states[position]
    if @scenario.uses_table(position) and not node.chances(states)[state] > 0.0 {
      fail NoTypicalCase { variable: node.variable.name, state: node.variable.states[state] }
    }
  }

  Case { network: @scenario.network, states, weight: 1.0 }
}

fn Sample.likeliest_states(self) -> List<Size> {
  claim @are_likeliest(result)

  totals = @total_weights()
  List.filled_by(totals.size, position => match @scenario.roles[position] {
    :free => first_leader(totals[position])
    :observed(given) | :forced(given) => given
  })
}

// Each weight has been rounded, so totals that should be equal seldom quite are.
fn first_leader(totals: [i128]) -> Size {
  greatest = totals.max() else panic("a variable has a state")
  totals.find_where(total => greatest - total <= greatest / 1_000_000_000)
    else panic("the greatest ties with itself")
}

// Weights are added up as whole numbers of units. As floats, the totals of a hundred million cases
// could drift apart by more than a tie allows.
const units_per_weight = F64(1 << 62)

// Returns the total weight of each state of each variable, in units.
fn Sample.total_weights(self) -> List<List<i128>> {
  claim @are_totals(result, @cases)

  var totals = @scenario.network.nodes.map(node => List.filled(node.variable.states.size, i128(0)))
  for case in @cases { case.add_weight_to(edit totals) }

  totals
}

fn Case.add_weight_to(self, edit totals: [List<i128>]) {
  claim every position, before in old totals {
    totals[position].size == before.size and every state, total in before {
      totals[position][state] == total + @units_for(position, state)
    }
  }

  units = (@weight * units_per_weight).to_int(low: 0) else panic("a weight is from 0 to 1")
  for position, state in @states { totals[position][state] += units }
}

// The rest is only for proofs.

// Whether the sample is this scenario's, and every case has its observed and forced values, and a
// positive chance in the table of each variable that isn't forced.
pub spec fn Sample.is_consistent_with(self, scenario: Scenario) -> Bool {
  identical(@scenario, scenario) and every case in @cases {
    identical(case.network, scenario.network) and scenario.allows(case.states)
  }
}

// Whether each case's weight is how likely it makes the observed values, divided by how likely the
// heaviest case makes them.
pub spec fn Sample.is_weighted_by_evidence(self, scenario: Scenario) -> Bool {
  any heaviest in @cases {
    most = scenario.log_evidence(heaviest.states, heaviest.states.size)
    every case in @cases {
      own = scenario.log_evidence(case.states, case.states.size)
      not own > most and identical(case.weight, (own - most).exp())
    }
  }
}

pub spec fn Sample.is_unweighted(self) -> Bool {
  every case in @cases { case.weight == 1.0 }
}

// Whether each variable has its observed or forced state, or else the first that ties for the lead.
spec fn Sample.are_likeliest(self, states: [Size]) -> Bool {
  states.size == @scenario.roles.size and every position, role in @scenario.roles {
    role.admits(states[position])
      and if role is :free {
        @ties_for_lead(position, states[position])
          and every earlier in 0..states[position] { not @ties_for_lead(position, earlier) }
      }
  }
}

// Whether a state's total weight falls short of no other's by over a billionth of that one.
spec fn Sample.ties_for_lead(self, position: Size, state: Int) -> Bool {
  every other in 0..@scenario.network.state_count(position) {
    rival = total_weight(@cases, position, other)
    (rival - total_weight(@cases, position, state)) * 1_000_000_000 <= rival
  }
}

spec fn Sample.are_totals(self, totals: [List<i128>], cases: [Case]) -> Bool {
  totals.size == @scenario.network.nodes.size and every position, node in @scenario.network.nodes {
    totals[position].size == node.variable.states.size
      and every state, total in totals[position] { total == total_weight(cases, position, state) }
  }
}

// Adds up the weights of the cases in which a variable has a state.
spec fn total_weight(cases: [Case], position: Int, state: Int) -> Int {
  claim result >= 0

  last = cases.last() else return 0
  total_weight(cases[..cases.size - 1], position, state) + last.units_for(position, state)
}

// The case's weight as a whole number of units of 2^-62, or 0 if the variable has another state.
spec fn Case.units_for(self, position: Int, state: Int) -> Int {
  if @states.get(position) is some(own) and own == state {
    (@weight * F64(1 << 62)).to_int(low: 0) else 0
  } else {
    0
  }
}

// Whether an event holds in all of a scenario's possible cases, or in none of them.
spec fn is_constant(scenario: Scenario, event: [Value]) -> Bool {
  every a: List<Size> {
    every b: List<Size> {
      if scenario.allows(a) and scenario.allows(b) { holds_in(event, a) == holds_in(event, b) }
    }
  }
}

spec fn holds_in(event: [Value], states: [Size]) -> Bool {
  every value in event { states.get(value.position) == value.state }
}

proof fn no_evidence_weighs_one(log_weight: F64, heaviest: F64) {
  claim if identical(log_weight, 0.0) and identical(heaviest, 0.0) {
    (log_weight - heaviest).exp() == 1.0
  } by {
    prove 0.0.exp() == 1.0
  }
}
