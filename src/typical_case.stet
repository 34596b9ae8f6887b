// Sums up a sample as one case, in which each variable has its likeliest state.

part of sample

// This variable's table gives its likeliest state no chance when its parents are in theirs.
pub data NoTypicalCase { variable: Text, state: Text }

pub NoTypicalCase is Shown {
  fn text(self) -> Text {
    "there's no typical case, since the variable \"{@variable}\" can't be \"{@state}\" "
      + "when its parents are in their likeliest states"
  }
}

// Returns the case in which each variable has the first of its states whose total weight is within
// a billionth of the greatest. It needn't have been drawn, and its weight is 1. Each state wins by
// itself, so a zero in a table can rule them out together, and then this fails.
pub fn Sample.typical_case(self) -> Case fails NoTypicalCase {
  claim if succeeds { @are_likeliest(result.states) and result.weight == 1.0 }

  // Like a case that was drawn, it has the given values and is possible.
  claim if succeeds {
    identical(result.network, @scenario.network) and @scenario.allows(result.states)
  }

  claim fails == not @scenario.allows(@likeliest_states())

  states = @likeliest_states()
  for position, node in @scenario.network.nodes {
    state = states[position]
    if @scenario.uses_table(position) and not node.chances(states)[state] > 0.0 {
      fail NoTypicalCase { variable: node.variable.name, state: node.variable.states[state] }
    }
  }

  Case { network: @scenario.network, states, weight: 1.0 }
}

fn Sample.likeliest_states(self) -> List<Size> {
  claim @are_likeliest(result)

  totals = @total_weights()
  List.filled_by(totals.size, position => match @scenario.roles[position] {
    :free => first_leader(totals[position])
    :observed(given) | :forced(given) => given
  })
}

// Each weight has been rounded, so totals that should be equal seldom quite are.
fn first_leader(totals: [i128]) -> Size {
  greatest = totals.max() else panic("a variable has a state")
  totals.find_where(total => greatest - total <= greatest / 1_000_000_000)
    else panic("the greatest ties with itself")
}

// Weights are added up as whole numbers of units. As floats, the totals of a hundred million cases
// could drift apart by more than a tie allows.
const units_per_weight = F64(1 << 62)

// Returns the total weight of each state of each variable, in units.
fn Sample.total_weights(self) -> List<List<i128>> {
  claim @are_totals(result, @cases)

  var totals = @scenario.network.nodes.map(node => List.filled(node.variable.states.size, i128(0)))
  for case in @cases { case.add_weight_to(edit totals) }

  totals
}

fn Case.add_weight_to(self, edit totals: [List<i128>]) {
  claim every position, before in old totals {
    totals[position].size == before.size and every state, total in before {
      totals[position][state] == total + @units_for(position, state)
    }
  }

  units = (@weight * units_per_weight).to_int(low: 0) else panic("a weight is from 0 to 1")
  for position, state in @states { totals[position][state] += units }
}

// The rest is only for proofs.

// Whether each variable has its observed or forced state, or else the first that ties for the lead.
spec fn Sample.are_likeliest(self, states: [Size]) -> Bool {
  states.size == @scenario.roles.size and every position, role in @scenario.roles {
    role.admits(states[position])
      and if role is :free {
        @ties_for_lead(position, states[position])
          and every earlier in 0..states[position] { not @ties_for_lead(position, earlier) }
      }
  }
}

// Whether a state's total weight falls short of no other's by over a billionth of that one.
spec fn Sample.ties_for_lead(self, position: Size, state: Int) -> Bool {
  every other in 0..@scenario.network.state_count(position) {
    rival = total_weight(@cases, position, other)
    (rival - total_weight(@cases, position, state)) * 1_000_000_000 <= rival
  }
}

spec fn Sample.are_totals(self, totals: [List<i128>], cases: [Case]) -> Bool {
  totals.size == @scenario.network.nodes.size and every position, node in @scenario.network.nodes {
    totals[position].size == node.variable.states.size
      and every state, total in totals[position] { total == total_weight(cases, position, state) }
  }
}

// Adds up the weights of the cases in which a variable has a state.
spec fn total_weight(cases: [Case], position: Int, state: Int) -> Int {
  claim result >= 0

  last = cases.last() else return 0
  total_weight(cases[..cases.size - 1], position, state) + last.units_for(position, state)
}

// The case's weight as a whole number of units of 2^-62, or 0 if the variable has another state.
spec fn Case.units_for(self, position: Int, state: Int) -> Int {
  if @states.get(position) is some(own) and own == state {
    (@weight * F64(1 << 62)).to_int(low: 0) else 0
  } else {
    0
  }
}
