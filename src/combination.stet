// Counts the combinations of several variables' states, and turns a combination's number into those
// states. They're numbered as a table's rows are, with the last variable changing fastest.

import ./network { NetworkData, changed }

// Returns the number of combinations of some variables' states, or none if it's over the limit.
pub fn count_combinations(network: NetworkData, positions: [Size], limit: Size) -> Size? {
  claim if result is some(found) { found == combinations(network, positions) }
  claim if limit >= 1 {
    (result is none) == (combinations(network, positions) > limit)
  }

  var count = 1
  for index, position in positions {
    invariant count == combinations(network, positions[..index])

    proof more_variables_have_more_combinations(network, positions, index + 1)
    count *= network.nodes[position].variable.states.size
    if count > limit { return none }
  }

  count
}

// Gives the members the states of one of their combinations.
pub fn assign(network: NetworkData, members: [Size], edit states: [Size], combination: Size) {
  claim states == assigned(network, members, old states, combination)

  var rest = combination
  for index, member in reverse members {
    invariant assigned(network, members[..index], states, rest)
      == assigned(network, members, old states, combination)

    state_count = network.nodes[member].variable.states.size
    states[member] = rest % state_count
    rest /= state_count
  }
}

// The rest is only for proofs.

pub spec fn combinations(network: NetworkData, positions: [Size]) -> Int {
  claim result >= 1

  last = positions.last() else return 1
  combinations(network, positions[..positions.size - 1]) * network.state_count(last)
}

proof fn more_variables_have_more_combinations(
  network: NetworkData,
  positions: [Size],
  count: Int,
) {
  require 0 <= count <= positions.size
  claim combinations(network, positions[..count]) <= combinations(network, positions)

  if count < positions.size {
    more_variables_have_more_combinations(network, positions[..positions.size - 1], count)
  }
}

pub spec fn differ_only_in(members: [Size], a: [Size], b: [Size]) -> Bool {
  a.size == b.size and every position, state in a {
    b[position] == state or any member in members { member == position }
  }
}

// A case in which the members have been given one of their combinations.
pub spec fn assigned(
  network: NetworkData,
  members: [Size],
  states: [Size],
  combination: Size,
) -> [Size] {
  claim differ_only_in(members, states, result)
  decreases members.size

  last = members.last() else return states
  state_count = network.state_count(last)
  earlier = members[..members.size - 1]
  assigned(
    network,
    earlier,
    changed(states, last, combination % state_count),
    combination / state_count,
  )
}

// It makes no difference which combinations were tried before.
pub proof fn assigning_overwrites(
  network: NetworkData,
  members: [Size],
  a: [Size],
  b: [Size],
  combination: Size,
) {
  require differ_only_in(members, a, b)
  claim assigned(network, members, a, combination) == assigned(network, members, b, combination)
  decreases members.size

  if members.last() is some(last) {
    state_count = network.state_count(last)
    state = combination % state_count
    assigning_overwrites(
      network,
      members[..members.size - 1],
      changed(a, last, state),
      changed(b, last, state),
      combination / state_count,
    )
  }
}
