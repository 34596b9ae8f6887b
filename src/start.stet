// Finds a possible case for a chain to start from.
//
// Drawing from the tables until a case fits would seldom succeed if the evidence needs a few rare
// causes. So this search keeps the states that each variable could still have, and after every
// choice strikes out those that the tables' zeros rule out, which is known as arc consistency.

import ./choice { choose }
import ./network { Node }
import ./sample { Count, NoCaseFound }
import ./scenario { Scenario, can_extend }

// The zeros in the tables rule out every case that has the given values.
pub data ImpossibleValues {}

pub ImpossibleValues is Shown {
  fn text(self) -> Text { "the tables rule out every case that has the given values" }
}

type Candidates {
  // For each state of each variable, whether it hasn't been struck out.
  is_open: List<List<Bool>>,
  // Each variable that the latest choice narrowed, with what was open before.
  undo_log: List<(Size, List<Bool>)> = [],
}

pub fn find<E>(scenario: Scenario, attempts: Count, random: fn() -> F64 fails E) -> List<Size> {
  claim if succeeds { scenario.allows(result) }

  nodes = scenario.network.nodes
  var candidates = Candidates(scenario)
  if not candidates.narrow(scenario, List.filled_by(nodes.size, position => Size(position))) {
    fail ImpossibleValues {}
  }

  // The first attempt follows the tables, so that the chain starts somewhere likely. If later ones
  // did too, they would keep making the same likely choices that led nowhere.
  for tried in 0..attempts {
    if attempt(scenario, copy candidates, random, is_uniform: tried > 0) is some(states) {
      return states
    }
  }

  fail NoCaseFound { attempts }
}

// Draws each variable from its open states. Returns none at a dead end, which can only happen where
// two variables are linked by more than one path.
fn attempt<E>(
  scenario: Scenario,
  take candidates: Candidates,
  random: fn() -> F64 fails E,
  is_uniform: Bool,
) -> List<Size>? {
  claim if succeeds and result is some(found) { scenario.allows(found) }

  var states = List<Size>()
  for position, node in scenario.network.nodes {
    state = match scenario.roles[position] {
      :forced(forced) => forced
      :observed(observed) if node.chances(states)[observed] > 0.0 => observed
      :observed(_) => panic("parents that rule out an observed value were struck out")
      :free => {
        weights =
          node.chances(states).map(chance => if is_uniform and chance > 0.0 { 1.0 } else { chance })
        try candidates.choose_open(scenario, position, weights, random)
      }
    }

    proof can_extend(scenario, states, state)
    states.push(state)
  }

  states
}

fn Candidates.new(scenario: Scenario) -> Candidates {
  var is_open = List<List<Bool>>()
  for position, node in scenario.network.nodes {
    role = scenario.roles[position]
    is_open.push(List.filled_by(node.variable.states.size, state => role.admits(state)))
  }

  Candidates { is_open }
}

// Draws from a variable's open states until one of them can be settled on. Returns none if none
// can.
fn Candidates.choose_open<E>(
  edit self,
  scenario: Scenario,
  position: Size,
  weights: [F64],
  random: fn() -> F64 fails E,
) -> Size? {
  claim if succeeds and result is some(state) { state < weights.size and weights[state] > 0.0 }

  var untried = List.filled_by(weights.size, state => {
    if @is_open[position][state] { weights[state] } else { 0.0 }
  })

  while untried.any(weight => weight > 0.0) {
    chosen = choose(untried, random())
    if @settle(scenario, position, chosen) { return chosen }
    untried[chosen] = 0.0
  }

  none
}

// Strikes out a variable's other states, and all that follows from that. If some variable would
// have no state left, this changes nothing and returns false.
fn Candidates.settle(edit self, scenario: Scenario, position: Size, chosen: Size) -> Bool {
  @undo_log.clear()
  @keep_only(position, List.filled_by(@is_open[position].size, state => state == chosen))
  if @narrow(scenario, scenario.network.nodes[position].children) { return true }

  for (narrowed, was_open) in reverse @undo_log { @is_open[narrowed] = was_open }
  false
}

fn Candidates.keep_only(edit self, position: Size, take is_kept: List<Bool>) {
  @undo_log.push((position, replace(edit @is_open[position], is_kept)))
}

// Strikes out what the tables at these positions rule out, and all that follows from that.
// Returns false if a variable has no state left.
fn Candidates.narrow(edit self, scenario: Scenario, positions: [Size]) -> Bool {
  nodes = scenario.network.nodes
  var pending = Set.of(positions)
  while not pending.is_empty() {
    var changed = Set<Size>()
    for position in pending {
      if not scenario.uses_table(position) { continue }
      members = nodes[position].parents.map(parent => parent.position) + [position]
      for index, is_supported in @supported_states(nodes[position], members) {
        if not is_supported.has(true) { return false }
        member = members[index]
        if is_supported != @is_open[member] {
          @keep_only(member, is_supported)
          changed.add(member)
        }
      }
    }

    pending = copy changed
    for position in changed { pending.extend(nodes[position].children) }
  }

  true
}

// `members` are a node's parents and then the node itself. For each of them, this returns the
// states that appear in some positive entry of the node's table whose states are all open.
fn Candidates.supported_states(self, node: Node, members: [Size]) -> List<List<Bool>> {
  var supported = members.map(member => List.filled(@is_open[member].size, false))
  var entry = List.filled(members.size, 0)
  for chances in node.variable.table {
    for chance in chances {
      if chance > 0.0 and @are_open(members, entry) {
        for index, state in entry { supported[index][state] = true }
      }

      // Move on to the next entry's states, like an odometer.
      for index in reverse 0..entry.size {
        entry[index] = (entry[index] + 1) % supported[index].size
        if entry[index] != 0 { break }
      }
    }
  }

  supported
}

fn Candidates.are_open(self, members: [Size], states: [Int]) -> Bool {
  every index, member in members { @is_open[member][states[index]] }
}
