// Keeps the states that each variable could still have, and after every choice strikes out those
// that the tables' zeros rule out, which is known as arc consistency.

import ./network { Node }
import ./scenario { Scenario }

pub type Candidates {
  // For each state of each variable, whether it hasn't been struck out.
  pub readonly is_open: List<List<Bool>>,
  // For each table, member and state, where `find_support` last stopped.
  bookmarks: List<List<List<Size>>>,
  // Each variable that the latest choice narrowed, with what was open before.
  undo_log: List<(Size, List<Bool>)> = [],
  // What has struck states out since the first choice, oldest first.
  reasons: List<Reason> = [],
}

// The table at one position struck out a state of the variable at another, or at the same one.
data Reason { variable: Size, table: Size }

// Strikes out what the given values rule out. Returns none if that leaves a variable with no state.
pub fn find_candidates(scenario: Scenario) -> Candidates? {
  var candidates = Candidates(scenario), steps = 0
  positions = List.filled_by(scenario.network.nodes.size, position => Size(position))
  if candidates.narrow(scenario, positions, edit steps) is not none { return none }

  // No choice is to blame for what's been struck out so far.
  candidates.reasons.clear()
  candidates
}

fn Candidates.new(scenario: Scenario) -> Candidates {
  var is_open = List<List<Bool>>()
  for position, node in scenario.network.nodes {
    role = scenario.roles[position]
    is_open.push(List.filled_by(node.variable.states.size, state => role.admits(state)))
  }

  bookmarks = List.filled_by(is_open.size, position => {
    scenario.network.family_of(position).map(member => List.filled(is_open[member].size, Size(0)))
  })

  Candidates { is_open, bookmarks }
}

// Strikes out a variable's other states, and all that follows from that. If some variable would
// have no state left, this reopens them, notes the reason and returns false. It adds one to `steps`
// for each entry of a table that it reads.
pub fn Candidates.settle(
  edit self,
  scenario: Scenario,
  position: Size,
  chosen: Size,
  edit steps: Int,
) -> Bool {
  @undo_log.clear()
  @keep_only(position, List.filled_by(@is_open[position].size, state => state == chosen))
  table = @narrow(scenario, scenario.network.nodes[position].children, edit steps) else return true

  @reasons.push(Reason { variable: position, table })
  for (narrowed, was_open) in reverse @undo_log { @is_open[narrowed] = was_open }
  false
}

// Returns the earlier variables that may have left this one with no state to settle on.
pub fn Candidates.suspects(self, scenario: Scenario, position: Size) -> Set<Size> {
  var involved = Set.of([position])
  for reason in reverse @reasons {
    if involved.has(reason.variable) { involved.extend(scenario.network.family_of(reason.table)) }
  }

  involved.filter(other => other < position)
}

fn Candidates.keep_only(edit self, position: Size, take is_kept: List<Bool>) {
  @undo_log.push((position, replace(edit @is_open[position], is_kept)))
}

// Strikes out what the tables at these positions rule out, and all that follows from that.
// If a table has no positive entry left, this stops and returns its position.
fn Candidates.narrow(edit self, scenario: Scenario, positions: [Size], edit steps: Int) -> Size? {
  nodes = scenario.network.nodes
  var pending = Set.of(positions)
  while not pending.is_empty() {
    var changed = Set<Size>()
    for position in pending {
      if not scenario.uses_table(position) { continue }
      members = scenario.network.family_of(position)
      for index, member in members {
        (is_supported, entries_read) = @supported_states(nodes[position], members, index)
        steps += entries_read
        if not is_supported.has(true) { return position }
        if is_supported != @is_open[member] {
          @keep_only(member, is_supported)
          @reasons.push(Reason { variable: member, table: position })
          changed.add(member)
        }
      }
    }

    pending = copy changed
    for position in changed { pending.extend(nodes[position].children) }
  }

  none
}

// Returns the states of one member that appear in some positive entry of the node's table whose
// states are all open. Such an entry is the state's support. Also returns how many it read.
fn Candidates.supported_states(
  edit self,
  node: Node,
  members: [Size],
  index: Size,
) -> (List<Bool>, Int) {
  position = members[members.size - 1]
  var stride = 1
  for later in members[index + 1..] { stride *= @is_open[later].size }

  var is_supported = copy @is_open[members[index]], entries_read = 0
  for state in 0..is_supported.size {
    if not is_supported[state] { continue }
    entries = Entries { state, state_count: is_supported.size, stride }
    bookmark = @bookmarks[position][index][state]
    match @find_support(node, members, entries, bookmark, edit entries_read) {
      some(found) => @bookmarks[position][index][state] = found
      none => is_supported[state] = false
    }
  }

  (is_supported, entries_read)
}

// The entries of a table in which one member has `state`. A table's entries are numbered row by
// row, and that member's state changes after every `stride` of them.
data Entries { state: Size, state_count: Size, stride: Size }

// Returns the number in the whole table of the nth of these entries.
fn Entries.number(self, nth: Size) -> Size {
  (nth / @stride * @state_count + @state) * @stride + nth % @stride
}

// Returns which of the entries is a support. A table may be looked at again after every choice, and
// the last support usually still is one. So this goes once around from there, since reading the
// whole table each time would take minutes where variables have hundreds of states.
fn Candidates.find_support(
  self,
  node: Node,
  members: [Size],
  entries: Entries,
  bookmark: Size,
  edit entries_read: Int,
) -> Size? {
  count = node.log_table.size / entries.state_count
  var nth = bookmark
  for _ in 0..count {
    entries_read += 1
    entry = entries.number(nth)
    if node.log_table[entry].is_finite() and @are_open(members, entry) { return nth }
    nth = if nth + 1 < count { nth + 1 } else { 0 }
  }

  none
}

// Whether every member's state in an entry is open. The last member's state changes fastest.
fn Candidates.are_open(self, members: [Size], entry: Size) -> Bool {
  var rest = entry
  for member in reverse members {
    is_open = @is_open[member]
    if not is_open[rest % is_open.size] { return false }
    rest /= is_open.size
  }

  true
}
