// Finds a possible case for a chain to start from.
//
// Drawing from the tables until a case fits would seldom succeed if the evidence needs a few rare
// causes. So this search keeps the states that each variable could still have, and after every
// choice strikes out those that the tables' zeros rule out, which is known as arc consistency.
// That's usually quick, but it can meet dead ends. Looking ahead never does, but can cost far more
// and is out of reach in a large tangle, so it's only done if the search goes badly.

import ./choice { choose }
import ./clusters { find_clusters }
import ./drawing { Count, NoCaseFound }
import ./lookahead
import ./network { Node }
import ./scenario { Scenario, can_extend }

// The zeros in the tables rule out every case that has the given values.
pub data ImpossibleValues {}

pub ImpossibleValues is Shown {
  fn text(self) -> Text { "the tables rule out every case that has the given values" }
}

type Candidates {
  // For each state of each variable, whether it hasn't been struck out.
  is_open: List<List<Bool>>,
  // For each table, member and state, where `find_support` last stopped.
  bookmarks: List<List<List<Size>>>,
  // Each variable that the latest choice narrowed, with what was open before.
  undo_log: List<(Size, List<Bool>)> = [],
  // What has struck states out since this attempt began, oldest first.
  reasons: List<Reason> = [],
  // The entries that have been read since they were last counted against the budget.
  steps: Int = 0,
}

// The table at one position struck out a state of the variable at another, or at the same one.
data Reason { variable: Size, table: Size }

// How an attempt chooses a variable's state. It only takes the same state again if that's open and
// the parents select the same row, and otherwise draws one by the table.
type Pick = by_table | evenly | again(row: Size, state: Size)

// One attempt in this many forgets the others.
const fresh_period = 4

// Beginning an attempt takes about as long as reading this many entries for each variable.
const steps_per_variable = 50

// The search may take as many steps as looking ahead would. So dead ends never waste much, and a
// search that's soon over isn't cut short. `allowed` is none until that's been worked out.
data Budget { spent: Int = 0, allowed: Int? = none }

const unlimited = Int.max_value()

fn Budget.is_used_up(edit self, scenario: Scenario) -> Bool {
  // Looking ahead takes more than this, and most searches are over before it's worth working out.
  if @spent <= scenario.network.nodes.size * lookahead.steps_per_variable { return false }

  allowed = @allowed
    else find_clusters(scenario).map(found => lookahead.step_count(scenario, found))
    else unlimited
  @allowed = allowed
  @spent > allowed
}

pub fn find<E>(scenario: Scenario, attempts: Count, random: fn() -> F64 fails E) -> List<Size> {
  claim if succeeds { scenario.allows(result) }

  // Looking ahead is a second try, so it isn't for a caller who allows only one.
  may_look_ahead = attempts > 1
  var budget = if may_look_ahead { Budget {} } else { Budget { allowed: unlimited } }
  if search(scenario, attempts, edit budget, random) is some(states) { return states }
  if may_look_ahead and find_clusters(scenario) is some(found) {
    return lookahead.draw(scenario, found, random) else fail ImpossibleValues {}
  }

  fail NoCaseFound { attempts }
}

// Returns none if it runs out of attempts, or of its budget.
fn search<E>(
  scenario: Scenario,
  attempts: Count,
  edit budget: Budget,
  random: fn() -> F64 fails E,
) -> List<Size>? {
  claim if succeeds and result is some(found) { scenario.allows(found) }

  nodes = scenario.network.nodes
  var candidates = Candidates(scenario)
  positions = List.filled_by(nodes.size, position => Size(position))
  if candidates.narrow(scenario, positions) is not none { fail ImpossibleValues {} }

  // No choice is to blame for what's been struck out so far.
  candidates.reasons.clear()
  candidates.steps = 0

  // The first attempt follows the tables, so that the chain starts somewhere likely. Most later
  // ones only change what led to the last dead end, or else every part of a large network would
  // have to come out right at once. Those changes can stray from likely cases, so common evidence
  // is left to the fresh attempts, which each succeed at least as often as a forward draw.
  var picks = List.filled(nodes.size, Pick.by_table)
  for tried in 1..=attempts {
    budget.spent += nodes.size * steps_per_variable
    found = if tried % fresh_period == 0 {
      var fresh_picks = List.filled(nodes.size, Pick.by_table)
      attempt(scenario, copy candidates, edit fresh_picks, edit budget, random)
    } else {
      attempt(scenario, copy candidates, edit picks, edit budget, random)
    }

    if found is some(states) { return states }
    if budget.is_used_up(scenario) { break }
  }

  none
}

// Draws each variable from its open states. Returns none at a dead end, which can only happen where
// two variables are linked by more than one path. `picks` then says how to try again.
// It also stops if a choice has to be taken back once the budget is used up.
fn attempt<E>(
  scenario: Scenario,
  take candidates: Candidates,
  edit picks: [Pick],
  edit budget: Budget,
  random: fn() -> F64 fails E,
) -> List<Size>? {
  claim if succeeds and result is some(found) { scenario.allows(found) }

  var states = List<Size>()
  for position, node in scenario.network.nodes {
    state = match scenario.roles[position] {
      :forced(forced) => forced
      :observed(observed) if node.chances(states)[observed] > 0.0 => observed
      :observed(_) => panic("parents that rule out an observed value were struck out")
      :free => {
        row = node.row(states)
        if picks[position] is :again(last_row, _) and last_row != row {
          picks[position] = :by_table
        }

        (chances, pick) = (node.chances(states), picks[position])
        drawn = candidates.choose_open(scenario, position, chances, pick, edit budget, random)
        chosen = drawn else {
          // By their tables, these would keep making the same likely choices that led nowhere.
          for suspect in candidates.suspects(scenario, position) { picks[suspect] = :evenly }
          return none
        }

        picks[position] = :again(row, chosen)
        chosen
      }
    }

    proof can_extend(scenario, states, state)
    states.push(state)
  }

  states
}

fn Candidates.new(scenario: Scenario) -> Candidates {
  var is_open = List<List<Bool>>()
  for position, node in scenario.network.nodes {
    role = scenario.roles[position]
    is_open.push(List.filled_by(node.variable.states.size, state => role.admits(state)))
  }

  bookmarks = List.filled_by(is_open.size, position => {
    scenario.network.family_of(position).map(member => List.filled(is_open[member].size, Size(0)))
  })

  Candidates { is_open, bookmarks }
}

// Draws from a variable's open states until one of them can be settled on. Returns none if none
// can, or if one can't and the budget is used up.
fn Candidates.choose_open<E>(
  edit self,
  scenario: Scenario,
  position: Size,
  chances: [F64],
  pick: Pick,
  edit budget: Budget,
  random: fn() -> F64 fails E,
) -> Size? {
  claim if succeeds and result is some(state) { state < chances.size and chances[state] > 0.0 }

  var untried = List.filled_by(chances.size, state => {
    weight = if pick is :evenly and chances[state] > 0.0 { 1.0 } else { chances[state] }
    if @is_open[position][state] { weight } else { 0.0 }
  })

  while untried.any(weight => weight > 0.0) {
    chosen = match pick {
      :again(_, state) if untried[state] > 0.0 => state
      :again(_, _) | :by_table | :evenly => choose(untried, random())
    }

    is_settled = @settle(scenario, position, chosen)
    budget.spent += replace(edit @steps, 0)
    if is_settled { return chosen }
    if budget.is_used_up(scenario) { return none }
    untried[chosen] = 0.0
  }

  none
}

// Strikes out a variable's other states, and all that follows from that. If some variable would
// have no state left, this reopens them, notes the reason and returns false.
fn Candidates.settle(edit self, scenario: Scenario, position: Size, chosen: Size) -> Bool {
  @undo_log.clear()
  @keep_only(position, List.filled_by(@is_open[position].size, state => state == chosen))
  table = @narrow(scenario, scenario.network.nodes[position].children) else return true

  @reasons.push(Reason { variable: position, table })
  for (narrowed, was_open) in reverse @undo_log { @is_open[narrowed] = was_open }
  false
}

// Returns the earlier variables that may have left this one with no state to settle on.
fn Candidates.suspects(self, scenario: Scenario, position: Size) -> Set<Size> {
  var involved = Set.of([position])
  for reason in reverse @reasons {
    if involved.has(reason.variable) { involved.extend(scenario.network.family_of(reason.table)) }
  }

  involved.filter(other => other < position)
}

fn Candidates.keep_only(edit self, position: Size, take is_kept: List<Bool>) {
  @undo_log.push((position, replace(edit @is_open[position], is_kept)))
}

// Strikes out what the tables at these positions rule out, and all that follows from that.
// If a table has no positive entry left, this stops and returns its position.
fn Candidates.narrow(edit self, scenario: Scenario, positions: [Size]) -> Size? {
  nodes = scenario.network.nodes
  var pending = Set.of(positions)
  while not pending.is_empty() {
    var changed = Set<Size>()
    for position in pending {
      if not scenario.uses_table(position) { continue }
      members = scenario.network.family_of(position)
      for index, member in members {
        is_supported = @supported_states(nodes[position], members, index)
        if not is_supported.has(true) { return position }
        if is_supported != @is_open[member] {
          @keep_only(member, is_supported)
          @reasons.push(Reason { variable: member, table: position })
          changed.add(member)
        }
      }
    }

    pending = copy changed
    for position in changed { pending.extend(nodes[position].children) }
  }

  none
}

// Returns the states of one member that appear in some positive entry of the node's table whose
// states are all open. Such an entry is the state's support.
fn Candidates.supported_states(edit self, node: Node, members: [Size], index: Size) -> List<Bool> {
  position = members[members.size - 1]
  var stride = 1
  for later in members[index + 1..] { stride *= @is_open[later].size }

  var is_supported = copy @is_open[members[index]]
  for state in 0..is_supported.size {
    if not is_supported[state] { continue }
    entries = Entries { state, state_count: is_supported.size, stride }
    match @find_support(node, members, entries, @bookmarks[position][index][state]) {
      some(found) => @bookmarks[position][index][state] = found
      none => is_supported[state] = false
    }
  }

  is_supported
}

// The entries of a table in which one member has `state`. A table's entries are numbered row by
// row, and that member's state changes after every `stride` of them.
data Entries { state: Size, state_count: Size, stride: Size }

// Returns the number in the whole table of the nth of these entries.
fn Entries.number(self, nth: Size) -> Size {
  (nth / @stride * @state_count + @state) * @stride + nth % @stride
}

// Returns which of the entries is a support. A table may be looked at again after every choice, and
// the last support usually still is one. So this goes once around from there, since reading the
// whole table each time would take minutes where variables have hundreds of states.
fn Candidates.find_support(
  edit self,
  node: Node,
  members: [Size],
  entries: Entries,
  bookmark: Size,
) -> Size? {
  count = node.log_table.size / entries.state_count
  var nth = bookmark
  for _ in 0..count {
    @steps += 1
    entry = entries.number(nth)
    if node.log_table[entry].is_finite() and @are_open(members, entry) { return nth }
    nth = if nth + 1 < count { nth + 1 } else { 0 }
  }

  none
}

// Whether every member's state in an entry is open. The last member's state changes fastest.
fn Candidates.are_open(self, members: [Size], entry: Size) -> Bool {
  var rest = entry
  for member in reverse members {
    is_open = @is_open[member]
    if not is_open[rest % is_open.size] { return false }
    rest /= is_open.size
  }

  true
}
