// Finds a possible case for a chain to start from.
//
// Drawing from the tables until a case fits would seldom succeed if the evidence needs a few rare
// causes. So this search keeps the states that each variable could still have, and after every
// choice strikes out those that the tables' zeros rule out, which is known as arc consistency.
// That's usually quick, but it can meet dead ends. Looking ahead never does, but can cost far more
// and is out of reach in a large tangle, so it's only done if the search goes badly.

import ./candidates { Candidates, find_candidates }
import ./choice { choose }
import ./clusters { find_clusters }
import ./drawing { Count, NoCaseFound }
import ./lookahead
import ./scenario { Scenario, can_extend }

// The zeros in the tables rule out every case that has the given values.
pub data ImpossibleValues {}

pub ImpossibleValues is Shown {
  fn text(self) -> Text { "the tables rule out every case that has the given values" }
}

// How an attempt chooses a variable's state. It only takes the same state again if that's open and
// the parents select the same row, and otherwise draws one by the table.
type Pick = by_table | evenly | again(row: Size, state: Size)

// One attempt in this many forgets the others.
const fresh_period = 4

// Beginning an attempt takes about as long as reading this many entries for each variable.
const steps_per_variable = 50

// The search may take as many steps as looking ahead would. So dead ends never waste much, and a
// search that's soon over isn't cut short. `allowed` is none until that's been worked out.
data Budget { spent: Int = 0, allowed: Int? = none }

const unlimited = Int.max_value()

fn Budget.is_used_up(edit self, scenario: Scenario) -> Bool {
  // Looking ahead takes more than this, and most searches are over before it's worth working out.
  if @spent <= scenario.network.nodes.size * lookahead.steps_per_variable { return false }

  allowed = @allowed
    else find_clusters(scenario).map(found => lookahead.step_count(scenario, found))
    else unlimited
  @allowed = allowed
  @spent > allowed
}

pub fn find<E>(scenario: Scenario, attempts: Count, random: fn() -> F64 fails E) -> List<Size> {
  claim if succeeds { scenario.allows(result) }

  // Looking ahead is a second try, so it isn't for a caller who allows only one.
  may_look_ahead = attempts > 1
  var budget = if may_look_ahead { Budget {} } else { Budget { allowed: unlimited } }
  if search(scenario, attempts, edit budget, random) is some(states) { return states }
  if may_look_ahead and find_clusters(scenario) is some(found) {
    return lookahead.draw(scenario, found, random) else fail ImpossibleValues {}
  }

  fail NoCaseFound { attempts }
}

// Returns none if it runs out of attempts, or of its budget.
fn search<E>(
  scenario: Scenario,
  attempts: Count,
  edit budget: Budget,
  random: fn() -> F64 fails E,
) -> List<Size>? {
  claim if succeeds and result is some(found) { scenario.allows(found) }

  nodes = scenario.network.nodes
  candidates = find_candidates(scenario) else fail ImpossibleValues {}

  // The first attempt follows the tables, so that the chain starts somewhere likely. Most later
  // ones only change what led to the last dead end, or else every part of a large network would
  // have to come out right at once. Those changes can stray from likely cases, so common evidence
  // is left to the fresh attempts, which each succeed at least as often as a forward draw.
  var picks = List.filled(nodes.size, Pick.by_table)
  for tried in 1..=attempts {
    budget.spent += nodes.size * steps_per_variable
    found = if tried % fresh_period == 0 {
      var fresh_picks = List.filled(nodes.size, Pick.by_table)
      attempt(scenario, copy candidates, edit fresh_picks, edit budget, random)
    } else {
      attempt(scenario, copy candidates, edit picks, edit budget, random)
    }

    if found is some(states) { return states }
    if budget.is_used_up(scenario) { break }
  }

  none
}

// Draws each variable from its open states. Returns none at a dead end, which can only happen where
// two variables are linked by more than one path. `picks` then says how to try again.
// It also stops if a choice has to be taken back once the budget is used up.
fn attempt<E>(
  scenario: Scenario,
  take candidates: Candidates,
  edit picks: [Pick],
  edit budget: Budget,
  random: fn() -> F64 fails E,
) -> List<Size>? {
  claim if succeeds and result is some(found) { scenario.allows(found) }

  var states = List<Size>()
  for position, node in scenario.network.nodes {
    state = match scenario.roles[position] {
      :forced(forced) => forced
      :observed(observed) if node.chances(states)[observed] > 0.0 => observed
      :observed(_) => panic("parents that rule out an observed value were struck out")
      :free => {
        row = node.row(states)
        if picks[position] is :again(last_row, _) and last_row != row {
          picks[position] = :by_table
        }

        (chances, pick) = (node.chances(states), picks[position])
        drawn = choose_open(edit candidates, scenario, position, chances, pick, edit budget, random)
        chosen = drawn else {
          // By their tables, these would keep making the same likely choices that led nowhere.
          for suspect in candidates.suspects(scenario, position) { picks[suspect] = :evenly }
          return none
        }

        picks[position] = :again(row, chosen)
        chosen
      }
    }

    proof can_extend(scenario, states, state)
    states.push(state)
  }

  states
}

// Draws from a variable's open states until one of them can be settled on. Returns none if none
// can, or if one can't and the budget is used up.
fn choose_open<E>(
  edit candidates: Candidates,
  scenario: Scenario,
  position: Size,
  chances: [F64],
  pick: Pick,
  edit budget: Budget,
  random: fn() -> F64 fails E,
) -> Size? {
  claim if succeeds and result is some(state) { state < chances.size and chances[state] > 0.0 }

  var untried = List.filled_by(chances.size, state => {
    weight = if pick is :evenly and chances[state] > 0.0 { 1.0 } else { chances[state] }
    if candidates.is_open[position][state] { weight } else { 0.0 }
  })

  while untried.any(weight => weight > 0.0) {
    chosen = match pick {
      :again(_, state) if untried[state] > 0.0 => state
      :again(_, _) | :by_table | :evenly => choose(untried, random())
    }

    if candidates.settle(scenario, position, chosen, edit budget.spent) { return chosen }
    if budget.is_used_up(scenario) { return none }
    untried[chosen] = 0.0
  }

  none
}
