// Searches for a possible case, in attempts that each draw the variables from their open states.
//
// The search's work is counted in steps, each of which reads one entry of a table. Whenever a
// choice or an attempt goes wrong, it gives the steps so far to its caller's `should_stop`.

import ./candidates { Candidates }
import ./choice { choose }
import ./drawing { Count }
import ./scenario { Scenario, can_extend }

// How an attempt chooses a variable's state. It only takes the same state again if that's open and
// the parents select the same row, and otherwise draws one by the table.
type Pick = by_table | evenly | again(row: Size, state: Size)

// How an attempt ends, or one choice within it. It's `stopped` if `should_stop` said so.
type Outcome<T> = found(T) | dead_end | stopped

// One attempt in this many forgets the others.
const fresh_period = 4

// Copying the candidates for an attempt takes about as long as this many steps for each variable.
const copying_steps_per_variable = 50

// Returns none if it runs out of attempts, or is told to stop.
pub fn search<E>(
  scenario: Scenario,
  take candidates: Candidates,
  attempts: Count,
  should_stop: fn(Int) -> Bool,
  random: fn() -> F64 fails E,
) -> List<Size>? {
  claim if succeeds and result is some(found) { scenario.allows(found) }

  // The first attempt follows the tables, so that the chain starts somewhere likely. Most later
  // ones only change what led to the last dead end, or else every part of a large network would
  // have to come out right at once. Those changes can stray from likely cases, so common evidence
  // is left to the fresh attempts, which each succeed at least as often as a forward draw.
  variable_count = scenario.network.nodes.size
  var picks = List.filled(variable_count, Pick.by_table), steps = 0
  for tried in 1..=attempts {
    steps += variable_count * copying_steps_per_variable
    outcome = if tried % fresh_period == 0 {
      var fresh_picks = List.filled(variable_count, Pick.by_table)
      attempt(scenario, copy candidates, edit fresh_picks, edit steps, should_stop, random)
    } else {
      attempt(scenario, copy candidates, edit picks, edit steps, should_stop, random)
    }

    match outcome {
      :found(states) => return states
      :dead_end => if should_stop(steps) { break }
      :stopped => break
    }
  }

  none
}

// Draws each variable from its open states. A dead end can only happen where two variables are
// linked by more than one path, and `picks` then says how to try again.
fn attempt<E>(
  scenario: Scenario,
  take candidates: Candidates,
  edit picks: [Pick],
  edit steps: Int,
  should_stop: fn(Int) -> Bool,
  random: fn() -> F64 fails E,
) -> Outcome<List<Size>> {
  claim if succeeds and result is :found(found) { scenario.allows(found) }

  var states = List<Size>()
  for position, node in scenario.network.nodes {
    state = match scenario.roles[position] {
      :forced(forced) => forced
      :observed(observed) if node.chances(states)[observed] > 0.0 => observed
      :observed(_) => panic("parents that rule out an observed value were struck out")
      :free => {
        row = node.row(states)
        if picks[position] is :again(last_row, _) and last_row != row {
          picks[position] = :by_table
        }

        outcome = choose_open(
          scenario,
          edit candidates,
          position,
          node.chances(states),
          picks[position],
          edit steps,
          should_stop,
          random,
        )

        match outcome {
          :found(chosen) => {
            picks[position] = :again(row, chosen)
            chosen
          }
          :dead_end => {
            // By their tables, these would keep making the same likely choices that led nowhere.
            for suspect in candidates.suspects(scenario, position) { picks[suspect] = :evenly }
            return :dead_end
          }
          :stopped => return :stopped
        }
      }
    }

    proof can_extend(scenario, states, state)
    states.push(state)
  }

  :found(states)
}

// Draws from a variable's open states until one of them can be settled on.
fn choose_open<E>(
  scenario: Scenario,
  edit candidates: Candidates,
  position: Size,
  chances: [F64],
  pick: Pick,
  edit steps: Int,
  should_stop: fn(Int) -> Bool,
  random: fn() -> F64 fails E,
) -> Outcome<Size> {
  claim if succeeds and result is :found(state) { state < chances.size and chances[state] > 0.0 }

  var untried = List.filled_by(chances.size, state => {
    weight = if pick is :evenly and chances[state] > 0.0 { 1.0 } else { chances[state] }
    if candidates.is_open[position][state] { weight } else { 0.0 }
  })

  while untried.any(weight => weight > 0.0) {
    chosen = match pick {
      :again(_, state) if untried[state] > 0.0 => state
      :again(_, _) | :by_table | :evenly => choose(untried, random())
    }

    if candidates.settle(scenario, position, chosen, edit steps) { return :found(chosen) }
    if should_stop(steps) { return :stopped }
    untried[chosen] = 0.0
  }

  :dead_end
}
