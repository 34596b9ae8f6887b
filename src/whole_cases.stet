// Draws whole cases, each variable after its parents.

import ./choice { choose }
import ./sample { Count, Draw, NoCaseFound, Sample }
import ./scenario { Scenario }

pub fn forward<E>(scenario: Scenario, attempts: Count, random: fn() -> F64 fails E) -> Sample {
  var draws = List<Draw>(), states = List<Size>()
  for _ in 0..attempts {
    if draw_unweighted(scenario, edit states, random) { draws.push(Draw { states }) }
  }

  if draws.is_empty() { fail NoCaseFound { attempts } }
  Sample(scenario, draws)
}

// Draws a case into `states`. Returns false as soon as it differs from what was observed.
fn draw_unweighted<E>(
  scenario: Scenario,
  edit states: List<Size>,
  random: fn() -> F64 fails E,
) -> Bool {
  states.clear()
  for position, node in scenario.network.nodes {
    role = scenario.roles[position]
    state = if role is :forced(forced) { forced } else { choose(node.chances(states), random()) }
    if not role.admits(state) { return false }
    states.push(state)
  }

  true
}

pub fn weighted<E>(scenario: Scenario, attempts: Count, random: fn() -> F64 fails E) -> Sample {
  var draws = List<Draw>(), states = List<Size>()
  for _ in 0..attempts {
    log_weight = draw_weighted(scenario, edit states, random) else continue
    draws.push(Draw { states, log_weight })
  }

  if draws.is_empty() { fail NoCaseFound { attempts } }
  Sample(scenario, draws)
}

// Draws the free variables into `states`, and sets the others. Returns the logarithm of the
// observed values' chance given their parents, or none as soon as one of them has no chance.
pub fn draw_weighted<E>(
  scenario: Scenario,
  edit states: List<Size>,
  random: fn() -> F64 fails E,
) -> F64? {
  states.clear()
  var log_weight = 0.0
  for position, node in scenario.network.nodes {
    match scenario.roles[position] {
      :free => states.push(choose(node.chances(states), random()))
      :forced(state) => states.push(state)
      :observed(state) => {
        log_weight += try node.log_chance(states, state)
        states.push(state)
      }
    }
  }

  log_weight
}
