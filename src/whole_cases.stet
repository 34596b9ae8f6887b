// Draws whole cases, each variable after its parents.

import ./choice { choose }
import ./drawing { Count, NoCaseFound }
import ./sample { Draw, Sample }
import ./scenario { Scenario, can_extend, extending_keeps_evidence }

pub fn forward<E>(scenario: Scenario, attempts: Count, random: fn() -> F64 fails E) -> Sample {
  claim if succeeds {
    1 <= result.cases.size <= attempts and result.is_consistent_with(scenario)
  }

  claim if succeeds { result.is_unweighted() }
  claim if succeeds and not scenario.has_evidence() { result.cases.size == attempts }

  var draws = List<Draw>(), states = List<Size>()
  for _ in 0..attempts {
    if draw_unweighted(scenario, edit states, random) { draws.push(Draw { states }) }
  }

  if draws.is_empty() { fail NoCaseFound { attempts } }
  Sample(scenario, draws, :plain)
}

// Draws a case into `states`. Returns false as soon as it differs from what was observed.
fn draw_unweighted<E>(
  scenario: Scenario,
  edit states: List<Size>,
  random: fn() -> F64 fails E,
) -> Bool {
  claim if succeeds and result { scenario.allows(states) }
  claim if succeeds and not result { scenario.has_evidence() }

  states.clear()
  for position, node in scenario.network.nodes {
    role = scenario.roles[position]
    state = if role is :forced(forced) { forced } else { choose(node.chances(states), random()) }
    if not role.admits(state) { return false }
    proof can_extend(scenario, states, state)
    states.push(state)
  }

  true
}

pub fn weighted<E>(scenario: Scenario, attempts: Count, random: fn() -> F64 fails E) -> Sample {
  claim if succeeds {
    1 <= result.cases.size <= attempts and result.is_consistent_with(scenario)
  }

  claim if succeeds { result.is_weighted_by_evidence(scenario) }
  claim if succeeds and not scenario.has_evidence() {
    result.cases.size == attempts and result.is_unweighted()
  }

  var draws = List<Draw>(), states = List<Size>()
  for tried in 0..attempts {
    // Only evidence can rule out an attempt.
    invariant draws.size <= tried and (scenario.has_evidence() or draws.size == tried)
    invariant every draw in draws {
      identical(draw.log_weight, scenario.log_evidence(draw.states, draw.states.size))
    }

    log_weight = draw_weighted(scenario, edit states, random) else continue
    draws.push(Draw { states, log_weight })
  }

  if draws.is_empty() { fail NoCaseFound { attempts } }

  // With no evidence, these are just the cases that `forward` would draw. No heavier case can have
  // been missed, so even an event that never changed is worth all of them.
  has_evidence = scenario.roles.any(role => role is :observed(_))
  Sample(scenario, draws, if has_evidence { :weighted } else { :plain })
}

// Draws the free variables into `states`, and sets the others. Returns the logarithm of the
// observed values' chance given their parents, or none as soon as one of them has no chance.
fn draw_weighted<E>(
  scenario: Scenario,
  edit states: List<Size>,
  random: fn() -> F64 fails E,
) -> F64? {
  claim if succeeds and result is not none { scenario.allows(states) }
  claim if succeeds and result is none { scenario.has_evidence() }
  claim if succeeds and result is some(found) {
    identical(found, scenario.log_evidence(states, states.size))
  }

  states.clear()
  var log_weight = 0.0
  for position, node in scenario.network.nodes {
    invariant identical(log_weight, scenario.log_evidence(states, states.size))

    state = match scenario.roles[position] {
      :free => choose(node.chances(states), random())
      :forced(forced) => forced
      :observed(observed) => {
        log_weight += try node.log_chance(states, observed)
        observed
      }
    }

    proof can_extend(scenario, states, state)
    proof extending_keeps_evidence(scenario, states, state, states.size)
    states.push(state)
  }

  log_weight
}
