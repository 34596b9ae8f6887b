// Draws whole cases, each variable after its parents.

import ./choice { choose }
import ./sample { Count, NoCaseFound, Sample }
import ./scenario { Scenario }

pub fn forward<E>(scenario: Scenario, attempts: Count, random: fn() -> F64 fails E) -> Sample {
  var sample = Sample(scenario), states = List<Size>()
  for _ in 0..attempts {
    if draw_unweighted(scenario, edit states, random) { sample.add(states) }
  }

  if sample.cases.is_empty() { fail NoCaseFound { attempts } }
  sample
}

// Draws a case into `states`. Returns false as soon as it differs from what was observed.
fn draw_unweighted<E>(
  scenario: Scenario,
  edit states: List<Size>,
  random: fn() -> F64 fails E,
) -> Bool {
  states.clear()
  for position, node in scenario.network.nodes {
    role = scenario.roles[position]
    state = if role is :forced(forced) { forced } else { choose(node.chances(states), random()) }
    if not role.admits(state) { return false }
    states.push(state)
  }

  true
}
