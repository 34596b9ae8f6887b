// Checks that suggesting and redrawing groups stays quick in a network of thousands of rival
// faults. Each time is compared with another, which keeps the machine's speed out of it.

import causes { ChainOptions, Network, Sample, Scenario, Variable, suggest_groups }
import ../tests/support/chains { chain }
import ../tests/support/stopwatch { timed }
import ../tests/support/variables { yes_no }

const copy_count = 5_000
const max_ratio = 5

// In each copy, either of two rare faults explains four symptoms. A common cause of every f puts
// one variable in thousands of groups.
fn rival_faults(has_common_cause: Bool) -> Scenario {
  var variables = List<Variable>(), symptoms = List<Text>()
  causes_of_f: List<Text> = if has_common_cause { ["storm"] } else { [] }
  for cause in causes_of_f { variables.push(yes_no(cause, [], [0.5])) }
  for n in 0..copy_count {
    variables.push(yes_no("f {n}", causes_of_f, List.filled(2.pow(causes_of_f.size), 1e-5)))
    variables.push(yes_no("g {n}", [], [1e-5]))
    variables.push(yes_no("outage {n}", ["f {n}"], [0.1, 0.8]))
    for symptom in ["heat", "noise", "smell", "smoke"] {
      variables.push(yes_no("{symptom} {n}", ["f {n}", "g {n}"], [0.001, 0.9, 0.9, 0.9]))
      symptoms.push("{symptom} {n}")
    }
  }

  var observed = List<(Str, Str)>()
  for symptom in symptoms { observed.push((symptom, "yes")) }
  Scenario(Network(variables), observed)
}

fn draw(scenario: Scenario, groups: List<List<Text>>) -> Sample {
  chain(scenario, 1, ChainOptions { burn_in: 100, groups }, count: 100).0
}

type Miss = wrong_group_count | slow_suggestions | slow_chain | stuck_fault

fn check_suggestions(has_common_cause: Bool, group_count: Int) {
  (scenario, building) = timed(() => rival_faults(has_common_cause))
  (groups, suggesting) = timed(() => suggest_groups(scenario))
  Console.print("building took {building}, and suggesting took {suggesting}")
  if groups.size != group_count { fail Miss.wrong_group_count }
  if suggesting > building * max_ratio { fail Miss.slow_suggestions }
}

fn check_chain() {
  scenario = rival_faults(has_common_cause: false)
  (_, without) = timed(() => draw(scenario, []))
  (sample, grouped) = timed(() => draw(scenario, suggest_groups(scenario)))
  Console.print("a chain took {without} without groups, and {grouped} with them")
  if grouped > without * max_ratio { fail Miss.slow_chain }
  for n in 0..copy_count {
    if not 0.0 < sample.estimate("f {n}", "yes").chance < 1.0 { fail Miss.stuck_fault }
  }
}

fn main() {
  check_suggestions(has_common_cause: false, group_count: copy_count)
  check_suggestions(has_common_cause: true, group_count: 2 * copy_count)
  check_chain()
}
