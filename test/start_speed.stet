// Checks that the search for a chain's start doesn't take much longer than building the network,
// which reads each chance once. Comparing the two keeps the machine's speed out of it.

import causes { Network, Scenario, Variable }
import ../tests/support/chains { first_case }
import ../tests/support/stopwatch { timed }

const level_count = 200
const day_count = 365
const max_ratio = 10

// How a level can change in a day. Each puts the zeros elsewhere in the table, so that one choice
// rules out few or many states, for a few days or for all of them.
type Motion = wanders | wears | cycles | jumps

fn Motion.weight(self, before: Int, after: Int) -> F64 {
  match self {
    :wanders => if (after - before).abs() <= 1 { 1.0 } else { 0.0 }
    :wears => if after >= before { 0.3.powi(after - before) } else { 0.0 }
    :cycles => if (after - before).floor_mod(level_count) <= 1 { 1.0 } else { 0.0 }
    :jumps => if after != before { 1.0 } else { 0.0 }
  }
}

fn daily_levels(motion: Motion) -> List<Variable> {
  states = List.filled_by(level_count, level => "{level}")
  table = List.filled_by(level_count, before => {
    weights = List.filled_by(level_count, after => motion.weight(before, after))
    weights.map(weight => weight / weights.sum())
  })

  first = Variable { name: "day 0", states, table: [table[0]] }
  [first] + List.filled_by(day_count, day => {
    Variable { name: "day {day + 1}", states, parents: ["day {day}"], table }
  })
}

fn starts_quickly(motion: Motion, observed: [(Str, Str)]) -> Bool {
  variables = daily_levels(motion)
  (scenario, building) = timed(() => Scenario(Network(variables), observed))
  (_, starting) = timed(() => first_case(scenario, seed: 1))
  Console.print("{motion}, given {observed}: built in {building}, and started in {starting}")
  starting <= building * max_ratio
}

fn main() -> u8 {
  var slow_count = 0
  for motion in Motion.all {
    if not starts_quickly(motion, []) { slow_count += 1 }
    if not starts_quickly(motion, [("day 365", "100")]) { slow_count += 1 }
  }

  if slow_count == 0 { 0 } else { 1 }
}
