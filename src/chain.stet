// Gibbs sampling, which redraws one variable or one group at a time given its neighbors.
//
// A loose variable leads to no evidence, so it says nothing about its parents, but counting it as
// their neighbor could hold them in place. So they ignore it, and it's drawn afresh by its table.

import ./choice { choose, choose_by_logs }
import ./combination { differ_only_in }
import ./drawing { Count }
import ./group { Group, find_groups }
import ./network { Node, changed, only_parents_select_the_row, table_allows }
import ./sample { Draw, Sample }
import ./scenario { Role, Scenario }
import ./start

// A sweep redraws each group once, and then each free variable that's in no group.
pub data ChainOptions {
  // The sweeps that are thrown away at first, while the chain forgets where it began.
  burn_in: Size = 1_000,
  // More sweeps between the cases that are kept make them less alike, for the same memory.
  sweeps_per_case: Count = 1,
  // States that the chain begins in. Those of the other variables are found by a search.
  start: List<(Str, Str)> = [],
  // How many times that search may reach a dead end before it gives up. Within README.md's limit,
  // it only ever gives up if this is 1.
  start_attempts: Count = 1_000,
  // The names of variables to redraw together, by their joint chances. A group's members are those
  // that are free and not loose, and it's ignored if it has fewer than two. Groups may overlap.
  groups: List<List<Text>> = [],
}

// The tables of these variables have zeros, so there may be possible cases that a chain can never
// reach by changing one variable at a time. Its estimates would then be wrong however long it ran.
// An entry under 10^-15 counts as a zero here.
pub data TrapWarning { variables: List<Text> }

pub TrapWarning is Shown {
  fn text(self) -> Text {
    "single-variable redraws may get trapped by the zeros in these tables: {@variables.join(", ")}"
  }
}

pub fn trap_warning(scenario: Scenario) -> TrapWarning? {
  claim (result is not none) == has_zero_in_use(scenario)
  claim if result is some(warning) { warning.names_the_zeros_in(scenario) }

  var variables = List<Text>()
  for position, node in scenario.network.nodes {
    if scenario.uses_table(position) and node.variable.table.any(row => row.any(counts_as_zero)) {
      variables.push(node.variable.name)
    }
  }

  if variables.is_empty() { none } else { TrapWarning { variables } }
}

// A zero that was worked out, such as 1 - 0.7 - 0.3, can be a little over 0. This is only for the
// warning, since everywhere else such an entry is a positive chance.
fn counts_as_zero(chance: F64) -> Bool { chance < 1e-15 }

pub fn run<E>(
  scenario: Scenario,
  count: Count,
  random: fn() -> F64 fails E,
  options: ChainOptions,
) -> Sample {
  claim if succeeds {
    result.cases.size == count and result.is_consistent_with(scenario)
  }

  claim if succeeds { result.is_unweighted() }

  // This comes first, so that a bad group is refused before any random number is used.
  plan = Plan(scenario, options.groups)
  var states = start.find(scenario.also_observing(options.start), options.start_attempts, random)
  for _ in 0..options.burn_in { sweep(scenario, plan, edit states, random) }

  var draws = List<Draw>()
  for _ in 0..count {
    for _ in 0..options.sweeps_per_case { sweep(scenario, plan, edit states, random) }
    draws.push(Draw { states })
  }

  Sample(scenario, draws, :chain)
}

// How every sweep of a chain treats the variables. One is alone if it's free and in no group.
data Plan { is_loose: List<Bool>, groups: List<Group>, is_alone: List<Bool> }

fn Plan.new(scenario: Scenario, named_groups: [List<Text>]) -> Plan {
  claim if succeeds { result.suits(scenario) }

  is_loose = scenario.find_loose()
  groups = find_groups(scenario, is_loose, named_groups)
  var is_alone = scenario.roles.map(role => role is :free)
  for group in groups {
    for member in group.members { is_alone[member] = false }
  }

  Plan { is_loose, groups, is_alone }
}

fn sweep<E>(scenario: Scenario, plan: Plan, edit states: [Size], random: fn() -> F64 fails E) {
  proved require plan.suits(scenario), scenario.allows(states)
  claim if succeeds { scenario.allows(states) }

  is_loose = plan.is_loose
  var weights = List<F64>()
  for group in plan.groups {
    // Groups ignore the loose variables, so those have to be drawn after all of them.
    invariant is_possible_midway(scenario, is_loose, states, 0)

    spec before = states
    group.redraw(scenario.network.value, edit states, random(), edit weights)
    proof only_its_tables_matter(scenario, is_loose, before, states, group)
  }

  for position, is_alone in plan.is_alone {
    // Only a loose variable that's still to come can be at odds with its parents.
    invariant is_possible_midway(scenario, is_loose, states, position)

    if is_loose[position] {
      spec before = states

      // Its parents come earlier, so they already have the states that this sweep leaves them in.
      states[position] = choose(scenario.network.nodes[position].chances(states), random())
      proof only_neighbors_matter(scenario, is_loose, before, states, position)
    } else if is_alone {
      redraw(scenario, is_loose, edit states, position, random(), edit weights)
    }
  }
}

// `weights` is only working space, which saves an allocation for each variable.
fn redraw(
  scenario: Scenario,
  is_loose: [Bool],
  edit states: [Size],
  position: Size,
  number: F64,
  edit weights: List<F64>,
) {
  proved require is_possible_midway(scenario, is_loose, states, position)
  proved require scenario.roles.get(position) == :free
  claim if succeeds { is_possible_midway(scenario, is_loose, states, position + 1) }

  weights.clear()
  var heaviest = -F64.infinity()
  for state in 0..scenario.network.nodes[position].variable.states.size {
    invariant weights.size == state and states.size == (old states).size
    invariant every tried, weight in weights {
      if weight.is_finite() {
        is_possible_around(scenario, is_loose, changed(old states, position, tried), position)
      }
    }

    states[position] = state
    log_weight = log_chance_around(scenario, is_loose, states, position) else -F64.infinity()
    heaviest = max(heaviest, log_weight)
    weights.push(log_weight)
  }

  // The state that the variable had is possible, so `heaviest` is finite.
  states[position] = choose_by_logs(edit weights, heaviest, number)
  proof only_neighbors_matter(scenario, is_loose, old states, states, position)
}

// Returns the logarithm of the part of a case's chance that depends on one variable, which comes
// from its own table and those of its children that aren't loose. Returns none if that's zero.
fn log_chance_around(scenario: Scenario, is_loose: [Bool], states: [Size], position: Size) -> F64? {
  claim (result is not none) == is_possible_around(scenario, is_loose, states, position)

  nodes = scenario.network.nodes
  var total = try nodes[position].log_chance(states, states[position])
  for child in nodes[position].children {
    if scenario.leads_to_evidence(is_loose, child) {
      total += try nodes[child].log_chance(states, states[child])
    }
  }

  total
}

// The rest is only for proofs.

pub spec fn has_zero_in_use(scenario: Scenario) -> Bool {
  any position, node in scenario.network.nodes { uses_a_zero(node, scenario.roles[position]) }
}

// Whether the warning names each variable whose table is in use and has a zero, and no other.
pub spec fn TrapWarning.names_the_zeros_in(self, scenario: Scenario) -> Bool {
  every name: Text {
    @variables.has(name) == any position, node in scenario.network.nodes {
      node.variable.name == name and uses_a_zero(node, scenario.roles[position])
    }
  }
}

// An entry under 10^-15, as the user gave it, counts as a zero.
spec fn uses_a_zero(node: Node, role: Role) -> Bool {
  role is not :forced(_) and any row in node.variable.table {
    any chance in row { chance < 1e-15 }
  }
}

spec fn Plan.suits(self, scenario: Scenario) -> Bool {
  scenario.marks_the_loose(@is_loose)
    and (every group in @groups { group.suits(scenario, @is_loose) })
    and @is_alone.size == scenario.roles.size
    and every position, role in scenario.roles { role is :free or not @is_alone[position] }
}

// Whether a case is possible once a sweep has passed `done` variables. The loose ones that are
// still to come are excused, since their parents may have changed.
spec fn is_possible_midway(
  scenario: Scenario,
  is_loose: [Bool],
  states: [Size],
  done: Int,
) -> Bool {
  states.size == scenario.roles.size
    and is_loose.size == states.size
    and every position, state in states {
      (position >= done and is_loose[position]) or scenario.allows_at(states, position, state)
    }
}

// Whether a variable's own table and those of its children that aren't loose allow a case.
spec fn is_possible_around(
  scenario: Scenario,
  is_loose: [Bool],
  states: [Size],
  position: Int,
) -> Bool {
  nodes = scenario.network.nodes
  table_allows(nodes, states, position) and every child in nodes[position].children {
    scenario.roles.get(child) is some(:forced(_))
      or is_loose.get(child) == true
      or table_allows(nodes, states, child)
  }
}

// A change to one free variable can only be ruled out by its own table or a child's, and a loose
// variable's children are all forced or still to come.
proof fn only_neighbors_matter(
  scenario: Scenario,
  is_loose: [Bool],
  before: [Size],
  after: [Size],
  position: Size,
) {
  require is_possible_midway(scenario, is_loose, before, position)
  require scenario.roles.get(position) == :free
  require after.size == before.size,
    every other in 0..after.size { other == position or after[other] == before[other] }
  require is_possible_around(scenario, is_loose, after, position)
    or (scenario.marks_the_loose(is_loose)
      and is_loose[position]
      and table_allows(scenario.network.nodes, after, position))
  claim is_possible_midway(scenario, is_loose, after, position + 1)

  prove every other, state in after {
    (other > position and is_loose[other]) or scenario.allows_at(after, other, state)
  } by {
    only_parents_select_the_row(scenario.network.nodes[other].parents, before, after)
  }
}

// In the same way, a change to a group's members can only be ruled out by the group's tables, or by
// those of loose variables, which are all still to come.
proof fn only_its_tables_matter(
  scenario: Scenario,
  is_loose: [Bool],
  before: [Size],
  after: [Size],
  group: Group,
) {
  require is_possible_midway(scenario, is_loose, before, 0), group.suits(scenario, is_loose)
  require differ_only_in(group.members, before, after), group.allows(scenario.network.value, after)
  claim is_possible_midway(scenario, is_loose, after, 0)

  prove every other, state in after {
    is_loose[other] or scenario.allows_at(after, other, state)
  } by {
    only_parents_select_the_row(scenario.network.nodes[other].parents, before, after)
  }
}
