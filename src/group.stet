// Variables that a chain redraws together, so that it can move between likely cases that differ in
// several of them without passing through the unlikely or impossible ones between.

import ./choice { BadRandomNumber, choose_by_logs }
import ./network { Network, UnknownName }
import ./scenario { Scenario }

const max_combinations = 65_536

pub data Group {
  members: List<Size>,
  combination_count: Size,
  // The variables whose tables weigh a combination of the members' states, each listed once.
  tables: List<Size>,
}

// These members of a group have over 65,536 combinations of states, possible or not.
pub data GroupTooLarge { members: List<Text> }

pub GroupTooLarge is Shown {
  fn text(self) -> Text {
    limit = max_combinations.with_commas()
    "this group has over {limit} combinations of states: {@members.join(", ")}"
  }
}

// Returns the groups that have two or more members, in the order given.
pub fn find_groups(scenario: Scenario, is_loose: [Bool], named: [List<Text>]) -> List<Group>
    fails UnknownName | GroupTooLarge {
  var groups = List<Group>()
  for names in named {
    members = find_members(scenario, is_loose, names)
    if members.size < 2 { continue }
    combination_count = count_combinations(scenario.network.value, members, max_combinations)
      else fail GroupTooLarge { members: scenario.network.names_of(members) }
    tables = find_tables(scenario, is_loose, members)
    groups.push(Group { members, combination_count, tables })
  }

  groups
}

fn find_members(scenario: Scenario, is_loose: [Bool], names: [Text]) -> List<Size>
    fails UnknownName {
  var members = Set<Size>()
  for name in names {
    position = scenario.network.position_of(name)
    if scenario.roles[position] is :free and not is_loose[position] { members.add(position) }
  }

  members.into_list()
}

// Returns the members, and those of their children that are neither forced nor loose.
fn find_tables(scenario: Scenario, is_loose: [Bool], members: [Size]) -> List<Size> {
  var tables = Set.of(members)
  for member in members {
    for child in scenario.network.nodes[member].children {
      if scenario.uses_table(child) and not is_loose[child] { tables.add(child) }
    }
  }

  tables.into_list()
}

// Returns the number of combinations of some variables' states, or none if it's over the limit.
pub fn count_combinations(network: Network, positions: [Size], limit: Size) -> Size? {
  var count = 1
  for position in positions {
    count *= network.nodes[position].variable.states.size
    if count > limit { return none }
  }

  count
}

// Gives all the members their states at once, by their joint chances given the other variables.
// `weights` is only working space.
pub fn Group.redraw(
  self,
  network: Network,
  edit states: [Size],
  number: F64,
  edit weights: List<F64>,
) fails BadRandomNumber {
  weights.clear()
  var heaviest = -F64.infinity()
  for combination in 0..@combination_count {
    @assign(network, edit states, combination)
    log_weight = @log_chance(network, states) else -F64.infinity()
    heaviest = max(heaviest, log_weight)
    weights.push(log_weight)
  }

  // The combination that the members had is possible, so `heaviest` is finite.
  @assign(network, edit states, choose_by_logs(edit weights, heaviest, number))
}

// Combinations are numbered as a table's rows are, with the last member changing fastest.
fn Group.assign(self, network: Network, edit states: [Size], combination: Size) {
  var rest = combination
  for member in reverse @members {
    state_count = network.nodes[member].variable.states.size
    states[member] = rest % state_count
    rest /= state_count
  }
}

// Returns the logarithm of the part of a case's chance that depends on the members, or none if
// that's zero.
fn Group.log_chance(self, network: Network, states: [Size]) -> F64? {
  var total = 0.0
  for position in @tables {
    total += try network.nodes[position].log_chance(states, states[position])
  }

  total
}
