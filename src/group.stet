// Variables that a chain redraws together, so that it can move between likely cases that differ in
// several of them without passing through the unlikely or impossible ones between.

import ./choice { BadRandomNumber, choose_by_logs }
import ./combination {
  assign, assigned, assigning_overwrites, combinations, count_combinations, differ_only_in,
}
import ./network { NetworkData, UnknownName, table_allows }
import ./scenario { Scenario }

const max_group_combinations = 65_536

pub data Group {
  members: List<Size>,
  combination_count: Size,
  // The variables whose tables weigh a combination of the members' states, each listed once.
  tables: List<Size>,
}

// These members of a group have over 65,536 combinations of states, possible or not.
pub data GroupTooLarge { members: List<Text> }

pub GroupTooLarge is Shown {
  fn text(self) -> Text {
    limit = max_group_combinations.with_commas()
    "this group has over {limit} combinations of states: {@members.join(", ")}"
  }
}

// Returns the groups that have two or more members, in the order given.
pub fn find_groups(scenario: Scenario, is_loose: [Bool], named: [List<Text>]) -> List<Group>
    fails UnknownName | GroupTooLarge {
  claim if succeeds {
    every group in result { group.suits(scenario, is_loose) }
  }

  claim if every names in named { fits(scenario, names, 65_536) } { succeeds }

  var groups = List<Group>()
  for names in named {
    members = find_members(scenario, is_loose, names)
    if members.size < 2 { continue }
    combination_count = count_combinations(scenario.network.value, members, max_group_combinations)
      else fail GroupTooLarge { members: scenario.network.names_of(members) }
    tables = find_tables(scenario, is_loose, members)
    groups.push(Group { members, combination_count, tables })
  }

  groups
}

fn find_members(scenario: Scenario, is_loose: [Bool], names: [Text]) -> List<Size>
    fails UnknownName {
  claim if succeeds {
    every member in result { scenario.roles.get(member) == :free }
  }

  spec network = scenario.network.value
  claim succeeds == every name in names { network.positions.has(name) }
  claim if succeeds {
    combinations(network, result) <= combinations(network, positions_of(network, names))
  }

  var members = Set<Size>()
  for index, name in names {
    invariant combinations(network, members.keys())
      <= combinations(network, positions_of(network, names)[..index])

    position = scenario.network.position_of(name)
    if scenario.roles[position] is :free and not is_loose[position] { members.add(position) }
  }

  members.into_list()
}

// Returns the members, and those of their children that lead to evidence.
fn find_tables(scenario: Scenario, is_loose: [Bool], members: [Size]) -> List<Size> {
  claim covers(result, scenario, is_loose, members)

  var tables = Set.of(members)
  for member in members {
    children = scenario.network.nodes[member].children
    tables.extend(children.filter(child => scenario.leads_to_evidence(is_loose, child)))
  }

  tables.into_list()
}

// Gives all the members their states at once, by their joint chances given the other variables.
// `weights` is only working space.
pub fn Group.redraw(
  self,
  network: NetworkData,
  edit states: [Size],
  number: F64,
  edit weights: List<F64>,
) fails BadRandomNumber {
  claim if succeeds {
    differ_only_in(@members, old states, states) and @allows(network, states)
  }

  weights.clear()
  var heaviest = -F64.infinity()
  for combination in 0..@combination_count {
    invariant weights.size == combination and differ_only_in(@members, old states, states)
    invariant every tried, weight in weights {
      if weight.is_finite() {
        @allows(network, assigned(network, @members, old states, tried))
      }
    }

    proof assigning_overwrites(network, @members, old states, states, combination)
    assign(network, @members, edit states, combination)
    log_weight = @log_chance(network, states) else -F64.infinity()
    heaviest = max(heaviest, log_weight)
    weights.push(log_weight)
  }

  // The combination that the members had is possible, so `heaviest` is finite.
  chosen = choose_by_logs(edit weights, heaviest, number)
  assign(network, @members, edit states, chosen)
}

// Returns the logarithm of the part of a case's chance that depends on the members, or none if
// that's zero.
fn Group.log_chance(self, network: NetworkData, states: [Size]) -> F64? {
  claim (result is not none) == @allows(network, states)

  var total = 0.0
  for position in @tables {
    total += try network.nodes[position].log_chance(states, states[position])
  }

  total
}

// The rest is only for proofs.

// Whether these all name variables, which have at most `limit` combinations of states.
pub spec fn fits(scenario: Scenario, names: [Text], limit: Int) -> Bool {
  network = scenario.network.value
  (every name in names { network.positions.has(name) })
    and combinations(network, positions_of(network, names)) <= limit
}

pub spec fn positions_of(network: NetworkData, names: [Text]) -> [Size] {
  names.map(name => network.positions.get(name) else 0)
}

// Whether the members are free, and no table that has a say in their states is left out.
pub spec fn Group.suits(self, scenario: Scenario, is_loose: [Bool]) -> Bool {
  covers(@tables, scenario, is_loose, @members)
    and every member in @members { scenario.roles.get(member) == :free }
}

spec fn covers(tables: [Size], scenario: Scenario, is_loose: [Bool], members: [Size]) -> Bool {
  nodes = scenario.network.nodes
  every member in members {
    member < nodes.size and tables.has(member) and every child in nodes[member].children {
      scenario.roles.get(child) is some(:forced(_))
        or is_loose.get(child) == true
        or tables.has(child)
    }
  }
}

pub spec fn Group.allows(self, network: NetworkData, states: [Size]) -> Bool {
  every position in @tables { table_allows(network.nodes, states, position) }
}
