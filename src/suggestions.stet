// Suggests groups for a chain. Variables hold each other in place through a table that they share,
// so each table's free variables are redrawn together, or in pairs if that would cost too much.

import ./combination { combinations, count_combinations }
import ./group { fits, positions_of }
import ./network { NetworkData }
import ./scenario { Scenario }

const max_suggested_combinations = 256

pub fn suggest_groups(scenario: Scenario) -> List<List<Text>> {
  claim every names in result { names.size >= 2 and fits(scenario, names, 256) }

  network = scenario.network.value
  is_loose = scenario.find_loose()
  var candidates = Set<List<Size>>()
  for position in 0..network.nodes.size {
    invariant every members in candidates {
      members.size >= 2 and combinations(network, members) <= 256
    }

    if scenario.leads_to_evidence(is_loose, position) {
      candidates.extend(candidates_from(network, free_family_of(scenario, position)))
    }
  }

  groups = outermost(candidates.into_list(), network.nodes.size)
  groups.map(members => {
    names = network.names_of(members)
    prove positions_of(network, names) == members
    names
  })
}

// These are sorted, so that candidates with the same members are equal.
fn free_family_of(scenario: Scenario, position: Size) -> List<Size> {
  scenario.network.family_of(position).filter(member => scenario.roles[member] is :free).sorted()
}

fn candidates_from(network: NetworkData, family: [Size]) -> List<List<Size>> {
  claim every members in result { members.size >= 2 and combinations(network, members) <= 256 }

  if family.size < 2 { return [] }
  if is_small(network, family) { return [family] }

  var pairs = List<List<Size>>()
  for index, first in family {
    for second in family[index + 1..] {
      if is_small(network, [first, second]) { pairs.push([first, second]) }
    }
  }

  pairs
}

fn is_small(network: NetworkData, members: [Size]) -> Bool {
  count_combinations(network, members, max_suggested_combinations) is not none
}

// Drops each candidate that lies wholly inside a larger one.
fn outermost(candidates: [List<Size>], variable_count: Size) -> List<List<Size>> {
  claim every kept in result { candidates.has(kept) }

  var candidates_with = List.filled(variable_count, List<Size>())
  for index, candidate in candidates {
    for member in candidate { candidates_with[member].push(index) }
  }

  candidates.filter(inner => {
    // Any member would do, but a common cause can be in nearly every candidate.
    rarest =
      inner.min_by(member => candidates_with[member].size) else panic("a candidate has members")
    not candidates_with[rarest].any(index => lies_inside(inner, candidates[index]))
  })
}

fn lies_inside(inner: [Size], outer: [Size]) -> Bool {
  inner.size < outer.size and inner.all(member => outer.has(member))
}
