// Arranges the variables that zeros tie together as a tree of overlapping clusters, which is known
// as a junction tree. Each table with a zero fits in one cluster, and the clusters that have any
// one variable are connected.

import ./combination { count_combinations }
import ./scenario { Scenario }

// README.md's limit on the combinations of states in all of a scenario's knots.
const max_knot_combinations = 10_000_000

// Every list of members is in the same order, so two clusters number what they share alike.
pub data Cluster {
  members: List<Size>,
  size: Size,  // The number of combinations of the members' states.
  parent: Size? = none,
  rules: List<Rule> = [],
}

// A table that can rule out a case, and those of its variables whose states aren't settled.
pub data Rule { position: Size, members: List<Size> }

// Returns none if the clusters would be too large, which never happens within README.md's limit.
// Each variable is alone in the cluster at its own position, and the last cluster is the root.
pub fn find_clusters(scenario: Scenario) -> List<Cluster>? {
  network = scenario.network.value
  count = network.nodes.size
  rules = find_rules(scenario)
  order = visiting_order(count, rules)
  var ranks = List.filled(count, 0)
  for rank, position in order { ranks[position] = rank }

  // Each variable also heads a cluster, which gains earlier variables as the later ones are done.
  alone = List.filled_by(count, position => Cluster {
    members: [position],
    size: network.nodes[position].variable.states.size,
    parent: count + position,
  })

  var clusters = alone + alone + [Cluster { members: [], size: 1 }]
  for rule in rules {
    members = rule.members.sorted_by(member => ranks[member])
    home = make_room_for(edit clusters, members)
    clusters[home].rules.push(Rule { ..rule, members })
  }

  // A knot's clusters at least double in size, up to the whole knot. Clusters that are about as
  // large as the tables are affordable too, since it cost as much to build those.
  var room = 2 * (max_knot_combinations + network.nodes.sum(node => node.log_table.size))
  for position in reverse order {
    var members = clusters[count + position].members.sorted_by(member => ranks[member])
    members.dedup()
    size = try count_combinations(network, members, room)
    room -= size
    parent = make_room_for(edit clusters, members[..members.size - 1])
    edit headed = clusters[count + position]
    (headed.members, headed.size, headed.parent) = (members, size, parent)
  }

  clusters
}

// Returns a cluster that has all of these variables, and adds them to it if need be.
fn make_room_for(edit clusters: [Cluster], members: [Size]) -> Size {
  last = members.last() else return clusters.size - 1

  // Thousands of knots can share a variable, and would each slow down a large cluster.
  if members.size == 1 { return last }

  headed = clusters.size / 2 + last
  clusters[headed].members.extend(members)
  headed
}

// A loose variable's table is left out, since each of its rows allows some state.
fn find_rules(scenario: Scenario) -> List<Rule> {
  nodes = scenario.network.nodes
  is_loose = scenario.find_loose()
  var rules = List<Rule>()
  for position, node in nodes {
    if not scenario.leads_to_evidence(is_loose, position) { continue }
    if not node.variable.table.any(row => row.any(chance => chance == 0.0)) { continue }
    members = scenario.network.family_of(position).filter(member => {
      scenario.roles[member] is :free and nodes[member].variable.states.size > 1
    })

    rules.push(Rule { position, members })
  }

  rules
}

// Visits the variable that shares rules with the most of those already visited, which is known as
// maximum cardinality search. That keeps the visited ones connected, so each cluster lies inside
// one knot, however the variables were listed. It's often far smaller than its knot.
fn visiting_order(count: Size, rules: [Rule]) -> List<Size> {
  var links = List.filled(count, Set<Size>())
  for rule in rules {
    for member in rule.members { links[member].extend(rule.members) }
  }

  // The variables that have reached each score. Of those that tie, taking the latest finishes one
  // part of a network before it begins another.
  var waiting: List<List<Size>> = [List.filled_by(count, position => Size(position))]
  var scores = List.filled(count, 0), visited = Set<Size>()
  while not waiting.is_empty() {
    position = waiting[waiting.size - 1].pop() else {
      _ = waiting.pop()
      continue
    }

    if visited.has(position) { continue }
    visited.add(position)
    for linked in links[position] {
      if visited.has(linked) { continue }
      scores[linked] += 1
      waiting.grow_to(scores[linked] + 1, [])
      waiting[scores[linked]].push(linked)
    }
  }

  visited.into_list()
}
