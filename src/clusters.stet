// Arranges the variables that zeros tie together as a tree of overlapping clusters, which is known
// as a junction tree. Each table with a zero fits in one cluster, and the clusters that have any
// one variable are connected.

import ./combination { count_combinations }
import ./network { NetworkData }
import ./scenario { Scenario }

// README.md's limit on the combinations of states in all of a scenario's knots.
const max_knot_combinations = 10_000_000

// `root`, `alone` and `headed` hold indexes into `clusters`, as a cluster's `parent` does.
pub data ClusterTree {
  clusters: List<Cluster> = [],
  // This has no members, and so one combination, which stands for the scenario as a whole.
  root: Size = 0,
  // For each variable, the cluster that has it alone.
  alone: List<Size> = [],
  // For each variable, the parent of that cluster, in which it's the last member.
  headed: List<Size> = [],
}

// Every list of members is in the same order, so two clusters number what they share alike.
pub data Cluster {
  members: List<Size>,
  size: Size,  // The number of combinations of the members' states.
  parent: Size? = none,
  zero_tables: List<ZeroTable> = [],
}

// The position of a table that has a zero, and those of its variables whose states aren't settled.
pub data ZeroTable { position: Size, members: List<Size> }

// Returns none if the clusters would be too large, which never happens within README.md's limit.
pub fn find_clusters(scenario: Scenario) -> ClusterTree? {
  network = scenario.network.value
  zero_tables = find_zero_tables(scenario)
  order = visiting_order(network.nodes.size, zero_tables)
  var ranks = List.filled(order.size, 0)
  for rank, position in order { ranks[position] = rank }

  var tree = ClusterTree(network)
  for zero_table in zero_tables {
    members = zero_table.members.sorted_by(member => ranks[member])
    home = tree.gather(members)
    tree.clusters[home].zero_tables.push(ZeroTable { ..zero_table, members })
  }

  // A knot's clusters at least double in size, up to the whole knot. Clusters that are about as
  // large as the tables are affordable too, since it cost as much to build those.
  table_entries = network.nodes.sum(node => node.log_table.size)
  var combinations_left = 2 * (max_knot_combinations + table_entries)

  // A cluster only gains members from those of later variables, so it's complete once it's reached.
  for position in reverse order {
    index = tree.headed[position]
    var members = tree.clusters[index].members.sorted_by(member => ranks[member])
    members.dedup()
    size = try count_combinations(network, members, combinations_left)
    combinations_left -= size

    // Its parent has all of its members except the head.
    parent = tree.gather(members[..members.size - 1])
    edit cluster = tree.clusters[index]
    (cluster.members, cluster.size, cluster.parent) = (members, size, parent)
  }

  tree
}

// Returns the tree in which nothing ties any two variables together yet.
fn ClusterTree.new(network: NetworkData) -> ClusterTree {
  var tree = ClusterTree {}
  tree.root = tree.add(Cluster { members: [], size: 1 })
  lone = List.filled_by(network.nodes.size, position => Cluster {
    members: [position],
    size: network.nodes[position].variable.states.size,
  })

  // Looking ahead in a large network was slower when the two kinds were added in turn.
  for cluster in lone {
    index = tree.add(Cluster { ..cluster, parent: tree.root })
    tree.headed.push(index)
  }

  for position, cluster in lone {
    index = tree.add(Cluster { ..cluster, parent: tree.headed[position] })
    tree.alone.push(index)
  }

  tree
}

fn ClusterTree.add(edit self, take cluster: Cluster) -> Size {
  index = @clusters.size
  @clusters.push(cluster)
  index
}

// Returns a cluster that has all of these variables, and adds them to it if need be.
fn ClusterTree.gather(edit self, members: [Size]) -> Size {
  last = members.last() else return @root

  // Thousands of knots can share a variable, and would each slow down a large cluster.
  if members.size == 1 { return @alone[last] }

  headed = @headed[last]
  @clusters[headed].members.extend(members)
  headed
}

// A loose variable's table is left out, since each of its rows allows some state.
fn find_zero_tables(scenario: Scenario) -> List<ZeroTable> {
  network = scenario.network.value
  is_loose = scenario.find_loose()
  var zero_tables = List<ZeroTable>()
  for position, node in network.nodes {
    if not scenario.leads_to_evidence(is_loose, position) { continue }
    if not node.variable.table.any(row => row.any(chance => chance == 0.0)) { continue }
    members = network.family_of(position).filter(member => {
      scenario.roles[member] is :free and network.nodes[member].variable.states.size > 1
    })

    zero_tables.push(ZeroTable { position, members })
  }

  zero_tables
}

// Visits the variable that shares these tables with the most of those already visited, which is
// known as maximum cardinality search. That keeps the visited ones connected, so each cluster lies
// inside one knot, however the variables were listed. It's often far smaller than its knot.
fn visiting_order(count: Size, zero_tables: [ZeroTable]) -> List<Size> {
  var links = List.filled(count, Set<Size>())
  for zero_table in zero_tables {
    for member in zero_table.members { links[member].extend(zero_table.members) }
  }

  // The variables that have reached each score. Of those that tie, taking the latest finishes one
  // part of a network before it begins another.
  var waiting: List<List<Size>> = [List.filled_by(count, position => Size(position))]
  var scores = List.filled(count, 0), visited = Set<Size>()
  while not waiting.is_empty() {
    position = waiting[waiting.size - 1].pop() else {
      _ = waiting.pop()
      continue
    }

    if visited.has(position) { continue }
    visited.add(position)
    for linked in links[position] {
      if visited.has(linked) { continue }
      scores[linked] += 1
      waiting.grow_to(scores[linked] + 1, [])
      waiting[scores[linked]].push(linked)
    }
  }

  visited.into_list()
}
