// Draws a possible case without meeting a dead end, or shows that there's none.
//
// This strikes out each combination of a cluster's states that a table rules out, or that no open
// combination of a neighbor agrees with. Since the clusters form a tree, all that's left open is
// part of some possible case. Nothing is ever reopened, so the work is in step with their sizes.

import ./choice { choose }
import ./clusters { Cluster, ClusterTree, ZeroTable }
import ./combination { assign }
import ./network { NetworkData }
import ./scenario { Scenario, can_extend }

// Draws each variable by its table, from the states that a possible case can still have. Returns
// none if no case is possible.
pub fn draw<E>(scenario: Scenario, tree: ClusterTree, random: fn() -> F64 fails E) -> List<Size>? {
  claim if succeeds and result is some(found) { scenario.allows(found) }

  var lookahead = Lookahead(scenario.network.value, tree.clusters)
  lookahead.strike_zeros(scenario, tree.clusters)
  if not lookahead.is_open[tree.root].has(true) { return none }

  var states = List<Size>()
  for position, node in scenario.network.nodes {
    state = match scenario.roles[position] {
      :forced(forced) => forced
      :observed(observed) if node.chances(states)[observed] > 0.0 => observed
      :observed(_) => panic("parents that rule out an observed value were struck out")
      :free => lookahead.settle(tree.alone[position], node.chances(states), random())
    }

    proof can_extend(scenario, states, state)
    states.push(state)
  }

  states
}

// Building the clusters and their borders takes about as long as this many steps for each variable.
const setup_steps_per_variable = 200

// Returns the part of `step_count` that's known without building the clusters.
pub fn setup_steps(scenario: Scenario) -> Int {
  scenario.network.nodes.size * setup_steps_per_variable
}

// Says about how many steps `draw` takes, each of which looks at one combination.
pub fn step_count(scenario: Scenario, tree: ClusterTree) -> Int {
  setup_steps(scenario) + tree.clusters.sum(cluster => {
    parent_size = if cluster.parent is some(parent) { tree.clusters[parent].size } else { 0 }
    cluster.size * (1 + cluster.zero_tables.size) + parent_size
  })
}

type Lookahead {
  // For each combination of each cluster, whether it hasn't been struck out.
  is_open: List<List<Bool>>,
  borders: List<Border> = [],
  // The indexes of each cluster's borders.
  borders_of: List<List<Size>>,
  // Borders, each with a combination of its shared members that the neighbor no longer has open.
  pending: List<(Size, Size)> = [],
}

// One cluster's side of what it shares with a neighbor. For each combination of the shared members,
// `open_counts` says how many of the cluster's open combinations have it. `opposite` is the index
// of the neighbor's side.
data Border { cluster: Size, opposite: Size, split: Split, open_counts: List<Int> }

fn Lookahead.new(network: NetworkData, clusters: [Cluster]) -> Lookahead {
  var lookahead = Lookahead {
    is_open: clusters.map(cluster => List.filled(cluster.size, true)),
    borders_of: List.filled(clusters.size, List<Size>()),
  }

  for child, cluster in clusters {
    parent = cluster.parent else continue

    // The two sides are added in this order.
    (child_side, parent_side) = (lookahead.borders.size, lookahead.borders.size + 1)
    for (own, neighbor, opposite) in [(child, parent, parent_side), (parent, child, child_side)] {
      split = Split(network, clusters[own].members, clusters[neighbor].members)
      open_counts = List.filled(split.shared.size, Int(split.others.size))
      lookahead.borders_of[own].push(lookahead.borders.size)
      lookahead.borders.push(Border { cluster: own, opposite, split, open_counts })
    }
  }

  lookahead
}

// Strikes out the combinations that the tables rule out, and all that follows from that.
fn Lookahead.strike_zeros(edit self, scenario: Scenario, clusters: [Cluster]) {
  network = scenario.network.value

  // A free variable that isn't among a table's members has only the one state.
  var states = scenario.roles.map(role => match role {
    :free => Size(0)
    :observed(given) | :forced(given) => given
  })

  for index, cluster in clusters {
    for ZeroTable { position, members } in cluster.zero_tables {
      split = Split(network, cluster.members, members)
      for combination in 0..split.shared.size {
        assign(network, members, edit states, combination)
        if network.nodes[position].chances(states)[states[position]] > 0.0 { continue }
        for rest in 0..split.others.size { @strike(index, split.join(combination, rest)) }
        @spread()
      }
    }
  }
}

// Draws one of a variable's open states, and strikes out the others. `alone` is the cluster that
// has only that variable, whose combinations are its states.
fn Lookahead.settle(edit self, alone: Size, chances: [F64], number: F64) -> Size {
  claim if succeeds { result < chances.size and chances[result] > 0.0 }

  weights =
    List.filled_by(chances.size, state => if @is_open[alone][state] { chances[state] } else { 0.0 })

  chosen = choose(weights, number)
  for state in 0..chances.size {
    if state != chosen { @strike(alone, state) }
  }

  @spread()
  chosen
}

fn Lookahead.strike(edit self, cluster: Size, combination: Size) {
  if not replace(edit @is_open[cluster][combination], false) { return }
  for index in @borders_of[cluster] {
    shared = @borders[index].split.shared.combination_in(combination)
    @borders[index].open_counts[shared] -= 1
    opposite = @borders[index].opposite
    if @borders[index].open_counts[shared] == 0 and @borders[opposite].open_counts[shared] > 0 {
      @pending.push((opposite, shared))
    }
  }
}

// Strikes out all that follows from what's been struck out.
fn Lookahead.spread(edit self) {
  while @pending.pop() is some((index, shared)) {
    for rest in 0..@borders[index].split.others.size {
      @strike(@borders[index].cluster, @borders[index].split.join(shared, rest))
    }
  }
}

// A cluster's members, as those that it shares with a neighbor or a table and the others.
// Combinations are numbered as a table's rows are, with the last member changing fastest.
data Split { shared: Part, others: Part }

// `size` is the number of the part's own combinations. Its digits begin with the fastest.
data Part { digits: List<Digit> = [], size: Size = 1 }

// Members that are next to each other in a cluster, with `count` combinations. They change after
// every `stride` of the cluster's combinations.
data Digit { count: Size, stride: Size }

fn Split.new(network: NetworkData, members: [Size], sharer: [Size]) -> Split {
  var split = Split { shared: Part {}, others: Part {} }
  for member in reverse members {
    count = network.nodes[member].variable.states.size
    stride = split.shared.size * split.others.size
    edit part = if sharer.has(member) { split.shared } else { split.others }
    part.size *= count
    if edit part.digits.last() is some(last) and last.count * last.stride == stride {
      last.count *= count
    } else {
      part.digits.push(Digit { count, stride })
    }
  }

  split
}

// Returns the cluster's combination that's made of these combinations of its two parts.
fn Split.join(self, shared: Size, others: Size) -> Size {
  @shared.offset_of(shared) + @others.offset_of(others)
}

fn Part.offset_of(self, combination: Size) -> Size {
  var offset = 0, rest = combination
  for digit in @digits {
    offset += rest % digit.count * digit.stride
    rest /= digit.count
  }

  offset
}

// Returns the part's own combination within one of the whole cluster's.
fn Part.combination_in(self, whole: Size) -> Size {
  var combination = 0
  for digit in reverse @digits {
    combination = combination * digit.count + whole / digit.stride % digit.count
  }

  combination
}
