// A checked set of variables, kept in an order in which every parent comes before its children.
//
// Inside the package, a variable is known by its position in that order, and a state by its
// position in the variable's list. A whole case is then a list called `states`, with a state for
// each variable.

import graph
import ./variable { InvalidVariable, Tolerance, Variable, are_distinct }

pub data Parent { position: Size, state_count: Size }

// `log_table` has the logarithms of the table's chances, one row after another. Products of chances
// are worked out as sums of these, since a few hundred small factors would round to zero.
pub data Node {
  variable: Variable,
  parents: List<Parent>,
  children: List<Size> = [],
  log_table: List<F64>,
}

// Copies of a network, and all of its scenarios, samples and cases, share one NetworkData.
pub type Network { internal readonly shared: Frozen<NetworkData> }

// This is unique so that no code can copy the tables by storing it.
pub unique type NetworkData {
  internal readonly nodes: List<Node>,
  internal readonly positions: Map<Text, Size>,
}
  // A name leads to the variable that has it.
  claim every name, position in @positions {
    position < @nodes.size and @nodes[position].variable.name == name
  }

  // Every variable can be found by its name.
  claim every position, node in @nodes {
    @positions.get(node.variable.name) is some(found) and found == position
  }

  // Every variable has a state.
  claim every node in @nodes { node.variable.states.size > 0 }

  // Different states have different names.
  claim every node in @nodes { are_distinct(node.variable.states) }

  // A node's parents are the variables that the user named, in the same order.
  claim every node in @nodes { are_named(@nodes, node.parents, node.variable.parents) }

  // The saved logarithms are those of the user's table.
  claim every node in @nodes { are_logs_of(node.log_table, node.variable.table) }

  // A parent comes before its child, and lists it.
  claim every position, node in @nodes {
    every parent in node.parents {
      parent.position < position and @nodes[parent.position].children.has(position)
    }
  }

// One state of one variable, by their positions.
pub data Value { position: Size, state: Size }

pub type UnknownName = variable(Text) | state(variable: Text, state: Text)

pub UnknownName is Shown {
  fn text(self) -> Text {
    match self {
      :variable(name) => "there's no variable \"{name}\""
      :state(variable, state) => "the variable \"{variable}\" has no state \"{state}\""
    }
  }
}

// Builds a network from variables in any order. Each row has to add up to 1, give or take
// `tolerance`, and is then used as if it had been scaled to add up exactly.
pub fn Network.new(variables: [Variable], tolerance: Tolerance = 1e-6) -> Network
    fails InvalidVariable {
  claim if succeeds {
    every node in result.shared.nodes {
      any variable in variables { identical(node.variable, variable) }
    }
  }

  // No variable is lost, and none with a bad table gets in.
  claim if succeeds {
    every variable in variables {
      variable.is_well_formed(tolerance)
        and result.shared.positions.get(variable.name) is some(position)
        and identical(result.shared.nodes[position].variable, variable)
    }
  }

  var network = NetworkData { nodes: [], positions: Map() }
  order = parents_first(variables)
  for done, index in order {
    invariant every added in order[..done] {
      added < variables.size
        and variables[added].is_well_formed(tolerance)
        and network.positions.has(variables[added].name)
    }

    invariant every later in done..order.size {
      if variables.get(order[later]) is some(waiting) { not network.positions.has(waiting.name) }
    }

    variable = variables[index]
    if variable.flaw(tolerance) is some(flaw) { fail InvalidVariable { name: variable.name, flaw } }
    network.add(variable)
  }

  Network { shared: Frozen.of(network) }
}

// Returns the indexes of the variables, with each one after those of its parents.
fn parents_first(variables: [Variable]) -> List<u32> fails InvalidVariable {
  claim if succeeds {
    every index in 0..variables.size {
      any listed in result { Int(listed) == index }
    }
  }

  claim if succeeds {
    every later, variable in variables {
      every earlier in 0..later { variables[earlier].name != variable.name }
    }
  }

  claim if succeeds {
    every later in 0..result.size {
      every earlier in 0..later { result[earlier] != result[later] }
    }
  }

  var indexes = Map<Text, Int>()
  for index, variable in variables {
    if indexes.has(variable.name) {
      fail InvalidVariable { name: variable.name, flaw: :repeated_name }
    }

    indexes[variable.name] = index
  }

  parent_indexes = variables.map(variable => variable.parents.map(parent => {
    indexes.get(parent)
      else fail InvalidVariable { name: variable.name, flaw: :unknown_parent(parent) }
  }))

  order = graph.Graph.of_lists(parent_indexes).reverse_toposort() catch cycle {
    fail InvalidVariable { name: variables[cycle.nodes[0]].name, flaw: :own_ancestor }
  }

  // It lists every index, and so has no room for a repeat.
  proof has_no_repeats(order)
  order
}

fn NetworkData.add(edit self, variable: Variable) fails InvalidVariable {
  proved require every row in variable.table { row.size == variable.states.size }
  proved require variable.states.size > 0, are_distinct(variable.states)
  proved require not @positions.has(variable.name)

  name = variable.name
  var parents = List<Parent>(), row_count = 1
  for parent in variable.parents {
    position = @positions.get(parent) else panic("a parent is added before its children")
    state_count = @nodes[position].variable.states.size
    parents.push(Parent { position, state_count })
    row_count = row_count.checked_mul(state_count)
      else fail InvalidVariable { name, flaw: :too_many_parents }
  }

  if variable.table.size != row_count {
    fail InvalidVariable { name, flaw: :wrong_row_count(row_count, variable.table.size) }
  }

  list_new_child(edit @nodes, parents)
  @positions[name] = @nodes.size
  @nodes.push(Node { variable, parents, log_table: log_table(variable) })
}

// Makes the node that will be added next a child of each of these parents.
fn list_new_child(edit nodes: [Node], parents: [Parent]) {
  claim every parent in parents { nodes[parent.position].children.has(nodes.size) }
  claim every position, node in old nodes {
    identical(nodes[position], Node { ..node, children: nodes[position].children })
      and every child in node.children { nodes[position].children.has(child) }
  }

  for parent in parents { nodes[parent.position].children.push(nodes.size) }
}

fn log_table(variable: Variable) -> List<F64> {
  proved require every row in variable.table { row.size == variable.states.size }
  claim are_logs_of(result, variable.table)

  var logs = List<F64>()
  for row, chances in variable.table {
    // Each row's logarithms begin where the earlier rows' end.
    invariant logs.size == row * variable.states.size and are_logs_of(logs, variable.table[..row])

    logs.append(log_shares(chances))
  }

  logs
}

fn log_shares(chances: List<F64>) -> List<F64> {
  log_total = chances.sum().ln()
  chances.map(chance => chance.ln() - log_total)
}

internal fn NetworkData.position_of(self, variable: Str) -> Size fails UnknownName {
  @positions.get(variable) else fail :variable(variable)
}

internal fn NetworkData.names_of(self, positions: [Size]) -> List<Text> {
  claim result.size == positions.size
  claim every index, name in result { @positions.get(name) == positions[index] }

  positions.map(position => @nodes[position].variable.name)
}

// Returns the variables that a table is about: its variable's parents, and then the variable
// itself.
internal fn NetworkData.family_of(self, position: Size) -> List<Size> {
  @nodes[position].parents.map(parent => parent.position) + [position]
}

internal fn NetworkData.locate(self, variable: Str, state: Str) -> Value fails UnknownName {
  claim if succeeds { @positions.get(variable) == result.position }
  claim if succeeds {
    @nodes[result.position].variable.states[result.state] == state
  }

  position = @position_of(variable)
  found = @nodes[position].variable.states.find_where(name => name == state)
  Value { position, state: found else fail :state(variable, state) }
}

// Returns the number of the table's row that the parents' states select.
pub fn Node.row(self, states: [Size]) -> Size {
  claim result == row_of(@parents, states)

  var row = 0
  for parent in @parents { row = row * parent.state_count + states[parent.position] }
  row
}

// Returns the chance of each of the variable's states, given the states of its parents.
pub fn Node.chances(self, states: [Size]) -> [F64] {
  from self
  claim @variable.table.get(row_of(@parents, states)) is some(row) and identical(result, row[..])
  claim every state, chance in result { (chance > 0.0) == @allows(states, state) }

  @variable.table[@row(states)]
}

// Returns the logarithm of a state's chance, given the states of the parents, or none if it has no
// chance.
pub fn Node.log_chance(self, states: [Size], state: Size) -> F64? {
  proved require are_logs_of(@log_table, @variable.table)
  claim (result is not none) == @allows(states, state)
  claim if result is some(found) { identical(found, @log_share(states, state)) }

  row = @row(states)
  chances = @variable.table[row]
  if chances[state] > 0.0 { @log_table[row * chances.size + state] } else { none }
}

// The rest is only for proofs.

// Whether the user's table gives a state a positive chance, in the row that the parents select.
pub spec fn Node.allows(self, states: [Size], state: Int) -> Bool {
  row = row_of(@parents, states)
  table = @variable.table
  0 <= row < table.size and 0 <= state < table[row].size and table[row][state] > 0.0
}

internal spec fn NetworkData.state_count(self, position: Size) -> Size {
  if position < @nodes.size { @nodes[position].variable.states.size } else { 1 }
}

pub spec fn table_allows(nodes: [Node], states: [Size], position: Int) -> Bool {
  0 <= position < min(nodes.size, states.size) and nodes[position].allows(states, states[position])
}

pub spec fn changed(states: [Size], position: Int, state: Size) -> [Size] {
  if 0 <= position < states.size {
    states[..position] + [state] + states[position + 1..]
  } else {
    states
  }
}

// The logarithm of a state's share of the row that the parents select in the user's table.
pub spec fn Node.log_share(self, states: [Size], state: Int) -> F64 {
  chances = @variable.table.get(row_of(@parents, states)) else return -F64.infinity()
  chance = chances.get(state) else return -F64.infinity()
  chance.ln() - chances.sum().ln()
}

pub spec fn are_logs_of(logs: [F64], table: [List<F64>]) -> Bool {
  opaque

  every row, chances in table {
    every state, chance in chances {
      logs.get(row * chances.size + state) is some(saved)
        and identical(saved, chance.ln() - chances.sum().ln())
    }
  }
}

pub spec fn row_of(parents: [Parent], states: [Size]) -> Int {
  last = parents.last() else return 0
  row_of(parents[..parents.size - 1], states) * last.state_count
    + (states.get(last.position) else 0)
}

pub proof fn only_parents_select_the_row(parents: [Parent], a: [Size], b: [Size]) {
  claim if every parent in parents { a.get(parent.position) == b.get(parent.position) } {
    row_of(parents, a) == row_of(parents, b)
  }

  if parents.size > 0 {
    only_parents_select_the_row(parents[..parents.size - 1], a, b)
  }
}

proof fn has_no_repeats(order: [u32]) {
  require every index in 0..order.size {
    any listed in order { Int(listed) == index }
  }

  claim every later in 0..order.size {
    every earlier in 0..later { order[earlier] != order[later] }
  }

  pigeonhole(range_list(0, order.size), index => index, order.map(listed => Int(listed)))
}

spec fn are_named(nodes: [Node], parents: [Parent], names: [Text]) -> Bool {
  parents.size == names.size and every index, parent in parents {
    parent.position < nodes.size
      and nodes[parent.position].variable.name == names[index]
      and nodes[parent.position].variable.states.size == parent.state_count
  }
}
