// Random small problems, and their exact answers. The answers come from listing every case by name,
// and use none of the package's code.

import random { Rng }

import ../causes { Case, Network, Scenario, Tolerance, Variable }
import ./networks { yes_no }

pub data Problem {
  variables: List<Variable>,
  observed: List<(Text, Text)> = [],
  forced: List<(Text, Text)> = [],
  tolerance: Tolerance = 1e-6,
}

// The name of each variable's state.
pub type World = Map<Text, Text>

// Returns up to five variables of up to three states. They and their parents are in random orders.
pub fn random_problem(edit rng: Rng, has_zeros: Bool) -> Problem {
  var problem = Problem { variables: [] }
  for n in 0..rng.between(1, 5) {
    name = "v{n}"
    states = List.filled_by([1, 2, 2, 2, 3, 3][rng.below(6)], state => "s{state}")
    parents = rng.sample(problem.variables, rng.below(4))
    var row_count = 1
    for parent in parents { row_count *= parent.states.size }

    match rng.below(6) {
      0 | 1 => problem.observed.push((name, states[rng.below(states.size)]))
      2 => problem.forced.push((name, states[rng.below(states.size)]))
      else => {}
    }

    table = List.filled_by(row_count, _ => random_row(edit rng, states.size, has_zeros))
    problem.variables.push(Variable {
      name,
      states,
      parents: parents.map(parent => parent.name),
      table,
    })
  }

  rng.shuffle(edit problem.variables)
  problem
}

fn random_row(edit rng: Rng, size: Size, has_zeros: Bool) -> List<F64> {
  var weights =
    List.filled_by(size, _ => if has_zeros and rng.chance(0.6) { 0.0 } else { 0.2 + rng.float() })
  weights[rng.below(size)] += 0.5
  shares(weights)
}

// Makes about half of the chances rare, as real faults are, by a factor of up to a trillion.
pub fn Problem.make_rare(edit self, edit rng: Rng) {
  for edit variable in @variables {
    for edit row in variable.table {
      for edit chance in row {
        if rng.chance(0.5) { chance *= 10.0.pow(-12.0 * rng.float()) }
      }

      row = shares(row)
    }
  }
}

fn shares(weights: [F64]) -> List<F64> { weights.map(weight => weight / weights.sum()) }

// Returns the chance of a world once the forced variables are cut off, or 0 if it lacks a given
// value.
pub fn Problem.chance_of(self, world: World) -> F64 {
  if not has_all(world, @observed + @forced) { return 0.0 }

  var chance = 1.0
  for variable in @variables {
    if state_in(@forced, variable) is none { chance *= @entry(variable, world) }
  }

  chance
}

// Returns the row of a variable's table for the states that its parents have in a world.
pub fn Problem.row(self, variable: Variable, world: World) -> List<F64> {
  parents = variable.parents.flat_map(name => @variables.filter(other => other.name == name))
  found = worlds(parents)
    .find_where(combination => { combination.all((name, state) => world.get(name) == state) })

  variable.table[found else panic("each parent has a state")]
}

// Returns the chance that this row gives to the variable's own state.
pub fn Problem.entry(self, variable: Variable, world: World) -> F64 {
  column = variable.states.find_where(state => world.get(variable.name) == state)
  @row(variable, world)[column else panic("the variable has a state")]
}

// Returns the chance of each combination of some variables' states, given all the rest of a world,
// as if the loose variables weren't there.
pub fn Problem.given_the_rest(self, variables: [Variable], world: World) -> List<F64> {
  rest = Problem { ..self, variables: @variables.filter(other => not @is_loose(other)) }
  shares(worlds(variables).map(combination => {
    var changed = copy world
    for name, state in combination { changed[name] = state }
    rest.chance_of(changed)
  }))
}

// Returns the variables that a group names, once each, apart from observed, forced and loose ones.
pub fn Problem.members(self, names: [Text]) -> List<Variable> {
  var members = List<Variable>()
  for variable in names.flat_map(name => @variables.filter(other => other.name == name)) {
    if state_in(@observed + @forced, variable) is none and not @is_loose(variable) {
      members.push_unique(variable)
    }
  }

  members
}

// Returns up to three groups, which may be empty, overlap or repeat a name.
pub fn Problem.random_groups(self, edit rng: Rng) -> List<List<Text>> {
  List.filled_by(rng.below(4), _ => {
    List<Text>.filled_by(rng.below(8), _ => @variables[rng.below(@variables.size)].name)
  })
}

// Gives most variables an observed child, since otherwise few groups would have two members.
pub fn Problem.add_clues(edit self, edit rng: Rng) {
  for parent in copy @variables {
    if rng.chance(0.3) { continue }
    name = "{parent.name} clue"
    table = parent.states.map(_ => random_row(edit rng, 2, has_zeros: false))
    @variables.push(Variable { name, states: ["no", "yes"], parents: [parent.name], table })
    @observed.push((name, "yes"))
  }
}

// Adds a variable whose state its parents decide, since otherwise the likeliest states would seldom
// be impossible together.
pub fn Problem.add_gate(edit self, edit rng: Rng, name: Str = "gate", observed_chance: F64 = 0.3) {
  parents = rng.sample(@variables, 3)
  rows: List<List<F64>> = [[1.0, 0.0], [0.0, 1.0]]
  @variables.push(Variable {
    name,
    states: ["no", "yes"],
    parents: parents.map(parent => parent.name),
    table: worlds(parents).map(_ => rows[rng.below(2)]),
  })

  if rng.chance(observed_chance) { @observed.push((name, "yes")) }
}

// Adds a knot of dials with ten states each. Eight are enough to put the problem beyond README.md's
// limit. Its evidence is certain, so it adds no dead ends.
pub fn Problem.add_tangle(edit self, dial_count: Size = 8) {
  states = List.filled_by(10, n => "{n}")
  for a in 0..dial_count {
    @variables.push(Variable { name: "dial {a}", states, table: [List.filled(10, 0.1)] })
    for b in 0..a {
      @variables.push(yes_no("tie {a} {b}", ["dial {a}", "dial {b}"], List.filled(100, 1.0)))
      @observed.push(("tie {a} {b}", "yes"))
    }
  }
}

// Whether a variable is free, and no observed one can be reached from it by going from parent to
// child without entering a forced one.
pub fn Problem.is_loose(self, variable: Variable) -> Bool {
  state_in(@forced, variable) is none and not @reaches_evidence(variable)
}

fn Problem.reaches_evidence(self, variable: Variable) -> Bool {
  children = @variables.filter(other => other.parents.has(variable.name))
  state_in(@observed, variable) is not none
    or children.any(child => state_in(@forced, child) is none and @reaches_evidence(child))
}

pub fn state_in(values: [(Text, Text)], variable: Variable) -> Text? {
  for (name, state) in values {
    if name == variable.name { return state }
  }

  none
}

// Returns the worlds that can happen, each with its chance given the evidence.
pub fn Problem.posterior(self) -> List<(World, F64)> {
  possible =
    worlds(@variables).map(world => (world, @chance_of(world))).filter(entry => entry.1 > 0.0)
  total = possible.sum(entry => entry.1)
  possible.map(((world, chance)) => (world, chance / total))
}

// Lists the worlds that can happen, without trying other states for the given variables.
pub fn Problem.possible_worlds(self) -> List<World> {
  narrowed = @variables.map(variable => match state_in(@observed + @forced, variable) {
    some(given) => Variable { ..variable, states: [given] }
    none => variable
  })

  worlds(narrowed).filter(world => @allows(world))
}

// A whole world's chance may be too small for a float, so this looks at each table by itself.
pub fn Problem.allows(self, world: World) -> Bool {
  has_all(world, @observed + @forced) and @variables.all(variable => {
    state_in(@forced, variable) is not none or @entry(variable, world) > 0.0
  })
}

// Gives each variable the first of its states whose total weight in these cases falls short of the
// greatest by at most a billionth of the greatest.
pub fn Problem.likeliest_states(self, cases: [Case]) -> World {
  var world: World = Map()
  for variable in @variables {
    totals = variable.states.map(state => {
      holding = cases.filter(case => case.state(variable.name) == state)
      holding.map(case => case.weight).sorted().sum()
    })

    greatest = totals.max() else panic("a variable has a state")
    winner = totals.find_where(total => greatest - total <= greatest / 1e9)
    world[variable.name] = variable.states[winner else panic("some total is the greatest")]
  }

  world
}

pub fn has_all(world: World, values: [(Text, Text)]) -> Bool {
  values.all(((name, state)) => world.get(name) == state)
}

// Lists every combination of states, with the last variable changing fastest.
pub fn worlds(variables: [Variable]) -> List<World> {
  var found: List<World> = [Map()]
  for variable in variables {
    found = found.flat_map(world => variable.states.map(state => {
      var longer = copy world
      longer[variable.name] = state
      longer
    }))
  }

  found
}

// The rest converts between the model's types and the package's.

pub fn Problem.scenario(self) -> Scenario {
  Scenario(Network(@variables, @tolerance), borrowed(@observed), borrowed(@forced))
}

pub fn Problem.world_of(self, case: Case) -> World {
  var world: World = Map()
  for variable in @variables { world[variable.name] = case.state(variable.name) }
  world
}

pub fn Problem.is_possible(self, case: Case) -> Bool { @allows(@world_of(case)) }

pub fn borrowed(values: [(Text, Text)]) -> List<(Str, Str)> {
  var pairs = List<(Str, Str)>()
  for (name, state) in values { pairs.push((name, state)) }
  pairs
}
