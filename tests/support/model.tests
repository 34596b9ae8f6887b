// A scenario as plain data, and its exact answers. Those come from listing every case by name, and
// use none of the package's code.

import causes { Case, Network, Scenario, Tolerance, Variable }

pub data Problem {
  variables: List<Variable>,
  observed: List<(Text, Text)> = [],
  forced: List<(Text, Text)> = [],
  tolerance: Tolerance = 1e-6,
}

// The name of each variable's state.
pub type World = Map<Text, Text>

// Returns the chance of a world that has the given values, once the forced variables are cut off.
fn Problem.chance_of(self, world: World) -> F64 {
  var chance = 1.0
  for variable in @variables {
    if state_in(@forced, variable) is none { chance *= @entry(variable, world) }
  }

  chance
}

// Returns the row of a variable's table for the states that its parents have in a world.
pub fn Problem.row(self, variable: Variable, world: World) -> List<F64> {
  parents = variable.parents.flat_map(name => @variables.filter(other => other.name == name))
  found = worlds(parents)
    .find_where(combination => { combination.all((name, state) => world.get(name) == state) })

  variable.table[found else panic("each parent has a state")]
}

// Returns the chance that this row gives to the variable's own state.
pub fn Problem.entry(self, variable: Variable, world: World) -> F64 {
  column = variable.states.find_where(state => world.get(variable.name) == state)
  @row(variable, world)[column else panic("the variable has a state")]
}

// Returns the chance of each combination of some variables' states, given all the rest of a world,
// as if the loose variables weren't there.
pub fn Problem.given_the_rest(self, variables: [Variable], world: World) -> List<F64> {
  rest = Problem { ..self, variables: @variables.filter(other => not @is_loose(other)) }
  shares(worlds(variables).map(combination => {
    var changed = copy world
    for name, state in combination { changed[name] = state }
    rest.chance_of(changed)
  }))
}

// Returns the variables that a group names, once each, apart from observed, forced and loose ones.
pub fn Problem.members(self, names: [Text]) -> List<Variable> {
  var members = List<Variable>()
  for variable in names.flat_map(name => @variables.filter(other => other.name == name)) {
    if state_in(@observed + @forced, variable) is none and not @is_loose(variable) {
      members.push_unique(variable)
    }
  }

  members
}

// Whether a variable is free, and no observed one can be reached from it by going from parent to
// child without entering a forced one.
pub fn Problem.is_loose(self, variable: Variable) -> Bool {
  state_in(@forced, variable) is none and not @reaches_evidence(variable)
}

fn Problem.reaches_evidence(self, variable: Variable) -> Bool {
  children = @variables.filter(other => other.parents.has(variable.name))
  state_in(@observed, variable) is not none
    or children.any(child => state_in(@forced, child) is none and @reaches_evidence(child))
}

pub fn state_in(values: [(Text, Text)], variable: Variable) -> Text? {
  for (name, state) in values {
    if name == variable.name { return state }
  }

  none
}

// Returns the worlds that can happen, each with its chance given the evidence.
pub fn Problem.posterior(self) -> List<(World, F64)> {
  possible = @possible_worlds().map(world => (world, @chance_of(world)))
  total = possible.sum(entry => entry.1)
  possible.map(((world, chance)) => (world, chance / total))
}

// Lists the worlds that can happen, without trying other states for the given variables.
pub fn Problem.possible_worlds(self) -> List<World> {
  narrowed = @variables.map(variable => match state_in(@observed + @forced, variable) {
    some(given) => Variable { ..variable, states: [given] }
    none => variable
  })

  worlds(narrowed).filter(world => @is_possible(world))
}

// A whole world's chance may be too small for a float, so this looks at each table by itself.
pub fn Problem.is_possible(self, world: World) -> Bool {
  has_all(world, @observed + @forced) and @variables.all(variable => {
    state_in(@forced, variable) is not none or @entry(variable, world) > 0.0
  })
}

// Gives each variable the first of its states whose total weight in these cases falls short of the
// greatest by at most a billionth of the greatest.
pub fn Problem.likeliest_states(self, cases: [Case]) -> World {
  var world: World = Map()
  for variable in @variables {
    totals = variable.states.map(state => {
      holding = cases.filter(case => case.state(variable.name) == state)
      holding.map(case => case.weight).sorted().sum()
    })

    greatest = totals.max() else panic("a variable has a state")
    winner = totals.find_where(total => greatest - total <= greatest / 1e9)
    world[variable.name] = variable.states[winner else panic("some total is the greatest")]
  }

  world
}

pub fn has_all(world: World, values: [(Text, Text)]) -> Bool {
  values.all(((name, state)) => world.get(name) == state)
}

// Lists every combination of states, with the last variable changing fastest.
pub fn worlds(variables: [Variable]) -> List<World> {
  var found: List<World> = [Map()]
  for variable in variables {
    found = found.flat_map(world => variable.states.map(state => {
      var longer = copy world
      longer[variable.name] = state
      longer
    }))
  }

  found
}

pub fn shares(weights: [F64]) -> List<F64> { weights.map(weight => weight / weights.sum()) }

// The rest converts between the model's types and the package's.

pub fn Problem.scenario(self) -> Scenario {
  Scenario(Network(@variables, @tolerance), borrowed(@observed), borrowed(@forced))
}

pub fn Problem.world_of(self, case: Case) -> World {
  var world: World = Map()
  for variable in @variables { world[variable.name] = case.state(variable.name) }
  world
}

pub fn borrowed(values: [(Text, Text)]) -> List<(Str, Str)> {
  var pairs = List<(Str, Str)>()
  for (name, state) in values { pairs.push((name, state)) }
  pairs
}

pub fn owned(values: [(Str, Str)]) -> List<(Text, Text)> {
  var pairs = List<(Text, Text)>()
  for (name, state) in values { pairs.push((name, state)) }
  pairs
}
