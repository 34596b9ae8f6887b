// A network together with the values that were observed or forced.

import ./network { Network, UnknownName }

// An observed variable's table still counts, so its state is evidence about its parents. A forced
// variable's table is never used.
pub type Role = free | observed(Size) | forced(Size)

pub type Scenario {
  internal readonly network: Frozen<Network>,
  internal readonly roles: List<Role>,
}

// A variable was given two different states.
pub data Conflict { variable: Text }

pub Conflict is Shown {
  fn text(self) -> Text { "the variable \"{@variable}\" is given two different states" }
}

// Each value is the name of a variable and the name of one of its states. A variable that's both
// forced into a state and observed in it counts as forced, since seeing it there tells nothing.
pub fn Scenario.new(
  take network: Network,
  observed: [(Str, Str)] = [],
  forced: [(Str, Str)] = [],
) -> Scenario fails UnknownName | Conflict {
  roles = List.filled(network.nodes.size, Role.free)
  var scenario = Scenario { network: Frozen.of(network), roles }
  for (variable, state) in forced { scenario.fix(variable, state, is_forced: true) }
  scenario.also_observing(observed)
}

internal fn Scenario.also_observing(take self, observed: [(Str, Str)]) -> Scenario
    fails UnknownName | Conflict {
  for (variable, state) in observed { @fix(variable, state, is_forced: false) }
  self
}

// A variable that's already fixed keeps its role.
fn Scenario.fix(edit self, variable: Str, state: Str, is_forced: Bool)
    fails UnknownName | Conflict {
  value = @network.locate(variable, state)
  edit role = @roles[value.position]
  if not role.admits(value.state) { fail Conflict { variable } }
  if role is :free {
    role = if is_forced { :forced(value.state) } else { :observed(value.state) }
  }
}

internal fn Scenario.uses_table(self, position: Size) -> Bool { @roles[position] is not :forced(_) }

pub fn Role.admits(self, state: Size) -> Bool {
  match self {
    :free => true
    :observed(fixed) | :forced(fixed) => state == fixed
  }
}
