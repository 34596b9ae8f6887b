// A network together with the values that were observed or forced.

import ./network { Network, NetworkData, UnknownName, only_parents_select_the_row }

// An observed variable's table still counts, so its state is evidence about its parents. A forced
// variable's table is never used.
pub type Role = free | observed(Size) | forced(Size)

pub type Scenario {
  internal readonly network: Frozen<NetworkData>,
  internal readonly roles: List<Role>,
}
  claim @roles.size == @network.nodes.size

// A variable was given two different states.
pub data Conflict { variable: Text }

pub Conflict is Shown {
  fn text(self) -> Text { "the variable \"{@variable}\" is given two different states" }
}

// Each value is the name of a variable and the name of one of its states. A variable that's both
// forced into a state and observed in it counts as forced, since seeing it there tells nothing.
pub fn Scenario.new(
  network: Network,
  observed: [(Str, Str)] = [],
  forced: [(Str, Str)] = [],
) -> Scenario fails UnknownName | Conflict {
  claim if succeeds { identical(result.network, network.shared) }
  claim if succeeds {
    every value in observed { result.fixes(value.0, value.1) }
  }

  claim if succeeds {
    every value in forced { result.fixes(value.0, value.1) }
  }

  // Forcing a variable cuts it from its parents, and observing it doesn't.
  claim if succeeds { result.cuts_exactly(forced) }

  // Nothing counts as evidence unless the user gave it.
  claim if succeeds {
    every position, role in result.roles {
      (role is :free)
        == not (is_named_in(observed, network.shared.value, position)
          or is_named_in(forced, network.shared.value, position))
    }
  }

  // Values are only refused for an unknown name, or for giving a variable two states.
  claim succeeds
    == (are_known(observed, network.shared.value)
      and are_known(forced, network.shared.value)
      and agree(observed, observed)
      and agree(observed, forced)
      and agree(forced, forced))

  roles = List.filled(network.shared.nodes.size, Role.free)
  var scenario = Scenario { network: network.shared, roles }
  for index, (variable, state) in forced {
    // A conflict can only be with an earlier value in this list.
    invariant scenario.cuts_exactly(forced[..index])
    invariant every role in scenario.roles { role is not :observed(_) }
    invariant every value in forced[..index] { scenario.fixes(value.0, value.1) }

    scenario.fix(variable, state, is_forced: true)
  }

  scenario.also_observing(observed)
}

internal fn Scenario.also_observing(take self, observed: [(Str, Str)]) -> Scenario
    fails UnknownName | Conflict {
  claim if succeeds { result.only_observes_more_than(old self) }
  claim if succeeds {
    every value in observed { result.fixes(value.0, value.1) }
  }

  // Only the variables that are named change their roles.
  claim if succeeds {
    every position, role in (old self).roles {
      result.roles[position] == role or is_named_in(observed, result.network.value, position)
    }
  }

  claim if fails {
    not are_known(observed, (old self).network.value)
      or not agree(observed, observed)
      or any value in observed { (old self).contradicts(value.0, value.1) }
  }

  for index, (variable, state) in observed {
    // So a conflict is with an earlier value in this list, or with one that was already fixed.
    invariant @roles.size == (old self).roles.size and every position, role in (old self).roles {
      @roles[position] == role or is_named_in(observed[..index], @network.value, position)
    }

    // Observing never undoes what was forced or observed before.
    invariant @only_observes_more_than(old self)
    invariant every value in observed[..index] { @fixes(value.0, value.1) }

    @fix(variable, state, is_forced: false)
  }

  self
}

// A variable that's already fixed keeps its role.
fn Scenario.fix(edit self, variable: Str, state: Str, is_forced: Bool)
    fails UnknownName | Conflict {
  value = @network.locate(variable, state)
  edit role = @roles[value.position]
  if not role.admits(value.state) { fail Conflict { variable } }
  if role is :free {
    role = if is_forced { :forced(value.state) } else { :observed(value.state) }
  }
}

internal fn Scenario.uses_table(self, position: Size) -> Bool { @roles[position] is not :forced(_) }

// Whether a variable is neither forced nor loose, so that it's observed or leads to one that is.
// Only the tables of these variables have a say in the states of their parents.
internal fn Scenario.leads_to_evidence(self, is_loose: [Bool], position: Size) -> Bool {
  @uses_table(position) and not is_loose[position]
}

// Says of each variable whether it's loose, which means that it's free, and that no observed
// variable can be reached from it by going from parent to child without entering a forced one.
internal fn Scenario.find_loose(self) -> List<Bool> {
  claim @marks_the_loose(result)

  var is_loose = @roles.map(role => role is :free)
  for position, node in reverse @network.nodes {
    // Children come after their parents, so each variable's mark is final once it's reached.
    invariant is_loose.size == @roles.size and every other, role in @roles {
      is_loose[other] == (role is :free and not @has_tied_child(is_loose, other, position))
    }

    if @leads_to_evidence(is_loose, position) {
      spec before = is_loose
      for index, parent in node.parents {
        invariant is_loose.size == before.size and every other, was_loose in before {
          is_loose[other]
            == (was_loose and every done in node.parents[..index] { done.position != other })
        }

        is_loose[parent.position] = false
      }
    }
  }

  is_loose
}

pub fn Role.admits(self, state: Size) -> Bool {
  match self {
    :free => true
    :observed(fixed) | :forced(fixed) => state == fixed
  }
}

// The rest is only for proofs.

// Whether a variable was observed in this state, or forced into it.
pub spec fn Scenario.fixes(self, variable: Str, state: Str) -> Bool {
  position = @network.positions.get(variable) else return false
  states = @network.nodes[position].variable.states
  match @roles[position] {
    :free => false
    :observed(fixed) | :forced(fixed) => fixed < states.size and states[fixed] == state
  }
}

// Whether a variable was observed in some other state, or forced into one.
internal spec fn Scenario.contradicts(self, variable: Str, state: Str) -> Bool {
  position = @network.positions.get(variable) else return false
  @roles[position] is not :free and not @fixes(variable, state)
}

// Whether the forced variables are just those that these values name.
pub spec fn Scenario.cuts_exactly(self, values: [(Str, Str)]) -> Bool {
  every position, role in @roles {
    (role is :forced(_)) == is_named_in(values, @network.value, position)
  }
}

pub spec fn is_named_in(values: [(Str, Str)], network: NetworkData, position: Int) -> Bool {
  any value in values {
    network.positions.get(value.0) is some(named) and named == position
  }
}

// Whether each value names one of the network's variables, and one of that variable's states.
pub spec fn are_known(values: [(Str, Str)], network: NetworkData) -> Bool {
  every value in values {
    network.positions.get(value.0) is some(position)
      and any state in network.nodes[position].variable.states { state == value.1 }
  }
}

// Whether each variable that's in both lists has the same state in both.
pub spec fn agree(values: [(Str, Str)], others: [(Str, Str)]) -> Bool {
  every value in values {
    every other in others {
      if value.0 == other.0 { value.1 == other.1 }
    }
  }
}

pub spec fn Scenario.has_evidence(self) -> Bool {
  any role in @roles { role is :observed(_) }
}

// Whether the marked variables are just the free ones whose children are all marked or forced.
internal spec fn Scenario.marks_the_loose(self, is_loose: [Bool]) -> Bool {
  is_loose.size == @roles.size and every position, role in @roles {
    is_loose[position] == (role is :free and not @has_tied_child(is_loose, position, 0))
  }
}

// Whether a variable has a child, at `first` or later, that's neither marked nor forced.
internal spec fn Scenario.has_tied_child(
  self,
  is_loose: [Bool],
  position: Int,
  first: Int,
) -> Bool {
  any child, node in @network.nodes {
    child >= first
      and is_loose.get(child) == false
      and @roles[child] is not :forced(_)
      and any parent in node.parents { parent.position == position }
  }
}

// Whether a whole case has the observed and forced values, and a positive probability.
internal spec fn Scenario.allows(self, states: [Size]) -> Bool {
  states.size == @network.nodes.size and @allows_so_far(states)
}

// The same, for a case of which only the first variables have been drawn.
internal spec fn Scenario.allows_so_far(self, states: [Size]) -> Bool {
  every position, state in states { @allows_at(states, position, state) }
}

internal spec fn Scenario.allows_at(self, states: [Size], position: Int, state: Int) -> Bool {
  0 <= position < @roles.size and position < @network.nodes.size and match @roles[position] {
    :free => @network.nodes[position].allows(states, state)
    :observed(fixed) => state == fixed and @network.nodes[position].allows(states, state)
    :forced(fixed) => state == fixed
  }
}

// The logarithm of the chance that the observed variables have their states, given their parents.
// Only the first `count` variables are included. A free or forced one adds nothing.
pub spec fn Scenario.log_evidence(self, states: [Size], count: Int) -> F64 {
  claim @has_evidence() or identical(result, 0.0)
  decreases count

  if not 0 < count <= min(states.size, @roles.size) { return 0.0 }
  last = count - 1
  earlier = @log_evidence(states, last)
  match @roles[last] {
    :observed(_) => earlier + @network.nodes[last].log_share(states, states[last])
    :free | :forced(_) => earlier
  }
}

spec fn Scenario.only_observes_more_than(self, other: Scenario) -> Bool {
  identical(@network, other.network)
    and @roles.size == other.roles.size
    and every position, role in other.roles {
      @roles[position] == role or (role is :free and @roles[position] is :observed(_))
    }
}

// Drawing the next variable changes no row that was already used, since parents come first.
pub proof fn can_extend(scenario: Scenario, states: [Size], state: Size) {
  require scenario.allows_so_far(states), scenario.allows_at(states, states.size, state)
  claim scenario.allows_so_far(states + [state])

  prove every position in 0..=states.size {
    scenario.allows_at(states + [state], position, (states + [state])[position])
  } by {
    only_parents_select_the_row(scenario.network.nodes[position].parents, states, states + [state])
  }
}

// For the same reason, it doesn't change the weight so far.
pub proof fn extending_keeps_evidence(scenario: Scenario, states: [Size], state: Size, count: Int) {
  require 0 <= count <= states.size, count <= scenario.roles.size
  claim identical(
    scenario.log_evidence(states + [state], count),
    scenario.log_evidence(states, count),
  )
  decreases count

  if count > 0 {
    extending_keeps_evidence(scenario, states, state, count - 1)

    // The new variable isn't a parent of an earlier one, so that one's row stays the same.
    only_parents_select_the_row(scenario.network.nodes[count - 1].parents, states, states + [state])
  }
}
