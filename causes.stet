// Draws cases from a network of conditional probability tables.
//
// Describe each Variable, build a Network of them, and make a Scenario that says what was observed
// or forced. Then draw a Sample. Each way of drawing calls `random` for numbers that are at least 0
// and less than 1, and stops with the same failure if that fails.

pub module

import ./src/chain
import ./src/choice
import ./src/drawing
import ./src/group
import ./src/network
import ./src/sample
import ./src/scenario
import ./src/start
import ./src/suggestions
import ./src/variable
import ./src/whole_cases

pub type Variable = variable.Variable
pub type Network = network.Network
pub type Scenario = scenario.Scenario
pub type Sample = sample.Sample
pub type Case = sample.Case
pub type Estimate = sample.Estimate
pub type ChainOptions = chain.ChainOptions
pub type TrapWarning = chain.TrapWarning
pub type Count = drawing.Count
pub type Tolerance = variable.Tolerance

pub type InvalidVariable = variable.InvalidVariable
pub type Flaw = variable.Flaw
pub type UnknownName = network.UnknownName
pub type Conflict = scenario.Conflict
pub type BadRandomNumber = choice.BadRandomNumber
pub type ImpossibleValues = start.ImpossibleValues
pub type NoCaseFound = drawing.NoCaseFound
pub type GroupTooLarge = group.GroupTooLarge
pub type NoTypicalCase = sample.NoTypicalCase

// Draws `attempts` cases from the tables, and keeps those that agree with the evidence. They're
// independent and count equally, but rare evidence leaves few of them.
pub fn forward<E>(scenario: Scenario, attempts: Count, random: fn() -> F64 fails E) -> Sample
    fails E | BadRandomNumber | NoCaseFound {
  claim if succeeds { 1 <= result.cases.size <= attempts }
  claim if succeeds { result.is_consistent_with(scenario) }
  claim if succeeds { result.is_unweighted() }
  claim if succeeds and not scenario.has_evidence() { result.cases.size == attempts }

  whole_cases.forward(scenario, attempts, random)
}

// Draws `attempts` cases with the observed values filled in, and weights each by how likely it
// makes them. A case that makes them impossible is left out.
pub fn weighted<E>(scenario: Scenario, attempts: Count, random: fn() -> F64 fails E) -> Sample
    fails E | BadRandomNumber | NoCaseFound {
  claim if succeeds { 1 <= result.cases.size <= attempts }
  claim if succeeds { result.is_consistent_with(scenario) }

  // Only what was observed adds to a weight, so forcing a value is no evidence about its causes.
  claim if succeeds { result.is_weighted_by_evidence(scenario) }
  claim if succeeds and not scenario.has_evidence() {
    result.cases.size == attempts and result.is_unweighted()
  }

  whole_cases.weighted(scenario, attempts, random)
}

// Draws a chain of `count` cases, making each from the last by redrawing one variable at a time
// given its neighbors. A free variable that leads to nothing observed, except through a forced one,
// is instead drawn afresh by its table, and the others are redrawn as if it weren't there.
//
// This suits rare evidence, but zeros in the tables can trap it, so it also returns a warning if
// there are any. Tiny chances, or a cause with many unobserved effects that lead to evidence, can
// hold it in place for a whole run too. That gives no warning, and may not show in an effective
// size. The option `groups` can free it, by redrawing several variables together. The warning is
// the same whatever the groups, since they needn't cure every trap.
pub fn gibbs<E>(
  scenario: Scenario,
  count: Count,
  random: fn() -> F64 fails E,
  options: ChainOptions = ChainOptions {},
) -> (Sample, TrapWarning?)
    fails E | BadRandomNumber | NoCaseFound | ImpossibleValues | UnknownName | Conflict | GroupTooLarge {
  claim if succeeds {
    result.0.cases.size == count and result.0.is_consistent_with(scenario)
  }

  claim if succeeds { result.0.is_unweighted() }
  claim if succeeds { (result.1 is not none) == chain.has_zero_in_use(scenario) }
  claim if succeeds and result.1 is some(warning) { warning.names_the_zeros_in(scenario) }

  (chain.run(scenario, count, random, options), trap_warning(scenario))
}

// Returns the warning that `gibbs` would, so that you can choose a method before you draw.
pub fn trap_warning(scenario: Scenario) -> TrapWarning? {
  claim (result is not none) == chain.has_zero_in_use(scenario)
  claim if result is some(warning) { warning.names_the_zeros_in(scenario) }

  chain.trap_warning(scenario)
}

// Returns groups that `gibbs` accepts for this scenario, and always the same ones in the same
// order. Each variable that's neither forced nor loose suggests the free ones among itself and its
// parents, or each pair of those if they have over 256 combinations of states. A group is left out
// if it has one member, still has over 256 combinations, or lies inside another.
pub fn suggest_groups(scenario: Scenario) -> List<List<Text>> {
  claim every names in result { names.size >= 2 and group.fits(scenario, names, 256) }

  suggestions.suggest_groups(scenario)
}
