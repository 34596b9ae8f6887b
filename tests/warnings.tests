// Entries so small that they count as zeros for the warning.

import random

import causes { Network, Scenario, Variable, gibbs, trap_warning }
import ./support/variables { yes_no }

const lit = [("lamp", "yes")]

fn echoed_coin(z: F64) -> Network {
  Network([
    yes_no("coin", [], [0.5]),
    Variable { ..yes_no("echo", ["coin"], []), table: [[1.0, z], [z, 1.0]] },
    yes_no("lamp", ["echo"], [0.2, 0.6]),
  ])
}

// Returns the variables that `gibbs` warns of, and checks that `trap_warning` agrees.
fn warned_of(scenario: Scenario) -> List<Text>? {
  (_, warning) = gibbs(scenario, 1, () => 0.5)
  expect trap_warning(scenario) == warning
  warning.map(found => found.variables)
}

test "a zero that was worked out gives the warning, even in a loose variable's table" {
  z = each(1.0 - 0.7 - 0.3, 9e-16)
  expect z > 0.0
  expect try warned_of(Scenario(echoed_coin(z), observed: lit)) == ["echo"]
  expect try warned_of(Scenario(echoed_coin(z))) == ["echo"]
  expect warned_of(Scenario(echoed_coin(z), observed: lit, forced: [("echo", "yes")])) is none
}

test "an entry of 10^-15 gives no warning" {
  expect warned_of(Scenario(echoed_coin(1e-15), observed: lit)) is none
}

test "an entry that counts as a zero for the warning is still a positive chance" {
  var rng = random.new(1)
  scenario = Scenario(Network([yes_no("lamp", [], [1e-20])]), observed: lit)
  (sample, warning) = gibbs(scenario, 10, () => rng.float())
  expect sample.cases.size == 10 and sample.cases.all(case => case.state("lamp") == "yes")
  expect (try warning).variables == ["lamp"]
}

test "an entry is judged as it was given, before its row is scaled" {
  (row, is_warned) = each(([0.8, 9e-16], true), ([1.2, 1.1e-15], false))
  lamp = Variable { ..yes_no("lamp", [], []), table: [copy row[..]] }
  expect (warned_of(Scenario(Network([lamp], tolerance: 0.25))) is not none) == is_warned
}
