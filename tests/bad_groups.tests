// Which groups a chain refuses, and when.

import causes {
  ChainOptions, GroupTooLarge, Network, Sample, Scenario, UnknownName, Variable, gibbs,
}
import ./support/model { Problem }
import ./support/networks { faults }
import ./support/numbers { Numbers }
import ./support/variables { uniform, yes_no }

fn hundred_faults() -> Problem {
  var problem = Problem { variables: [] }
  for n, fault in faults(100) {
    problem.variables += [yes_no(fault, [], [0.5]), yes_no("sensor {n}", [fault], [0.2, 0.6])]
    problem.observed.push(("sensor {n}", "yes"))
  }

  problem
}

fn ten_cases(scenario: Scenario, group: List<Text>) -> Sample {
  gibbs(scenario, 10, () => 0.5, ChainOptions { burn_in: 0, groups: [group] }).0
}

// This fails with OutOfNumbers as soon as the chain asks for a random number.
fn start_without_numbers(groups: List<List<Text>>, start: List<(Str, Str)> = []) {
  var numbers = Numbers { left: [] }
  _ = gibbs(hundred_faults().scenario(), 10, () => numbers.next(), ChainOptions { groups, start })
}

test "a group of 16 faults is accepted, however often it names them" {
  group = each(faults(16), faults(16) + faults(16))
  expect ten_cases(hundred_faults().scenario(), group).cases.size == 10
}

test "a larger group is refused by its members' names, before any random number is used" {
  members = faults(each(17, 64, 100)).reversed()
  group = ["sensor 0"] + members + ["fault 3"]
  expect start_without_numbers([group]) fails GroupTooLarge { members }
}

test "a fault that's forced, observed or loose doesn't count toward the limit" {
  all = hundred_faults()
  problem = each(
    Problem { ..all, forced: [("fault 0", "yes")] },
    Problem { ..all, observed: all.observed + [("fault 0", "yes")] },
    Problem { ..all, observed: all.observed[1..] },
  )

  expect ten_cases(problem.scenario(), faults(17)).cases.size == 10
}

test "a start doesn't excuse a large group, and is checked after it" {
  members = faults(17)
  start = each(("fault 0", "yes"), ("ghost", "yes"))
  expect start_without_numbers([members], [start]) fails GroupTooLarge { members }
}

test "an unknown name is refused, even in a group that's ignored or too large" {
  group = faults(each(0, 2, 17)) + ["ghost"]
  expect start_without_numbers([group]) fails UnknownName.variable("ghost")
}

test "the first bad group decides" {
  members = faults(17)
  expect start_without_numbers([faults(2), members, ["ghost"]]) fails GroupTooLarge { members }
  expect start_without_numbers([faults(2), ["ghost"], members]) fails UnknownName.variable("ghost")
}

test "one combination too many is refused, unless the group has a single member" {
  size = 65_537
  network = Network([
    uniform("dial", size),
    Variable { name: "power", states: ["on"], table: [[1.0]] },
    yes_no("hum", ["dial", "power"], List.filled(size, 0.5)),
  ])

  scenario = Scenario(network, observed: [("hum", "yes")])
  expect ten_cases(scenario, ["dial", "hum"]).cases.size == 10
  expect ten_cases(scenario, ["dial", "power"]) fails GroupTooLarge { members: ["dial", "power"] }
}
