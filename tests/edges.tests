// A network that's built from a constant or is empty, and a bad number in the middle of a call.

import causes {
  BadRandomNumber, ChainOptions, Estimate, Network, Scenario, Variable, gibbs, suggest_groups,
  weighted,
}
import ./support/numbers { Numbers }
import ./support/variables { yes_no }

const two_causes: List<Variable> = [
  yes_no("f", [], [0.5]),
  yes_no("g", [], [0.5]),
  yes_no("symptom", ["f", "g"], [0.1, 0.9, 0.9, 0.9]),
]

type Method = weighted | gibbs | gibbs_with_group

// Asks for ten cases, and returns the random number that's refused.
fn refused_number(method: Method, take numbers: Numbers) -> F64? {
  scenario = Scenario(Network(two_causes), observed: [("symptom", "yes")])
  grouped = ChainOptions { groups: [["f", "g"]] }
  _ = match method {
    :weighted => weighted(scenario, 10, () => numbers.next())
    :gibbs => gibbs(scenario, 10, () => numbers.next()).0
    :gibbs_with_group => gibbs(scenario, 10, () => numbers.next(), grouped).0
  } catch BadRandomNumber(bad) {
    return bad.value
  }

  none
}

test "a bad random number stops a weighted sample or a chain, whether it comes first or later" {
  numbers = Numbers { left: List.filled(each(0, 5), 0.5) + [1.0] }
  expect refused_number(each(Method.all), numbers) == 1.0
}

test "a network of no variables gives empty cases, and uses no random number" {
  scenario = Scenario(Network([]))
  var numbers = Numbers { left: [] }
  (by_chain, warning) = gibbs(scenario, 2, () => numbers.next())
  expect warning is none and suggest_groups(scenario).is_empty()
  for sample in [weighted(scenario, 2, () => numbers.next()), by_chain] {
    expect sample.cases.map(case => case.weight) == [1.0, 1.0]
    expect "{sample.typical_case()}" == ""
    expect sample.estimate_joint([]) == Estimate { chance: 1.0, effective_size: 2.0 }
  }
}
