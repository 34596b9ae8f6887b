import ../tests/networks { lawn }

test "each variable is free, observed or forced" {
  scenario = Scenario(lawn(), observed: [("wet", "yes")], forced: [("sprinkler", "no")])
  expect scenario.roles == [:free, :forced(0), :free, :observed(1)]
}

test "a misspelled name is refused" {
  expect Scenario(lawn(), observed: [("snow", "yes")]) fails UnknownName.variable("snow")
  expect Scenario(lawn(), forced: [("rain", "Yes")]) fails UnknownName.state("rain", "Yes")
}

test "a variable can't be given two states" {
  yes = ("rain", "yes")
  no = ("rain", "no")
  expect Scenario(lawn(), observed: [yes, no]) fails Conflict { variable: "rain" }
  expect Scenario(lawn(), forced: [yes, no]) fails Conflict { variable: "rain" }
  expect Scenario(lawn(), observed: [yes], forced: [no]) fails Conflict { variable: "rain" }
}

test "observing a forced value leaves it forced" {
  yes = ("rain", "yes")
  expect Scenario(lawn(), observed: [yes, yes], forced: [yes]).roles[2] == :forced(1)
}
