import ../tests/support/networks { lawn }

test "each variable is free, observed or forced" {
  scenario = lawn(observed: [("wet", "yes")], forced: [("sprinkler", "no")]).scenario()
  expect scenario.roles == [:free, :forced(0), :free, :observed(1)]
}

test "a misspelled name is refused" {
  expect lawn(observed: [("snow", "yes")]).scenario() fails UnknownName.variable("snow")
  expect lawn(forced: [("rain", "Yes")]).scenario() fails UnknownName.state("rain", "Yes")
}

test "a variable can't be given two states" {
  yes = ("rain", "yes")
  no = ("rain", "no")
  expect lawn(observed: [yes, no]).scenario() fails Conflict { variable: "rain" }
  expect lawn(forced: [yes, no]).scenario() fails Conflict { variable: "rain" }
  expect lawn(observed: [yes], forced: [no]).scenario() fails Conflict { variable: "rain" }
}

test "observing a forced value leaves it forced" {
  yes = ("rain", "yes")
  expect lawn(observed: [yes, yes], forced: [yes]).scenario().roles[2] == :forced(1)
}
