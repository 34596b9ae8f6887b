// What a user reads when a call fails or warns.

import causes {
  BadRandomNumber, Conflict, Flaw, GroupTooLarge, ImpossibleValues, InvalidVariable, NoCaseFound,
  NoTypicalCase, TrapWarning, UnknownName,
}

test "a failure says which name or number caused it" {
  expect "{UnknownName.variable("snow")}" == `there's no variable "snow"`
  expect "{UnknownName.state("rain", "Yes")}" == `the variable "rain" has no state "Yes"`
  expect "{Conflict { variable: "rain" }}" == `the variable "rain" is given two different states`
  expect "{BadRandomNumber { value: 1.5 }}"
    == "the random number 1.5 isn't at least 0 and less than 1"
  expect "{NoCaseFound { attempts: 9 }}" == "no case agreed with the evidence in 9 attempts"
  expect "{ImpossibleValues {}}" == "the tables rule out every case that has the given values"
}

test "a group that's too large lists its members" {
  refusal = GroupTooLarge { members: ["hour", "place"] }
  expect "{refusal}" == "this group has over 65,536 combinations of states: hour, place"
}

test "a sample with no typical case says which state is ruled out" {
  refusal = NoTypicalCase { variable: "alarm", state: "ringing" }
  expect "{refusal}"
    == `there's no typical case, since the variable "alarm" can't be "ringing" `
      + "when its parents are in their likeliest states"
}

test "a warning lists all of its tables" {
  warning = TrapWarning { variables: ["rain", "wet"] }
  expect "{warning}".ends_with("these tables: rain, wet")
}

fn reason(flaw: Flaw) -> Text {
  refusal = InvalidVariable { name: "rain", flaw }
  "{refusal}".trim_prefix(`the variable "rain" `)
}

test reason {
  :repeated_name          => "is declared twice"
  :no_states              => "has no states"
  :repeated_state("yes")  => `has the state "yes" twice`
  :repeated_parent("sky") => `has the parent "sky" twice`
  :unknown_parent("sky")  => `has the parent "sky", which isn't declared`
  :own_ancestor           => "is its own ancestor"
  :too_many_parents       => "has more combinations of its parents' states than a table can hold"
  :wrong_row_size(2)      => "needs one chance for each state in row 2"
  :not_a_chance(2, 1.5)   => "has 1.5 in row 2, which isn't from 0 to 1"
  :wrong_total(2, 0.5)    => "has a total of 0.5 in row 2, which isn't within the tolerance of 1"
}
