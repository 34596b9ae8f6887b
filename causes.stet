// Draws cases from a network of conditional probability tables.

pub module

import ./src/network
import ./src/scenario
import ./src/variable

pub type Variable = variable.Variable
pub type Network = network.Network
pub type Scenario = scenario.Scenario
pub type Tolerance = variable.Tolerance

pub type InvalidVariable = variable.InvalidVariable
pub type Flaw = variable.Flaw
pub type UnknownName = network.UnknownName
pub type Conflict = scenario.Conflict
