import random { Rng }

import causes {
  ChainOptions, Network, NoTypicalCase, Sample, Scenario, UnknownName, Variable, forward, gibbs,
  suggest_groups, weighted,
}
import ./support/model { Problem }
import ./support/networks { alarm, many_sensors }
import ./support/numbers { Numbers }
import ./support/samples { printed }
import ./support/variables { uniform, yes_no }

// The random numbers that give a fair coin each of its states.
const no = 0.1
const yes = 0.9

fn fan_and_alarm() -> Network {
  Network([
    Variable { name: "fan", states: ["fine", "broken"], table: [[0.9, 0.1]] },
    Variable {
      name: "alarm",
      states: ["quiet", "ringing"],
      parents: ["fan"],
      table: [[0.95, 0.05], [0.1, 0.9]],
    },
  ])
}

fn by_each_method(scenario: Scenario) -> List<Sample> {
  var rng = random.new(1)
  [
    forward(scenario, 10_000, () => rng.float()),
    weighted(scenario, 10_000, () => rng.float()),
    gibbs(scenario, 10_000, () => rng.float()).0,
  ]
}

test "each variable has its likeliest state, by every method" {
  network = fan_and_alarm()
  for (scenario, line) in [
    (Scenario(network), "fan=fine, alarm=quiet"),
    (Scenario(network, observed: [("alarm", "ringing")]), "fan=broken, alarm=ringing"),
    (Scenario(network, forced: [("alarm", "ringing")]), "fan=fine, alarm=ringing"),
  ] {
    for sample in by_each_method(scenario) {
      typical = sample.typical_case()
      expect "{typical}" == line and typical.weight == 1.0
    }
  }
}

fn colors(drawn: [F64]) -> Sample {
  color = Variable { name: "color", states: ["red", "green", "blue"], table: [[0.2, 0.3, 0.5]] }
  var numbers = Numbers { left: drawn }
  forward(Scenario(Network([color])), drawn.size, () => numbers.next())
}

test "of states that tie, the first that was declared wins" {
  (red, green, blue) = (0.1, 0.3, 0.9)
  expect colors([blue, green, red, green, blue]).typical_case().state("color") == "green"
  expect colors([blue, green, red, green, blue, blue]).typical_case().state("color") == "blue"
  expect colors([red]).typical_case().state("color") == "red"
}

test "a typical case refuses an unknown name" {
  expect colors([0.1]).typical_case().state("ghost") fails UnknownName.variable("ghost")
}

test "the same weights tie, in whatever order they were drawn" {
  network = Network([
    yes_no("coin", [], [0.5]),
    yes_no("fault", ["coin"], [0.5, 0.5]),
    yes_no("sensor", ["fault"], [F64(each(1..20)) / 20.0, 1.0]),
  ])

  // Each side of the coin has one heavy case and two light ones.
  (first, second) = each((no, yes), (yes, no))
  var numbers = Numbers {
    left: [first, yes, first, no, first, no, second, no, second, no, second, yes],
  }

  sample = weighted(Scenario(network, observed: [("sensor", "yes")]), 6, () => numbers.next())
  expect sample.typical_case().state("coin") == "no"
}

test "it needn't have been drawn, and asking for it changes nothing" {
  coins = Network(["a", "b", "c"].map(name => yes_no(name, [], [0.5])))
  var numbers = Numbers { left: [yes, yes, no, yes, no, yes, no, yes, yes] }
  sample = forward(Scenario(coins), 3, () => numbers.next())
  for _ in 0..2 { expect "{sample.typical_case()}" == "a=yes, b=yes, c=yes" }
  expect printed(sample) == ["a=yes, b=yes, c=no", "a=yes, b=no, c=yes", "a=no, b=yes, c=yes"]
  expect sample.estimate("a", "yes").chance == 2.0 / 3.0
}

// Draws a chain for three faults with these chances, and an alarm that's observed as "yes".
fn three_faults(chances: [F64; 3], effect: Variable = alarm(["f", "g", "h"])) -> Sample {
  faults = List.filled_by(3, n => yes_no(effect.parents[n], [], [chances[n]]))
  scenario = Scenario(Network(faults + [effect]), observed: [("alarm", "yes")])
  var rng = random.new(1)
  gibbs(scenario, 10_000, () => rng.float(), ChainOptions { groups: suggest_groups(scenario) }).0
}

test "a fault that's likelier than its rivals together is typical" {
  expect "{three_faults([1e-5, 2e-5, 5e-5]).typical_case()}" == "f=no, g=no, h=yes, alarm=yes"
}

test "it's refused if the likeliest states leave the evidence with no cause" {
  expect three_faults([1e-5, 1e-5, 1e-5]).typical_case() fails NoTypicalCase {
    variable: "alarm",
    state: "yes",
  }
}

test "it's refused if a free variable's likeliest state is ruled out, by every method" {
  // Each fault is most likely absent, but the alarm has a chance of 0.64.
  network = Network([yes_no("f", [], [0.4]), yes_no("g", [], [0.4]), alarm(["f", "g"])])
  for sample in by_each_method(Scenario(network)) {
    expect sample.typical_case() fails NoTypicalCase { variable: "alarm", state: "yes" }
  }
}

test "it's refused if the winners of ties are ruled out, and the first such table is named" {
  opposites = ["b", "c"].map(name => yes_no(name, ["a"], [1.0, 0.0]))
  var numbers = Numbers { left: [no, no, no, yes, yes, yes] }
  sample = forward(Scenario(Network([yes_no("a", [], [0.5])] + opposites)), 2, () => numbers.next())
  expect sample.typical_case() fails NoTypicalCase { variable: "b", state: "no" }
}

test "it isn't refused for being unlikely, even beyond what a float can hold" {
  false_alarms = yes_no("alarm", ["f", "g", "h"], [1e-200] + List.filled(7, 1.0))
  sample = three_faults([1e-5, 1e-5, 1e-5], false_alarms)
  expect "{sample.typical_case()}" == "f=no, g=no, h=no, alarm=yes"
  expect weighted(many_sensors().scenario(), 1, () => yes).typical_case().state("fault") == "yes"
}

test "a variable can be forced into a state that its table rules out" {
  network = Network([yes_no("valve", [], [0.0]), yes_no("leak", ["valve"], [0.1, 0.9])])
  var rng = random.new(1)
  sample = forward(Scenario(network, forced: [("valve", "yes")]), 1_000, () => rng.float())
  expect "{sample.typical_case()}" == "valve=yes, leak=yes"
}

test "one heavy case outweighs nine whose weights round to 0" {
  sensors = ["a", "b"].map(name => yes_no(name, ["fault"], [1e-200, 0.6]))
  network = Network([yes_no("fault", [], [0.5])] + sensors)
  scenario = Scenario(network, observed: [("a", "yes"), ("b", "yes")])
  var numbers = Numbers { left: List.filled(9, no) + [yes] }
  typical = weighted(scenario, 10, () => numbers.next()).typical_case()
  expect "{typical}" == "fault=yes, a=yes, b=yes"
}

// Weighs one case for each number, of a fault whose sensor is observed as "yes".
fn typical_fault(sensor_chances: [F64], drawn: [F64]) -> Text {
  network = Network([yes_no("fault", [], [0.5]), yes_no("sensor", ["fault"], sensor_chances)])
  var numbers = Numbers { left: drawn }
  sample = weighted(Scenario(network, [("sensor", "yes")]), drawn.size, () => numbers.next())
  sample.typical_case().state("fault")
}

test "ninety cases tie with ten that each weigh nine times as much" {
  network = Network([
    Variable { name: "fault", states: ["no", "yes"], table: [[0.9, 0.1]] },
    Variable {
      name: "sensor",
      states: ["no", "yes"],
      parents: ["fault"],
      table: [[0.9, 0.1], [0.1, 0.9]],
    },
  ])

  var rng = random.new(2)
  sample = weighted(Scenario(network, observed: [("sensor", "yes")]), 100, () => rng.float())
  expect sample.cases.count(case => "{case}" == "fault=yes, sensor=yes") == 10
  expect "{sample.typical_case()}" == "fault=no, sensor=yes"
}

test "one case ties with two of half its weight, and loses to three" {
  expect typical_fault([0.2, 0.1], [no, yes, yes]) == "no"
  expect typical_fault([0.2, 0.1], [no, yes, yes, yes]) == "yes"
}

test "two cases tie when 2,000 sensors cancel out, in either order" {
  (first, rest) = each(("yes", "no"), ("no", "yes"))
  var problem = Problem { variables: [yes_no("fault", [], [0.5])] }
  for n in 0..2_000 {
    sensor = Variable { ..yes_no("sensor {n}", ["fault"], []), table: [[0.9, 0.1], [0.1, 0.9]] }
    problem.variables.push(sensor)
    problem.observed.push((sensor.name, if n < 1_000 { first } else { rest }))
  }

  var numbers = Numbers { left: [no, yes] }
  expect weighted(problem.scenario(), 2, () => numbers.next()).typical_case().state("fault") == "no"
}

test "a lead of a trillionth is a tie, and one of two millionths isn't" {
  expect typical_fault([0.5, 0.5000000000005], [no, yes]) == "no"
  expect typical_fault([0.5, 0.500001], [no, yes]) == "yes"
}

// Draws `counts` cases of each state of a cause, in a random order. Each state gives an observed
// sensor its own chance. Returns the index of the typical state.
fn typical_cause(edit rng: Rng, sensor_chances: [F64], counts: [Int]) -> Int? {
  size = counts.size
  network = Network([uniform("cause", size), yes_no("sensor", ["cause"], sensor_chances)])
  var numbers = Numbers { left: [] }
  for n, count in counts { numbers.left.grow_by(count, (F64(n) + 0.5) / F64(size)) }
  rng.shuffle(edit numbers.left)

  sample = weighted(Scenario(network, [("sensor", "yes")]), counts.sum(), () => numbers.next())
  sample.typical_case().state("cause").to_int()
}

test "the typical state is the first with the greatest total, by exact arithmetic" (seed: u32) {
  var rng = random.new(seed)
  scale = 10.0.powi(-rng.between(2, 200))
  parts = List.filled_by(4, _ => [1, 2, 3, 4, 5, 6, 10, 12, 15, 20][rng.below(10)])

  // Most states come to just 60 parts, and the others have one case more or less.
  counts = parts.map(part => 60 / part + [-1, 0, 0, 0, 0, 1][rng.below(6)])
  totals = List.filled_by(parts.size, n => parts[n] * counts[n])
  expect typical_cause(edit rng, parts.map(part => F64(part) * scale), counts)
    == totals.find(try totals.max())
}

test "a state ties if it's within a billionth of the greatest, however many cases there are" {
  var rng = random.new(1)
  counts = List.filled(3, each(1, 1_000))

  // The second is within a billionth of both of the others, which aren't of each other.
  expect typical_cause(edit rng, [1.0 - 1.01e-9, 1.0 - 0.99e-9, 1.0], counts) == 1
}
