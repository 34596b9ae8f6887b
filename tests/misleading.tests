// The examples of misleading answers in README.md. If one of these changes, that has to change too.

import random

import causes {
  ChainOptions, Estimate, Network, Sample, Scenario, forward, gibbs, suggest_groups, weighted,
}
import ./support/chains { chain }
import ./support/model { Problem }
import ./support/networks { customers, two_faults }
import ./support/samples { expect_chances }
import ./support/variables { yes_no }

const count = 10_000

fn rival_faults() -> Scenario {
  two_faults([0, 1, 1, 2].map(fault_count => 1.0 - 0.999 * 0.1.powi(fault_count))).scenario()
}

test "a chain can stay with one of two rare faults, with no warning and a large effective size" {
  var rng = random.new(1), misleading = 0
  for _ in 0..20 {
    (sample, warning) = gibbs(rival_faults(), count, () => rng.float())
    expect warning is none
    outage = sample.estimate("outage", "yes")
    if outage.chance.is_near(0.8, 0.02) and outage.effective_size > 8_000.0 { misleading += 1 }
  }

  expect misleading > 10
}

test "starting a chain from each fault shows that they disagree" {
  (f, g, outage) = each(("yes", "no", 0.8), ("no", "yes", 0.1))
  var rng = random.new(1)
  options = ChainOptions { start: [("f", f), ("g", g)] }
  (sample, _) = gibbs(rival_faults(), count, () => rng.float(), options)
  expect sample.estimate("outage", "yes").chance.is_near(outage, 0.02)
  expect sample.estimate("f", f) == Estimate { chance: 1.0, effective_size: 1.0 }
}

test "a weighted sample that drew neither fault doubts them, but counts every case for the outage" {
  var rng = random.new(1)
  sample = weighted(rival_faults(), count, () => rng.float())
  expect sample.estimate(each("f", "g"), "yes") == Estimate { chance: 0.0, effective_size: 1.0 }
  outage = sample.estimate("outage", "yes")
  expect outage.chance.is_near(0.1, 0.02) and outage.effective_size == F64(count)
}

fn blames_only(sample: Sample, fault: Str) -> Bool {
  typical = sample.typical_case()
  ["f", "g"].all(name => (typical.state(name) == "yes") == (name == fault))
}

test "a typical case can blame the less likely fault, with no warning, unless they're grouped" {
  var problem = Problem { variables: [yes_no("f", [], [1e-5]), yes_no("g", [], [9e-5])] }
  for n in 0..4 {
    problem.variables.push(yes_no("symptom {n}", ["f", "g"], [0.001, 0.9, 0.9, 0.9]))
    problem.observed.push(("symptom {n}", "yes"))
  }

  scenario = problem.scenario()
  var misleading = 0
  for seed in 1..=20 {
    (sample, warning) = chain(scenario, seed)
    expect warning is none
    if blames_only(sample, "f") { misleading += 1 }

    (freed, _) = chain(scenario, seed, ChainOptions { groups: suggest_groups(scenario) })
    expect blames_only(freed, "g")
  }

  expect misleading == 12
}

// A machine seldom breaks or recovers, and its sensor says that it's broken on days 31 to 60. So on
// day 45 that has an exact chance of over 0.999999.
fn broken_for_a_month() -> Scenario {
  var problem = Problem { variables: [] }
  for day in 1..=90 {
    problem.variables.push(
      if day == 1 {
        yes_no("day 1", [], [0.0001])
      } else {
        yes_no("day {day}", ["day {day - 1}"], [0.0001, 0.9999])
      }
    )

    problem.variables.push(yes_no("sensor {day}", ["day {day}"], [0.1, 0.9]))
    problem.observed.push(("sensor {day}", if 31 <= day <= 60 { "yes" } else { "no" }))
  }

  problem.scenario()
}

test "weighting can all but rule out a nearly certain fault, with a large size for that fault" {
  scenario = broken_for_a_month()
  var misleading = 0
  for seed in 1..=20 {
    var rng = random.new(seed)
    broken = weighted(scenario, count, () => rng.float()).estimate("day 45", "yes")
    if broken.chance < 0.01 and broken.effective_size > 9_000.0 { misleading += 1 }
  }

  expect misleading > 10
}

test "a chance that's finer than the random numbers may never be drawn" {
  scenario = Scenario(Network([yes_no("fault", [], [1e-20])]))
  number = each(0.0, 1.0.nextafter(0.0))
  expect forward(scenario, 1, () => number).cases[0].state("fault") == "no"
}

// Nothing is rare here. Each habit has a weak clue that's observed. Ten clues are for their habits
// and ten against, so they cancel out for the parent.
fn habits_with_clues() -> Scenario {
  var variables = customers().variables, observed = List<(Str, Str)>()
  clues = List.filled_by(20, n => "clue {n}")
  for n, clue in clues {
    variables.push(yes_no(clue, ["habit {n}"], [0.45, 0.55]))
    observed.push((clue, if n < 10 { "yes" } else { "no" }))
  }

  Scenario(Network(variables), observed)
}

// Given its clue, the first habit's chance is 11/12 for a parent and 11/92 for anyone else.
const habit_chance = (11.0 / 12.0 + 11.0 / 92.0) / 2.0

test "many effects can hold a common cause in place, with no warning and a large effective size" {
  var rng = random.new(1), misleading = 0
  for _ in 0..10 {
    (sample, warning) = gibbs(habits_with_clues(), count, () => rng.float())
    expect warning is none
    habit = sample.estimate("habit 0", "yes")
    if (habit.chance - habit_chance).abs() > 0.38 and habit.effective_size > 7_000.0 {
      misleading += 1
      expect sample.estimate("parent", "yes").effective_size == 1.0
    }
  }

  expect misleading > 5
}

test "whole cases aren't held in place by many effects" {
  var rng = random.new(1)
  unseen = customers().scenario()
  by_forward = forward(unseen, count, () => rng.float())
  by_weight = weighted(unseen, count, () => rng.float())
  expect by_forward.estimate("habit 0", "yes").chance.is_near(0.5, 0.02)
  expect by_weight.estimate("habit 0", "yes").chance.is_near(0.5, 0.02)

  with_clues = weighted(habits_with_clues(), count, () => rng.float())
  expect with_clues.estimate("habit 0", "yes").chance.is_near(habit_chance, 0.02)
}

test "the suggested groups free a chain from one of two rare faults" {
  (sample, _) =
    chain(rival_faults(), each(0..10), ChainOptions { groups: suggest_groups(rival_faults()) })
  expect_chances(sample, [("f", 0.5), ("outage", 0.45)])
}

test "they don't free a common cause from its many effects" {
  scenario = habits_with_clues()
  var misleading = 0
  for seed in 0..10 {
    (sample, warning) = chain(scenario, seed, ChainOptions { groups: suggest_groups(scenario) })
    expect warning is none
    habit = sample.estimate("habit 0", "yes")
    if (habit.chance - habit_chance).abs() > 0.38 and habit.effective_size > 7_000.0 {
      misleading += 1
    }
  }

  expect misleading > 5
}

test "they don't trade one cause for two that share no table, but a group of all three does" {
  network = Network([
    yes_no("surge", [], [1e-10]),
    yes_no("f", [], [1e-5]),
    yes_no("g", [], [1e-5]),
    yes_no("heat", ["surge", "f"], [1e-12, 0.9, 0.9, 0.9]),
    yes_no("noise", ["surge", "g"], [1e-12, 0.9, 0.9, 0.9]),
  ])

  scenario = Scenario(network, observed: [("heat", "yes"), ("noise", "yes")])
  var misleading = 0
  for seed in 0..10 {
    (sample, warning) = chain(scenario, seed, ChainOptions { groups: suggest_groups(scenario) })
    expect warning is none
    if sample.estimate("surge", "yes").effective_size == 1.0 { misleading += 1 }

    (freed, _) = chain(scenario, seed, ChainOptions { groups: [["surge", "f", "g"]] })
    expect_chances(freed, [("surge", 0.5)])
  }

  expect misleading > 5
}

test "they don't get past two exact copies in a row, but a group of all three does" {
  network = Network([
    yes_no("coin", [], [0.5]),
    yes_no("echo", ["coin"], [0.0, 1.0]),
    yes_no("second echo", ["echo"], [0.0, 1.0]),
    yes_no("bell", ["second echo"], [0.5, 0.5]),
  ])

  scenario = Scenario(network, observed: [("bell", "yes")])
  (sample, warning) = chain(scenario, 1, ChainOptions { groups: suggest_groups(scenario) })
  expect sample.estimate("coin", "yes").effective_size == 1.0 and warning is not none

  (freed, _) = chain(scenario, 1, ChainOptions { groups: [["coin", "echo", "second echo"]] })
  expect_chances(freed, [("coin", 0.5)])
}
