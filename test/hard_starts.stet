// Checks that a chain starts promptly, or promptly says that it can't, where no single table shows
// what the evidence needs.

import causes { Case, ImpossibleValues, Network, Scenario, Variable }
import ../tests/support/chains { first_case }
import ../tests/support/stopwatch { timed }
import ../tests/support/variables { numbered, uniform, yes_no }

const time_limit = 5s

type Miss = wrong_answer | too_slow

// `is_right` is given none if the tables rule out the evidence.
fn check<E>(label: Str, scenario: Scenario, is_right: fn(Case?) -> Bool fails E) {
  var slowest = 0s
  for seed in 1..=20 {
    (case, taken) = timed(() => some(first_case(scenario, seed)) catch ImpossibleValues(_) { none })
    slowest = max(slowest, taken)
    if slowest >= time_limit { fail Miss.too_slow }
    if not is_right(case) { fail Miss.wrong_answer }
  }

  Console.print("{label}: at most {slowest}")
}

fn number(case: Case, name: Str) -> Int { case.state(name).to_int() else panic("it's a number") }

// Returns a table in which each row is certain of the state that `state_in` gives for it.
fn exactly(row_count: Size, state_count: Size, state_in: fn(Int) -> Int) -> List<List<F64>> {
  List.filled_by(row_count, row => {
    var chances = List.filled(state_count, 0.0)
    chances[state_in(row)] = 1.0
    chances
  })
}

fn odd_ones(row_count: Size) -> List<List<F64>> {
  exactly(row_count, 2, row => Int(u64(row % 8).count_ones()) % 2)
}

fn check_machines(count: Size, chance_by_month: [F64]) {
  var variables: List<Variable> = [uniform("month", 12)], checks = List<(Text, Text)>()
  for n in 0..count {
    variables += [
      yes_no("fault {n}", ["month"], chance_by_month),
      yes_no("a {n}", [], [0.99]),
      yes_no("b {n}", [], [0.01]),
      numbered("parity {n}", ["a {n}", "b {n}"], odd_ones(4)),
      numbered("recheck {n}", ["month", "fault {n}", "a {n}", "b {n}"], odd_ones(12 * 8)),
    ]

    checks += [("parity {n}", "1"), ("recheck {n}", "0")]
  }

  var observed = List<(Str, Str)>()
  for (name, state) in checks { observed.push((name, state)) }
  check("{count} machines", Scenario(Network(variables), observed), found => {
    case = found else return false
    for n in 0..count {
      if case.state("fault {n}") != "yes" { return false }
      if case.state("a {n}") == case.state("b {n}") { return false }
    }

    chance_by_month[number(case, "month")] > 0.0
  })
}

fn check_train(minutes: Size) {
  names = List.filled_by(4, n => "delay {n}")
  delays = names.map(name => numbered(name, [], [[0.9991] + List.filled(9, 0.0001)]))
  sums = exactly(10_000, 37, row => row / 1_000 + row / 100 % 10 + row / 10 % 10 + row % 10)
  arrivals = exactly(minutes * 37, minutes, row => (row / 37 + row % 37) % minutes)
  gaps = exactly(minutes * minutes, minutes, row => (row - row / minutes).floor_mod(minutes))
  total = numbered("total", names, sums)
  due = uniform("due", minutes)
  arrived = numbered("arrived", ["due", "total"], arrivals)
  late = numbered("late", ["due", "arrived"], gaps)

  for variables in [
    delays + [total, due, arrived, late],
    [due] + delays + [total, arrived, late],
    [late, arrived, due, total] + delays.reversed(),
  ] {
    scenario = Scenario(Network(variables), observed: [("late", "1")])
    check("a train in {minutes} minutes, from {variables[0].name}", scenario, found => {
      case = found else return false
      names.map(name => number(case, name)).sorted() == [0, 0, 0, 1]
        and number(case, "total") == 1
        and number(case, "arrived") == (number(case, "due") + 1) % minutes
    })
  }
}

fn check_order(days: Size) {
  differences = exactly(days * days, 2, row => if row / days == row % days { 0 } else { 1 })
  network = Network([
    uniform("ordered", days),
    numbered("shipped", ["ordered"], exactly(days, days, row => row)),
    numbered("late", ["ordered", "shipped"], differences),
  ])

  check("a late order in {days} days", Scenario(network, [("late", "1")]), found => found is none)
  check("an order on time", Scenario(network, [("late", "0")]), found => {
    found is some(case) and case.state("ordered") == case.state("shipped")
  })
}

// Each two of three numbers add up to an odd number, which is impossible.
fn check_odd_sums(size: Size) {
  odd_sums = exactly(size * size, 2, row => (row / size + row % size) % 2)
  network = Network(
    ["a", "b", "c"].map(name => uniform(name, size)) + [
      numbered("ab", ["a", "b"], odd_sums),
      numbered("bc", ["b", "c"], odd_sums),
      numbered("ca", ["c", "a"], odd_sums),
    ]
  )

  scenario = Scenario(network, observed: [("ab", "1"), ("bc", "1"), ("ca", "1")])
  check("odd sums of {size} numbers", scenario, found => found is none)
}

fn main() {
  for count in [10, 20, 100] { check_machines(count, List.filled(12, 0.001)) }
  check_machines(10, List.filled_by(12, month => 0.001 * F64(month + 1)))
  check_machines(10, List.filled(11, 0.0) + [0.001])
  for minutes in [60, 120] { check_train(minutes) }
  check_order(365)
  check_odd_sums(215)  // That's 9,938,375 combinations, which is just within README.md's limit.
}
