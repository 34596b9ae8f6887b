// Makes random problems, and adds parts to any problem.

import random { Rng }

import causes { Variable }
import ./model { Problem, World, shares, worlds }
import ./variables { uniform, yes_no }

// Returns up to five variables of up to three states. They and their parents are in random orders.
pub fn random_problem(edit rng: Rng, has_zeros: Bool) -> Problem {
  var problem = Problem { variables: [] }
  for n in 0..rng.between(1, 5) {
    name = "v{n}"
    states = List.filled_by([1, 2, 2, 2, 3, 3][rng.below(6)], state => "s{state}")
    parents = rng.sample(problem.variables, rng.below(4))
    var row_count = 1
    for parent in parents { row_count *= parent.states.size }

    match rng.below(6) {
      0 | 1 => problem.observed.push((name, states[rng.below(states.size)]))
      2 => problem.forced.push((name, states[rng.below(states.size)]))
      else => {}
    }

    table = List.filled_by(row_count, _ => random_row(edit rng, states.size, has_zeros))
    problem.variables.push(Variable {
      name,
      states,
      parents: parents.map(parent => parent.name),
      table,
    })
  }

  rng.shuffle(edit problem.variables)
  problem
}

fn random_row(edit rng: Rng, size: Size, has_zeros: Bool) -> List<F64> {
  var weights =
    List.filled_by(size, _ => if has_zeros and rng.chance(0.6) { 0.0 } else { 0.2 + rng.float() })
  weights[rng.below(size)] += 0.5
  shares(weights)
}

// Makes about half of the chances rare, as real faults are, by a factor of up to a trillion.
pub fn make_rare(edit problem: Problem, edit rng: Rng) {
  for edit variable in problem.variables {
    for edit row in variable.table {
      for edit chance in row {
        if rng.chance(0.5) { chance *= 10.0.pow(-12.0 * rng.float()) }
      }

      row = shares(row)
    }
  }
}

// Returns up to three groups, which may be empty, overlap or repeat a name.
pub fn random_groups(problem: Problem, edit rng: Rng) -> List<List<Text>> {
  List.filled_by(rng.below(4), _ => {
    List<Text>.filled_by(
      rng.below(8),
      _ => problem.variables[rng.below(problem.variables.size)].name,
    )
  })
}

// Gives most variables an observed child, since otherwise few groups would have two members.
pub fn add_clues(edit problem: Problem, edit rng: Rng) {
  for parent in copy problem.variables {
    if rng.chance(0.3) { continue }
    name = "{parent.name} clue"
    table = parent.states.map(_ => random_row(edit rng, 2, has_zeros: false))
    problem.variables.push(Variable { name, states: ["no", "yes"], parents: [parent.name], table })
    problem.observed.push((name, "yes"))
  }
}

// Adds a variable whose state its parents decide, since otherwise the likeliest states would seldom
// be impossible together.
pub fn add_gate(
  edit problem: Problem,
  edit rng: Rng,
  name: Str = "gate",
  observed_chance: F64 = 0.3,
) {
  parents = rng.sample(problem.variables, 3)
  rows: List<List<F64>> = [[1.0, 0.0], [0.0, 1.0]]
  problem.variables.push(Variable {
    name,
    states: ["no", "yes"],
    parents: parents.map(parent => parent.name),
    table: worlds(parents).map(_ => rows[rng.below(2)]),
  })

  if rng.chance(observed_chance) { problem.observed.push((name, "yes")) }
}

// Adds a variable with no parents, whose states "s0", "s1" and so on have these chances.
pub fn add_cause(edit problem: Problem, chances: List<F64>) -> Variable {
  states = List.filled_by(chances.size, state => "s{state}")
  cause = Variable { name: "cause {problem.variables.size}", states, table: [chances] }
  problem.variables.push(cause)
  cause
}

// Observes the answer to an exact question about some variables, which rules out every combination
// of their states that has the other answer.
pub fn add_check(
  edit problem: Problem,
  parents: [Variable],
  is_yes: fn(World) -> Bool,
  answer: Bool = true,
) {
  name = "check {problem.variables.size}"
  chances = worlds(parents).map(world => if is_yes(world) { 1.0 } else { 0.0 })
  problem.variables.push(yes_no(name, parents.map(parent => parent.name), chances))
  problem.observed.push((name, if answer { "yes" } else { "no" }))
}

// Adds dials with ten states each, and for each two of them a link with these chances. Returns the
// values that say "yes" for every link.
pub fn add_dials(edit problem: Problem, count: Size, link_chances: [F64]) -> List<(Text, Text)> {
  for n in 0..count { problem.variables.push(uniform("dial {n}", 10)) }
  var links = List<(Text, Text)>()
  for a in 0..count {
    for b in 0..a {
      problem.variables.push(yes_no("link {a} {b}", ["dial {a}", "dial {b}"], link_chances))
      links.push(("link {a} {b}", "yes"))
    }
  }

  links
}

// Adds a knot of dials, of which eight are enough to put the problem beyond README.md's limit. Its
// evidence is certain, so it adds no dead ends.
pub fn add_tangle(edit problem: Problem, dial_count: Size = 8) {
  links = add_dials(edit problem, dial_count, List.filled(100, 1.0))
  problem.observed += links
}

// Returns the problem with its variables listed in a random order.
pub fn shuffled(take problem: Problem, edit rng: Rng) -> Problem {
  rng.shuffle(edit problem.variables)
  problem
}
