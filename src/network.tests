import ./variable { Flaw }

fn coin(name: Str, parents: List<Text> = [], row_count: Size = 1) -> Variable {
  Variable { name, states: ["heads", "tails"], parents, table: List.filled(row_count, [0.5, 0.5]) }
}

fn flaw_in(variables: [Variable]) -> (Text, Flaw)? {
  _ = Network(variables) catch e { return (e.name, e.flaw) }
  none
}

fn flaw_in_row(chances: List<F64>) -> Flaw? {
  flaw_in([Variable { ..coin("a"), table: [chances] }]).map(found => found.1)
}

test "a child can be declared before its parents" {
  network = Network([coin("c", ["a", "b"], 4), coin("b", ["a"], 2), coin("a")])
  expect network.shared.nodes.map(node => node.variable.name) == ["a", "b", "c"]
}

test "rows count up with the last parent changing fastest" {
  die = Variable { name: "die", states: ["1", "2", "3"], table: [[0.25, 0.25, 0.5]] }
  network = Network([die, coin("coin"), coin("prize", ["coin", "die"], 6)])
  (die_state, coin_state) = (each(0..3), each(0..2))
  expect network.shared.nodes[2].row([die_state, coin_state]) == coin_state * 3 + die_state
}

test "names have to be unique, and parents have to be declared" {
  expect flaw_in([coin("a"), coin("a")]) == ("a", :repeated_name)
  expect flaw_in([Variable { ..coin("a"), states: ["x", "x"] }]) == ("a", :repeated_state("x"))
  expect flaw_in([coin("a"), coin("b", ["a", "a"], 4)]) == ("b", :repeated_parent("a"))
  expect flaw_in([coin("b", ["a"], 2)]) == ("b", :unknown_parent("a"))
}

test "a cycle is blamed on a variable that's in it" {
  expect flaw_in([coin("a", ["a"], 2)]) == ("a", :own_ancestor)
  expect flaw_in([coin("tail", ["a"], 2), coin("a", ["b"], 2), coin("b", ["a"], 2)])
    is some(("a" | "b", :own_ancestor))
}

test "a table has to have the right shape" {
  expect flaw_in([Variable { name: "a", states: [], table: [] }]) == ("a", :no_states)
  expect flaw_in([coin("a", [], 0)]) == ("a", :wrong_row_count(1, 0))
  expect flaw_in([coin("a"), coin("b", ["a"], 3)]) == ("b", :wrong_row_count(2, 3))
  expect flaw_in_row([1.0]) == :wrong_row_size(0)
  expect flaw_in_row([0.5, 0.5, 0.0]) == :wrong_row_size(0)
}

test "a count of rows that overflows is refused" {
  names = List.filled_by(64, n => "{n}")
  expect flaw_in(names.map(name => coin(name)) + [coin("z", names, 0)]) == ("z", :too_many_parents)
}

test "a row has to hold chances that add up to 1" {
  expect flaw_in_row([-0.5, 1.5]) == :not_a_chance(0, -0.5)
  expect flaw_in_row([each(F64.nan(), F64.infinity(), 50.0), 0.5]) is some(:not_a_chance(0, _))
  expect flaw_in_row([0.5, 0.25]) == :wrong_total(0, 0.75)
  expect flaw_in_row([0.0, 0.0]) == :wrong_total(0, 0.0)
  expect flaw_in_row([0.3333333, 0.6666666]) is none
}

test "by default, a row's total can miss 1 by a millionth on either side" {
  sign = each(-1.0, 1.0)
  expect flaw_in_row([0.0, 1.0 + sign * 0.9e-6]) is none
  expect flaw_in_row([0.5, 0.5 + sign * 1.1e-6]) is some(:wrong_total(0, _))
}

test "the tolerance doesn't excuse a negative chance" {
  expect flaw_in_row([1.0, -1e-9]) == :not_a_chance(0, -1e-9)
}

test "a negative chance is refused, however tiny" {
  tiny = each(1.0 - 0.9 - 0.1, -5e-324)
  expect flaw_in_row([1.0, tiny]) == :not_a_chance(0, tiny)
}

test "a bad row is found wherever it is in the table" {
  row = each(0..4)
  var child = coin("c", ["a", "b"], 4)
  child.table[row] = [0.5, 0.75]
  expect flaw_in([coin("a"), coin("b"), child]) == ("c", :wrong_total(row, 1.25))
}

test "a wider tolerance accepts a table that was rounded" {
  rounded = Variable { ..coin("a"), table: [[0.33, 0.66]] }
  expect Network([rounded]) fails InvalidVariable { flaw: :wrong_total(0, _), .. }
  expect Network([rounded], tolerance: 0.02).shared.nodes.size == 1
}

test "a row that's just at the tolerance isn't refused for the rounding of floats" {
  (third, tolerance) = each((0.333333, 1e-6), (0.33, 0.01))
  die = Variable { name: "die", states: ["1", "2", "3"], table: [[third, third, third]] }
  expect Network([die], tolerance).shared.nodes.size == 1
}

test "no tolerance accepts a row of zeros" {
  never_lands = Variable { ..coin("a"), table: [[0.0, 0.0]] }
  expect Network([never_lands], 1.0.nextafter(0.0)) fails InvalidVariable {
    flaw: :wrong_total(0, _),
    ..,
  }
}

test "a refusal names the variable" {
  refusal = InvalidVariable { name: "rain", flaw: :wrong_row_count(2, 3) }
  expect "{refusal}" == `the variable "rain" needs 2 rows, but has 3`
}

test "any description is either built in full or refused" (variables: List<Variable>) {
  network = Network(variables) catch _ { return }
  expect network.shared.nodes.size == variables.size
}
