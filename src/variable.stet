// A variable as the user describes it, and the checks that need no other variable.

// `table` has a row for each combination of the parents' states, and each row has a chance for each
// of `states`. The rows count up like an odometer, with the last parent changing fastest. A
// variable with no parents has one row.
pub data Variable {
  name: Text,
  states: List<Text>,
  parents: List<Text> = [],
  table: List<List<F64>>,
}

// How far from 1 a row's total may be.
pub type Tolerance = F64 where 0.0 <= it < 1.0

// Says which variable kept a network from being built, and why.
pub data InvalidVariable { name: Text, flaw: Flaw }

// Rows are numbered from 0.
pub type Flaw =
  | repeated_name
  | no_states
  | repeated_state(Text)
  | repeated_parent(Text)
  | unknown_parent(Text)
  | own_ancestor
  | too_many_parents
  | wrong_row_count(expected: Int, found: Int)
  | wrong_row_size(row: Int)
  | not_a_chance(row: Int, value: F64)
  | wrong_total(row: Int, total: F64)

pub InvalidVariable is Shown {
  fn text(self) -> Text {
    reason = match @flaw {
      :repeated_name => "is declared twice"
      :no_states => "has no states"
      :repeated_state(state) => "has the state \"{state}\" twice"
      :repeated_parent(parent) => "has the parent \"{parent}\" twice"
      :unknown_parent(parent) => "has the parent \"{parent}\", which isn't declared"
      :own_ancestor => "is its own ancestor"
      :too_many_parents => "has more combinations of its parents' states than a table can hold"
      :wrong_row_count(expected, found) =>
        "needs {expected.with_noun("row", "rows")}, but has {found}"
      :wrong_row_size(row) => "needs one chance for each state in row {row}"
      :not_a_chance(row, value) => "has {value} in row {row}, which isn't from 0 to 1"
      :wrong_total(row, total) =>
        "has a total of {total} in row {row}, which isn't within the tolerance of 1"
    }

    "the variable \"{@name}\" {reason}"
  }
}

// Returns the first thing that's wrong with the variable itself.
internal fn Variable.flaw(self, tolerance: Tolerance) -> Flaw? {
  claim (result is none) == @is_well_formed(tolerance)

  if @states.is_empty() { return :no_states }
  if first_repeat(@states) is some(state) { return :repeated_state(state) }
  if first_repeat(@parents) is some(parent) { return :repeated_parent(parent) }

  for row, chances in @table {
    if chances.size != @states.size { return :wrong_row_size(row) }
    for chance in chances {
      if not 0.0 <= chance <= 1.0 + tolerance { return :not_a_chance(row, chance) }
    }

    // Without room for rounding, three chances of 0.33 would miss a tolerance of 0.01.
    rounding = F64(chances.size) * F64.epsilon()
    total = chances.sum()
    if total == 0.0 or not total.is_near(1.0, tolerance + rounding) {
      return :wrong_total(row, total)
    }
  }

  none
}

fn first_repeat(names: [Text]) -> Text? {
  claim (result is none) == are_distinct(names)

  var seen = Set<Text>()
  for index, name in names {
    invariant every known in seen {
      any earlier in 0..index { names[earlier] == known }
    }

    if seen.has(name) { return name }
    seen.add(name)
  }

  none
}

// The rest is only for proofs.

// Whether no state or parent is repeated, and each row shares a total of about 1 among the states.
pub spec fn Variable.is_well_formed(self, tolerance: F64) -> Bool {
  @states.size > 0 and are_distinct(@states) and are_distinct(@parents) and every row in @table {
    row.size == @states.size
      and (every chance in row { 0.0 <= chance <= 1.0 + tolerance })
      and row.sum() != 0.0
      and row.sum().is_near(1.0, tolerance + F64(row.size) * F64.epsilon())
  }
}

pub spec fn are_distinct(names: [Text]) -> Bool {
  every later in 0..names.size {
    every earlier in 0..later { names[earlier] != names[later] }
  }
}
