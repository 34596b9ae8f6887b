// Ways to look at a sample that several tests use.

import causes { Sample }

// Each of these variables is "yes" with about its exact chance.
pub fn expect_chances(sample: Sample, exact: [(Str, F64)]) {
  for (name, chance) in exact {
    expect sample.estimate(name, "yes").chance.is_near(chance, 0.03)
  }
}

pub fn printed(sample: Sample) -> List<Text> { sample.cases.map(case => "{case}") }
