const almost_one = 1.0 - F64.epsilon() / 2.0

test "each state gets its share of the range, in order, whatever the weights add up to" {
  unit = each(1.0, 0.25, 0.125, 2.0.powi(-1_000))
  numbers = [0.0, 0.24, 0.25, 0.74, 0.75, almost_one]
  expect numbers.map(number => choose([unit, 2.0 * unit, unit], number)) == [0, 0, 1, 1, 2, 2]
}

test "a state of no weight isn't chosen, even at the edge of its neighbor's share" {
  weights = [0.0, 0.5, 0.0, 0.5, 0.0]
  expect [0.0, 0.5, almost_one].map(number => choose(weights, number)) == [1, 3, 3]
}

test "rounding never carries the largest number past the last state" (first: u16, rest: List<u16>) {
  weights = ([first] + rest).map(n => (F64(n) + 1.0) / 70_000.0)
  expect choose(weights + [0.0], almost_one) == weights.size - 1
}

test "a rare state keeps its small share" {
  expect [0.9e-12, 1.1e-12].map(number => choose([1e-12, 1.0], number)) == [0, 1]
  expect [0.9e-12, 1.1e-12].map(gap => choose([1.0, 1e-12], 1.0 - gap)) == [1, 0]
}

test "the largest number gives the last possible state, even among the smallest floats" {
  expect choose([5e-324, 5e-324, 0.0], almost_one) == 1
}

test "a number outside the range is refused" {
  expect choose([1.0], each(-0.1, 1.0, F64.nan(), F64.infinity())) fails BadRandomNumber { .. }
}
