import random

test "equal weights count in full, and uneven ones for less" {
  expect of_weights([1.0, 1.0, 1.0]) == 3.0
  expect of_weights([1.0, 0.5]).is_near(1.8, 1e-12)
  expect of_weights([1.0, 1e-30, 0.0]) == 1.0
}

test "weights are worth between one case and all of them" (shortfalls: List<u16>) {
  scale = each(1e-16, 1e-4, 1.0)
  weights = shortfalls.map(n => (-F64(n) * scale).exp()) + [1.0]
  expect 1.0 <= of_weights(weights) <= F64(weights.size)
}

// A chain that flips with chance f has a correlation of (1 - 2f)^k at lag k, which makes each case
// worth f / (1 - f).
test "a chain that flips at random is worth what theory says" {
  (count, flip) = each((2_000, 0.5), (2_000, 0.2), (100_001, 0.3), (400_000, 0.004))
  var rng = random.new(1), is_hit = false
  hits = List.filled_by(count, _ => {
    if rng.chance(flip) { is_hit = not is_hit }
    is_hit
  })

  expected = F64(count) * flip / (1.0 - flip)
  expect of_chain(hits).is_near(expected, 0.25 * expected)
}

test "a long chain that moved once is worth only a few cases" {
  expect of_chain(List.filled_by(100_000, index => index < 50_000)) < 4.0
}

test "a chain that never moved is worth one case" {
  expect of_chain(List.filled(each(1, 1_000), each(false, true))) == 1.0
}

test "a chain is worth between one case and all of them" (first: Bool, rest: List<Bool>) {
  hits = [first] + rest
  expect 1.0 <= of_chain(hits) <= F64(hits.size)
}
