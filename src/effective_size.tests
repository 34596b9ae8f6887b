test "equal weights count in full, and uneven ones for less" {
  expect of_weights([1.0, 1.0, 1.0]) == 3.0
  expect of_weights([1.0, 0.5]).is_near(1.8, 1e-12)
  expect of_weights([1.0, 1e-30, 0.0]) == 1.0
}

test "weights are worth between one case and all of them" (shortfalls: List<u16>) {
  scale = each(1e-16, 1e-4, 1.0)
  weights = shortfalls.map(n => (-F64(n) * scale).exp()) + [1.0]
  expect 1.0 <= of_weights(weights) <= F64(weights.size)
}
