// Works out how many independent cases of equal weight a sample is worth.

// Returns Kish's effective size for independent cases with these weights, of which the largest
// is 1.
pub fn of_weights(weights: [F64]) -> F64 {
  total = weights.sum()
  size = total * (total / weights.sum(weight => weight * weight))

  // Rounding can carry nearly equal weights just past their count.
  min(size, F64(weights.size))
}
