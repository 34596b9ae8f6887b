// Discounts the number of cases for uneven weights, or for correlation in a chain. Both measures
// only see the cases that were drawn, so with rare causes they can overstate a sample's worth.

import math

// A longer chain is summed in this many batches, since the work grows with the square of their
// number. No correlation is lost, because a batch's sum includes what's within it.
const max_batches = 2_048

// Returns Kish's effective size for independent cases with these weights, of which the largest
// is 1. It's the same for every event, even one whose estimate rests on just a few of the cases.
pub fn of_weights(weights: [F64]) -> F64 {
  total = weights.sum()
  size = total * (total / weights.sum(weight => weight * weight))

  // Rounding can carry nearly equal weights just past their count.
  min(size, F64(weights.size))
}

// Returns the effective size of a chain for one event, given whether that held in each case. If the
// chain has moved among all of its likely cases, that's about the number of independent cases whose
// estimate would vary as much. But an event can keep changing while its causes are stuck, and this
// can't see that.
pub fn of_chain(hits: [Bool]) -> F64 {
  // A chain in which the event never changed can't be told from one that's stuck on its first case.
  hit_count = hits.count(is_hit => is_hit)
  if hit_count == 0 or hit_count == hits.size { return 1.0 }

  count = F64(hits.size)
  chance = F64(hit_count) / count
  deviations = hits.chunks(hits.size.ceil_div(max_batches)).map(batch => {
    F64(batch.count(is_hit => is_hit)) - chance * F64(batch.size)
  })

  // Noise can make a chain look better than independent cases, or worse than a single one.
  inflation = variance_of_sum(deviations) / (count * chance * (1.0 - chance))
  count / inflation.clamp(1.0, count)
}

// This is Geyer's initial positive sequence estimator. It adds up the autocovariances two lags at a
// time, and stops at the first pair that isn't positive, where noise has taken over.
fn variance_of_sum(deviations: [F64]) -> F64 {
  var variance = -lagged_product(deviations, 0)
  for lag in 0..deviations.size by 2 {
    pair = lagged_product(deviations, lag) + lagged_product(deviations, lag + 1)
    if pair <= 0.0 { break }
    variance += 2.0 * pair
  }

  variance
}

fn lagged_product(series: [F64], lag: Size) -> F64 {
  math.dot(series[lag..], series[..series.size - lag])
}
