// Discounts the number of cases for uneven weights, or for correlation in a chain. The measures
// only see the cases that were drawn, so with rare causes they can overstate a sample's worth.

import math

// A longer chain is summed in this many batches, since the work grows with the square of their
// number. No correlation is lost, because a batch's sum includes what's within it.
const max_batches = 2_048

// Returns Kish's effective size for independent cases with these weights, of which the largest
// is 1. It's the same for every event, even one whose estimate rests on just a few of the cases.
pub fn of_weights(weights: [F64]) -> F64 {
  total = weights.sum()
  size = total * (total / weights.sum(weight => weight * weight))

  // Rounding can carry nearly equal weights just past their count.
  min(size, F64(weights.size))
}

// Returns the effective size of weighted cases for one event, given whether that held in each. It's
// the smaller of Kish's and p(1 - p)(Σw)² / Σw²(h - p)², where p is the estimate and h is 1 for a
// hit.
pub fn of_weighted_event(weights: [F64], hits: [Bool]) -> F64 {
  // The cases that were never drawn might have outweighed all of these.
  if never_changes(hits) { return 1.0 }

  var hit = Side {}, miss = Side {}
  for index, weight in weights {
    if hits[index] { hit.add(weight) } else { miss.add(weight) }
  }

  // The formula is at least 1 / 2p(1 - p), so it has passed Kish's long before p rounds to 0 or 1.
  kish = of_weights(weights)
  if hit.total == 0.0 or miss.total == 0.0 { return kish }

  // This is the formula with p and 1 - p written as each side's share of the total. It subtracts
  // nothing, and gives equal weights exactly their count.
  total = hit.total + miss.total
  spread = hit.squares / hit.total * miss.total + miss.squares / miss.total * hit.total
  min(kish, total * (total / spread))
}

// The sums of the weights and of their squares, over the cases on one side of an event.
type Side { total: F64 = 0.0, squares: F64 = 0.0 }

fn Side.add(edit self, weight: F64) {
  @total += weight
  @squares += weight * weight
}

fn never_changes(hits: [Bool]) -> Bool { not (hits.has(true) and hits.has(false)) }

// Returns the effective size of a chain for one event, given whether that held in each case. If the
// chain has moved among all of its likely cases, that's about the number of independent cases whose
// estimate would vary as much. But an event can keep changing while its causes are stuck, and this
// can't see that.
pub fn of_chain(hits: [Bool]) -> F64 {
  // A chain in which the event never changed can't be told from one that's stuck on its first case.
  if never_changes(hits) { return 1.0 }

  count = F64(hits.size)
  chance = F64(hits.count(is_hit => is_hit)) / count
  deviations = hits.chunks(hits.size.ceil_div(max_batches)).map(batch => {
    F64(batch.count(is_hit => is_hit)) - chance * F64(batch.size)
  })

  // Noise can make a chain look better than independent cases, or worse than a single one.
  inflation = variance_of_sum(deviations) / (count * chance * (1.0 - chance))
  count / inflation.clamp(1.0, count)
}

// This is Geyer's initial positive sequence estimator. It adds up the autocovariances two lags at a
// time, and stops at the first pair that isn't positive, where noise has taken over.
fn variance_of_sum(deviations: [F64]) -> F64 {
  var variance = -lagged_product(deviations, 0)
  for lag in 0..deviations.size by 2 {
    pair = lagged_product(deviations, lag) + lagged_product(deviations, lag + 1)
    if pair <= 0.0 { break }
    variance += 2.0 * pair
  }

  variance
}

fn lagged_product(series: [F64], lag: Size) -> F64 {
  math.dot(series[lag..], series[..series.size - lag])
}
