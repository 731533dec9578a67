// The plain way to work out ceilings, which prices.stet has to match to the last bit.
import ./budget { Budget }
import ./offer { Offer }

type Prices { time: F64, bytes: F64 }

fn Prices.of(self, time: Int, bytes: Int) -> F64 { @time * F64(time) + @bytes * F64(bytes) }

fn Prices.surplus(self, offers: [Offer]) -> F64 {
  var best = 0.0
  for offer in offers {
    best = max(best, F64(offer.saving) - @of(offer.time, offer.bytes))
  }

  best
}

// A choice that has used more than its share of the budget is better judged at higher prices, and
// one that has used less at lower ones. So a ceiling is the least of those at all these multiples.
const multiples = [0.0, 0.5, 0.9, 1.0, 1.1, 2.0, 8.0]

pub type Ceilings {
  prices: List<Prices>,
  surpluses: List<List<F64>>,  // of each file and those after it, at each of the prices
  margin: F64,                 // more than rounding can have taken off a ceiling
}

// Each offer must be within the budget.
pub fn Ceilings.new(files: [List<Offer>], budget: Budget) -> Ceilings {
  most = F64(files.sum(offers => offers.map(offer => offer.saving).max() else 0))
  best = best_prices(files, budget, most)
  var prices = List<Prices>()
  for a in multiples {
    for b in multiples {
      prices.push_unique(Prices { time: a * best.time, bytes: b * best.bytes })
    }
  }

  var surpluses = List.filled(files.size + 1, List.filled(prices.size, 0.0))
  for i, offers in reverse files {
    for k, price in prices {
      surpluses[i][k] = surpluses[i + 1][k] + price.surplus(offers)
    }
  }

  Ceilings { prices, surpluses, margin: 32.0 * F64.epsilon() * most * F64(files.size + 1) }
}

// Returns at least as much as the files from `first` on can save within the budget.
pub fn Ceilings.of_rest(self, first: Int, budget: Budget) -> F64 {
  var least = F64.infinity()
  for k, surplus in @surpluses[first] {
    least = min(least, surplus + @prices[k].of(budget.time, budget.bytes))
  }

  least + @margin
}

fn total_surplus(files: [List<Offer>], prices: Prices) -> F64 {
  var total = 0.0
  for offers in files { total += prices.surplus(offers) }
  total
}

// Finds the prices with about the lowest ceiling. Neither the whole of the time nor the whole of
// the disk can then cost more than `most`, which is the ceiling when both are free.
fn best_prices(files: [List<Offer>], budget: Budget, most: F64) -> Prices {
  highest_time = most / F64(max(budget.time, 1))
  highest_bytes = most / F64(max(budget.bytes, 1))
  time = lowest_point(highest_time, time => {
    bytes = lowest_point(highest_bytes, bytes => ceiling(files, budget, Prices { time, bytes }))
    ceiling(files, budget, Prices { time, bytes })
  })

  bytes = lowest_point(highest_bytes, bytes => ceiling(files, budget, Prices { time, bytes }))
  Prices { time, bytes }
}

fn ceiling(files: [List<Offer>], budget: Budget, prices: Prices) -> F64 {
  total_surplus(files, prices) + prices.of(budget.time, budget.bytes)
}

// Returns about where a convex function is lowest between 0 and `end`, by golden-section search.
fn lowest_point(end: F64, height: fn(F64) -> F64) -> F64 {
  ratio = (F64(5).sqrt() - 1.0) / 2.0
  var low = 0.0, high = end
  var left = height(high - ratio * high), right = height(ratio * high)
  for _ in 0..40 {
    if left <= right {
      high = low + ratio * (high - low)
      (left, right) = (height(high - ratio * (high - low)), left)
    } else {
      low = high - ratio * (high - low)
      (left, right) = (right, height(low + ratio * (high - low)))
    }
  }

  (low + high) / 2.0
}
