// Puts a ceiling on what some files can save within a budget, by Lagrangian relaxation.
//
// Suppose that time and disk had prices, in reads. Each file would take the offer that leaves it
// the greatest surplus, or none. No choice within a budget can save more than those surpluses plus
// the budget's own price. That's true of any prices, and good ones make it nearly exact.
import ./offer { Offer }

pub data Budget { time: Int, bytes: Int }

pub fn Budget.covers(self, cost: Offer) -> Bool { cost.time <= @time and cost.bytes <= @bytes }

type Prices { time: F64, bytes: F64 }

fn Prices.of(self, time: Int, bytes: Int) -> F64 { @time * F64(time) + @bytes * F64(bytes) }

pub const lanes = 8

// Some of a file's offers, side by side. An empty lane is the choice of no offer.
type Row { time: [F64; lanes], bytes: [F64; lanes], saving: [F64; lanes] }

fn rows_of(offers: [Offer]) -> List<Row> {
  offers.chunks(lanes).map(some_offers => {
    var row = Row { time: [0.0; lanes], bytes: [0.0; lanes], saving: [0.0; lanes] }
    for k, offer in some_offers {
      row.time[k] = F64(offer.time)
      row.bytes[k] = F64(offer.bytes)
      row.saving[k] = F64(offer.saving)
    }

    row
  })
}

inline fn Prices.surplus(self, rows: [Row]) -> F64 {
  var best = [0.0; lanes]
  for row in rows {
    for k in 0..lanes {
      surplus = row.saving[k] - (@time * row.time[k] + @bytes * row.bytes[k])
      best[k] = larger(surplus, best[k])
    }
  }

  var half = [0.0; lanes / 2]
  for k in 0..lanes / 2 { half[k] = larger(best[k], best[lanes / 2 + k]) }
  larger(larger(half[0], half[2]), larger(half[1], half[3]))
}

// This is quicker than `max`, which has to look out for NaNs.
inline fn larger(a: F64, b: F64) -> F64 {
  if a > b { a } else { b }
}

// A choice that has used more than its share of the budget is better judged at higher prices, and
// one that has used less at lower ones. So a ceiling is the least of those at all these multiples.
const multiples = [0.0, 0.5, 0.9, 1.0, 1.1, 2.0, 8.0]

// A pair of prices is a multiple of the best price for time, and a multiple of the best for bytes.
const multiple_count = 7
pub const pair_count = multiple_count * multiple_count

pub type Ceilings {
  time_prices: [F64; multiple_count],
  byte_prices: [F64; multiple_count],
  surpluses: List<[F64; pair_count]>,  // of each file and those after it, at each pair of prices
  margin: F64,                         // more than rounding can have taken off a ceiling
}

// Each offer must be within the budget.
pub fn Ceilings.new(offers: [List<Offer>], budget: Budget) -> Ceilings {
  files = offers.map(file => rows_of(file))
  most = total_surplus(files, Prices { time: 0.0, bytes: 0.0 })
  best = best_prices(files, budget, most)
  var made = Ceilings {
    time_prices: multiples_of(best.time),
    byte_prices: multiples_of(best.bytes),
    surpluses: List.filled(files.size + 1, [0.0; pair_count]),
    margin: 32.0 * F64.epsilon() * most * F64(files.size + 1),
  }

  for i in reverse 0..files.size {
    for pair in 0..pair_count {
      own = total_surplus(files[i..i + 1], made.prices(pair))
      made.surpluses[i][pair] = made.surpluses[i + 1][pair] + own
    }
  }

  made
}

fn multiples_of(price: F64) -> [F64; multiple_count] {
  var prices = multiples
  for edit multiple in prices { multiple *= price }
  prices
}

fn Ceilings.prices(self, pair: Int) -> Prices {
  Prices { time: @time_prices[pair / multiple_count], bytes: @byte_prices[pair % multiple_count] }
}

// For each lane's budget, returns at least as much as the files from `first` on can save, and the
// pair of prices that shows it. More budget never gives a lower ceiling, even with rounding.
pub simd fn Ceilings.of_rest(
  self,
  first: Int,
  time: [F64; lanes],
  bytes: [F64; lanes],
) -> ([F64; lanes], [Int; lanes]) {
  surpluses = @surpluses[first]
  var least = [F64.infinity(); lanes], least_pair = [0; lanes]
  for a in 0..multiple_count {
    var row_least = [F64.infinity(); lanes], row_pair = [0; lanes]
    for b in 0..multiple_count {
      pair = a * multiple_count + b
      for k in 0..lanes {
        at_pair = surpluses[pair] + (@time_prices[a] * time[k] + @byte_prices[b] * bytes[k])
        row_pair[k] = if at_pair < row_least[k] { pair } else { row_pair[k] }
        row_least[k] = if at_pair < row_least[k] { at_pair } else { row_least[k] }
      }
    }

    for k in 0..lanes {
      least_pair[k] = if row_least[k] < least[k] { row_pair[k] } else { least_pair[k] }
      least[k] = if row_least[k] < least[k] { row_least[k] } else { least[k] }
    }
  }

  for k in 0..lanes { least[k] += @margin }
  (least, least_pair)
}

// If a choice's ceiling was found at `pair`, it falls by at least this much when the choice takes
// this offer for the next file. The result allows for rounding.
pub fn Ceilings.least_loss(self, file: Int, pair: Int, offer: Offer) -> F64 {
  best_surplus = @surpluses[file][pair] - @surpluses[file + 1][pair]
  surplus = F64(offer.saving) - @prices(pair).of(offer.time, offer.bytes)
  best_surplus - surplus - 16.0 * @margin
}

simd fn total_surplus(files: [List<Row>], prices: Prices) -> F64 {
  var total = 0.0
  for rows in files { total += prices.surplus(rows) }
  total
}

// Finds the prices with about the lowest ceiling. Neither the whole of the time nor the whole of
// the disk can then cost more than `most`, which is the ceiling when both are free.
fn best_prices(files: [List<Row>], budget: Budget, most: F64) -> Prices {
  highest_time = most / F64(max(budget.time, 1))
  highest_bytes = most / F64(max(budget.bytes, 1))
  time = lowest_point(highest_time, time => {
    bytes = lowest_point(highest_bytes, bytes => ceiling(files, budget, Prices { time, bytes }))
    ceiling(files, budget, Prices { time, bytes })
  })

  bytes = lowest_point(highest_bytes, bytes => ceiling(files, budget, Prices { time, bytes }))
  Prices { time, bytes }
}

fn ceiling(files: [List<Row>], budget: Budget, prices: Prices) -> F64 {
  total_surplus(files, prices) + prices.of(budget.time, budget.bytes)
}

// Returns about where a convex function is lowest between 0 and `end`, by golden-section search.
fn lowest_point(end: F64, height: fn(F64) -> F64) -> F64 {
  ratio = (F64(5).sqrt() - 1.0) / 2.0
  var low = 0.0, high = end
  var left = height(high - ratio * high), right = height(ratio * high)
  for _ in 0..40 {
    if left <= right {
      high = low + ratio * (high - low)
      (left, right) = (height(high - ratio * (high - low)), left)
    } else {
      low = high - ratio * (high - low)
      (left, right) = (right, height(low + ratio * (high - low)))
    }
  }

  (low + high) / 2.0
}
