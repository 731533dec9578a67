// Puts a ceiling on what some files can save within a budget, by Lagrangian relaxation.
//
// Suppose that time and disk had prices, in reads. Each file would take the offer that leaves it
// the greatest surplus, or none. No choice within a budget can save more than those surpluses plus
// the budget's own price. That's true of any prices, and good ones make it nearly exact.
part proofs/prices

import ./budget { Budget }
import ./choices { all_saved, best_from, greatest_saving, most_saved, options_of }
import ./offer { Offer }

type Prices { time: F64, bytes: F64 }

fn Prices.of(self, time: Int, bytes: Int) -> F64 { @time * F64(time) + @bytes * F64(bytes) }

pub const lanes = 8

type Lane = Int where 0 <= it < lanes

// Some of a file's offers, side by side. An empty lane is the choice of no offer.
type Row { time: [F64; lanes], bytes: [F64; lanes], saving: [F64; lanes] }

fn rows_of(offers: [Offer]) -> List<Row> {
  claim are_rows_of(result, offers)

  empty = Row { time: [0.0; lanes], bytes: [0.0; lanes], saving: [0.0; lanes] }
  var rows = List.filled(offers.size.ceil_div(lanes), empty)
  for i, offer in offers {
    rows[i / lanes].time[i % lanes] = F64(offer.time)
    rows[i / lanes].bytes[i % lanes] = F64(offer.bytes)
    rows[i / lanes].saving[i % lanes] = F64(offer.saving)
  }

  rows
}

inline fn Prices.surplus(self, rows: [Row]) -> F64 {
  claim result >= 0.0 and every row in rows {
    every k in 0..lanes { not (@surplus_at(row, k) > result) }
  }

  var best = [0.0; lanes]
  for done, row in rows {
    invariant every k in 0..lanes {
      best[k] >= 0.0 and every i in 0..done { not (@surplus_at(rows[i], k) > best[k]) }
    }

    for k in 0..lanes { best[k] = larger(@surplus_at(row, k), best[k]) }
  }

  var half = [0.0; lanes / 2]
  for k in 0..lanes / 2 { half[k] = larger(best[k], best[lanes / 2 + k]) }
  most = larger(larger(half[0], half[2]), larger(half[1], half[3]))
  prove every k in 0..lanes { 0.0 <= best[k] <= most }
  most
}

inline fn Prices.surplus_at(self, row: Row, k: Lane) -> F64 {
  row.saving[k] - (@time * row.time[k] + @bytes * row.bytes[k])
}

// This is quicker than `max`, which has to look out for NaNs.
inline fn larger(a: F64, b: F64) -> F64 {
  if a > b { a } else { b }
}

// A choice that has used more than its share of the budget is better judged at higher prices, and
// one that has used less at lower ones. So a ceiling is the least of those at all these multiples.
const multiples = [0.0, 0.5, 0.9, 1.0, 1.1, 2.0, 8.0]

// A pair of prices is a multiple of the best price for time, and a multiple of the best for bytes.
const multiple_count = 7
pub const pair_count = multiple_count * multiple_count

pub type Pair = Int where 0 <= it < pair_count

pub type Ceilings {
  time_prices: [F64; multiple_count],
  byte_prices: [F64; multiple_count],
  surpluses: List<[F64; pair_count]>,  // of each file and those after it, at each pair of prices
  margin: F64,                         // more than rounding can have taken off a ceiling
}

// Whether these are true ceilings for the files, within the budget.
pub spec fn Ceilings.are_for(self, files: [List<Offer>], budget: Budget) -> Bool {
  opaque

  choices.are_modest(files)
    and all_saved(files, 0) >= 1
    and are_within(files, budget)
    and identical(@margin, margin_for(most_of(files), files.size))
    and @surpluses.size == files.size + 1
    and every pair in 0..pair_count { @has_column(pair, files, budget) }
}

pub spec fn are_within(files: [List<Offer>], budget: Budget) -> Bool {
  budget.time >= 0 and budget.bytes >= 0 and every offers in files {
    every offer in offers { budget.covers(offer) }
  }
}

pub fn Ceilings.new(offers: [List<Offer>], budget: Budget) -> Ceilings {
  claim if choices.are_modest(offers) and all_saved(offers, 0) >= 1 and are_within(offers, budget) {
    result.are_for(offers, budget)
  }

  files = offers.map(file => rows_of(file))
  most = F64(saving_of_all(offers))
  best = best_prices(files, budget, most)
  var made = Ceilings {
    time_prices: multiples_of(best.time),
    byte_prices: multiples_of(best.bytes),
    surpluses: List.filled(files.size + 1, [0.0; pair_count]),
    margin: margin_for(most, files.size),
  }

  // The margin is only enough while the numbers stay in proportion to `most`.
  for pair in 0..pair_count {
    invariant every done in 0..pair { made.prices(done).are_in_range(budget, most) }

    if not made.prices(pair).are_in_range(budget, most) { panic("a price is out of range") }
  }

  for i in reverse 0..files.size {
    invariant every pair in 0..pair_count { made.has_surpluses(pair, offers, most, i) }

    made.surpluses[i] =
      made.surpluses_with(files[i], made.surpluses[i + 1], most, proof_only(offers[i]))
  }

  made
}

pub fn saving_of_all(files: [List<Offer>]) -> i128 {
  claim result == all_saved(files, 0)

  var total: i128 = 0
  for offers in reverse files {
    var greatest: i128 = 0
    for at, offer in offers {
      invariant greatest == greatest_saving(offers[..at])

      greatest = max(greatest, offer.saving)
    }

    total += greatest
  }

  total
}

fn margin_for(most: F64, file_count: Size) -> F64 {
  32.0 * F64.epsilon() * most * F64(file_count + 1)
}

// Adds a file's surplus to the later files', at each pair of prices.
simd fn Ceilings.surpluses_with(
  self,
  rows: [Row],
  later: [F64; pair_count],
  most: F64,
  offers: ProofOnly<List<Offer>>,
) -> [F64; pair_count] {
  proved require are_rows_of(rows, offers)
  claim every pair in 0..pair_count {
    @prices(pair).adds_surplus(later[pair], offers, most, result[pair])
  }

  var sums = later
  for pair in 0..pair_count {
    own = @prices(pair).surplus(rows)
    sums[pair] = later[pair] + own
    if not (own <= 2.0 * most and 0.0 <= sums[pair] <= 2.0 * most) {
      panic("a surplus is out of range")
    }

    prove every i, offer in offers {
      identical(
        @prices(pair).surplus_of(offer),
        @prices(pair).surplus_at(rows[i / lanes], i % lanes),
      )
    }
  }

  sums
}

fn Prices.are_in_range(self, budget: Budget, most: F64) -> Bool {
  0.0 <= @time <= 1e35 and 0.0 <= @bytes <= 1e35 and @of(budget.time, budget.bytes) <= 20.0 * most
}

fn multiples_of(price: F64) -> [F64; multiple_count] {
  var prices = multiples
  for edit multiple in prices { multiple *= price }
  prices
}

fn Ceilings.prices(self, pair: Pair) -> Prices {
  Prices { time: @time_prices[pair / multiple_count], bytes: @byte_prices[pair % multiple_count] }
}

// For each lane's budget, returns at least as much as the files from `first` on can save, and the
// pair of prices that shows it. More budget never gives a lower ceiling, even with rounding.
pub simd fn Ceilings.of_rest(
  self,
  first: Int,
  time: [F64; lanes],
  bytes: [F64; lanes],
) -> ([F64; lanes], [Int; lanes]) {
  claim every k in 0..lanes {
    0 <= result.1[k] < pair_count
      and identical(result.0[k], @rest(first, result.1[k], time[k], bytes[k]))
  }

  surpluses = @surpluses[first]
  var free = [0.0; lanes]
  for k in 0..lanes {
    free[k] = surpluses[0] + (@time_prices[0] * time[k] + @byte_prices[0] * bytes[k])
  }

  var least = free, least_pair = [0; lanes]
  for a in 0..multiple_count {
    invariant every k in 0..lanes {
      @is_at_pair(least[k], first, least_pair[k], time[k], bytes[k])
    }

    var row_least = copy free, row_pair = [0; lanes]
    for b in 0..multiple_count {
      invariant every k in 0..lanes {
        @is_at_pair(row_least[k], first, row_pair[k], time[k], bytes[k])
      }

      pair = a * multiple_count + b
      for k in 0..lanes {
        at_pair = surpluses[pair] + (@time_prices[a] * time[k] + @byte_prices[b] * bytes[k])
        row_pair[k] = if at_pair < row_least[k] { pair } else { row_pair[k] }
        row_least[k] = if at_pair < row_least[k] { at_pair } else { row_least[k] }
      }
    }

    for k in 0..lanes {
      least_pair[k] = if row_least[k] < least[k] { row_pair[k] } else { least_pair[k] }
      least[k] = if row_least[k] < least[k] { row_least[k] } else { least[k] }
    }
  }

  for k in 0..lanes { least[k] += @margin }
  (least, least_pair)
}

// Whether this is the ceiling of a choice for the files before `first`, at this pair of prices.
pub spec fn Ceilings.is_ceiling(
  self,
  ceiling: F64,
  pair: Int,
  first: Int,
  total: Offer,
  budget: Budget,
) -> Bool {
  0 <= pair < pair_count
    and 0 <= total.time <= budget.time
    and 0 <= total.bytes <= budget.bytes
    and identical(
      ceiling,
      F64(total.saving)
        + @rest(first, pair, F64(budget.time - total.time), F64(budget.bytes - total.bytes)),
    )
}

// If a choice's ceiling was found at `pair`, it falls by at least this much when the choice takes
// this offer for the next file. The result allows for rounding.
pub fn Ceilings.least_loss(self, file: Int, pair: Int, offer: Offer) -> F64 {
  claim 0 <= pair < pair_count and identical(result, @loss(file, pair, offer))

  best_surplus = @surpluses[file][pair] - @surpluses[file + 1][pair]
  surplus = F64(offer.saving) - @prices(pair).of(offer.time, offer.bytes)
  best_surplus - surplus - 16.0 * @margin
}

simd fn total_surplus(files: [List<Row>], prices: Prices) -> F64 {
  var total = 0.0
  for rows in files { total += prices.surplus(rows) }
  total
}

// Finds the prices with about the lowest ceiling. Neither the whole of the time nor the whole of
// the disk can then cost more than `most`, which is the ceiling when both are free.
fn best_prices(files: [List<Row>], budget: Budget, most: F64) -> Prices {
  highest_time = most / F64(max(budget.time, 1))
  highest_bytes = most / F64(max(budget.bytes, 1))
  time = lowest_point(highest_time, time => {
    bytes = lowest_point(highest_bytes, bytes => ceiling(files, budget, Prices { time, bytes }))
    ceiling(files, budget, Prices { time, bytes })
  })

  bytes = lowest_point(highest_bytes, bytes => ceiling(files, budget, Prices { time, bytes }))
  Prices { time, bytes }
}

fn ceiling(files: [List<Row>], budget: Budget, prices: Prices) -> F64 {
  total_surplus(files, prices) + prices.of(budget.time, budget.bytes)
}

// Returns about where a convex function is lowest between 0 and `end`, by golden-section search.
fn lowest_point(end: F64, height: fn(F64) -> F64) -> F64 {
  ratio = (F64(5).sqrt() - 1.0) / 2.0
  var low = 0.0, high = end
  var left = height(high - ratio * high), right = height(ratio * high)
  for _ in 0..40 {
    if left <= right {
      high = low + ratio * (high - low)
      (left, right) = (height(high - ratio * (high - low)), left)
    } else {
      low = high - ratio * (high - low)
      (left, right) = (right, height(low + ratio * (high - low)))
    }
  }

  (low + high) / 2.0
}
