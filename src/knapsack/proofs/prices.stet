// Why a ceiling is never below what can be saved, even with rounding.
part of prices

const eps = F64.epsilon()

spec fn are_rows_of(rows: [Row], offers: [Offer]) -> Bool {
  every i, offer in offers {
    rows.get(i / lanes) is some(row)
      and identical(row.time[i % lanes], F64(offer.time))
      and identical(row.bytes[i % lanes], F64(offer.bytes))
      and identical(row.saving[i % lanes], F64(offer.saving))
  }
}

spec fn most_of(files: [List<Offer>]) -> F64 { as_float(all_saved(files, 0)) }

pub spec fn as_float(saving: Int) -> F64 { F64(i128(saving.clamp(0, choices.max_saving))) }

spec fn Prices.surplus_of(self, offer: Offer) -> F64 {
  F64(offer.saving) - @of(offer.time, offer.bytes)
}

spec fn Prices.is_surplus(self, own: F64, offers: [Offer], most: F64) -> Bool {
  0.0 <= own <= 2.0 * most and every offer in offers { not (@surplus_of(offer) > own) }
}

spec fn Prices.adds_surplus(self, later: F64, offers: [Offer], most: F64, sum: F64) -> Bool {
  0.0 <= sum <= 2.0 * most and any own: F64 {
    @is_surplus(own, offers, most) and identical(sum, later + own)
  }
}

spec fn Ceilings.surplus(self, first: Int, pair: Pair) -> F64 {
  if @surpluses.get(first) is some(row) { row[pair] } else { 0.0 }
}

spec fn Ceilings.has_surpluses(
  self,
  pair: Pair,
  files: [List<Offer>],
  most: F64,
  first: Size,
) -> Bool {
  identical(@surplus(files.size, pair), 0.0) and every i in first..files.size {
    @prices(pair).adds_surplus(@surplus(i + 1, pair), files[i], most, @surplus(i, pair))
  }
}

spec fn Ceilings.has_column(self, pair: Pair, files: [List<Offer>], budget: Budget) -> Bool {
  @has_surpluses(pair, files, most_of(files), 0)
    and @prices(pair).are_in_range(budget, most_of(files))
}

spec fn Ceilings.at_pair(self, first: Int, pair: Pair, time: F64, bytes: F64) -> F64 {
  @surplus(first, pair) + (@prices(pair).time * time + @prices(pair).bytes * bytes)
}

spec fn Ceilings.is_at_pair(
  self,
  least: F64,
  first: Int,
  pair: Int,
  time: F64,
  bytes: F64,
) -> Bool {
  0 <= pair < pair_count and identical(least, @at_pair(first, pair, time, bytes))
}

pub spec fn Ceilings.rest(self, first: Int, pair: Pair, time: F64, bytes: F64) -> F64 {
  opaque

  @at_pair(first, pair, time, bytes) + @margin
}

pub spec fn Ceilings.loss(self, file: Int, pair: Pair, offer: Offer) -> F64 {
  opaque

  @surplus(file, pair) - @surplus(file + 1, pair) - @prices(pair).surplus_of(offer) - 16.0 * @margin
}

// Returns a float that's surely above this saving.
pub spec fn above(saving: Int) -> F64 { as_float(saving) * (1.0 + 4.0 * eps) }

// Returns what rounding may have taken off the surpluses of this many files.
spec fn slack(most: F64, file_count: Int) -> F64 {
  most * eps * F64(32 * file_count.clamp(0, 1 << 25))
}

proof fn savings_add_up(sum: Int, a: Int, b: Int, most: Int) {
  require 0 <= a <= most, 0 <= b <= most, 0 <= sum <= a + b <= most, 1 <= most <= choices.max_saving
  claim 1.0 <= as_float(most) <= 1e19
  claim 0.0 <= as_float(a) <= as_float(most)
    and 0.0 <= as_float(b) <= as_float(most)
    and 0.0 <= as_float(sum) <= as_float(most)
  claim as_float(sum) <= (as_float(a) + as_float(b)) * (1.0 + 4.0 * eps)

  prove as_float(sum) <= as_float(a + b)
}

proof fn costs_add_up(prices: Prices, budget: Budget, most: F64, left: Budget, offer: Offer) {
  require 1.0 <= most <= 1e19, prices.are_in_range(budget, most)
  require 0 <= offer.time <= left.time <= budget.time,
    0 <= offer.bytes <= left.bytes <= budget.bytes

  spec whole = prices.of(left.time, left.bytes)
  spec own = prices.of(offer.time, offer.bytes)
  spec rest = prices.of(left.time - offer.time, left.bytes - offer.bytes)
  claim 0.0 <= own <= whole and 0.0 <= rest <= whole and whole <= 20.0 * most
  claim own + rest <= whole * (1.0 + 8.0 * eps) + 1e-30

  costs_rise(prices, left.time - offer.time, left.bytes - offer.bytes, left.time, left.bytes)
  costs_rise(prices, left.time, left.bytes, budget.time, budget.bytes)
}

proof fn costs_rise(prices: Prices, time: Int, bytes: Int, more_time: Int, more_bytes: Int) {
  require 0.0 <= prices.time <= 1e35, 0.0 <= prices.bytes <= 1e35
  require 0 <= time <= more_time <= Int.max_value(), 0 <= bytes <= more_bytes <= Int.max_value()
  claim 0.0 <= prices.time * F64(time) <= 1e55 and 0.0 <= prices.bytes * F64(bytes) <= 1e55
  claim 0.0 <= prices.of(time, bytes) <= prices.of(more_time, more_bytes)
}

// A saving and a cost, as they're divided between one file and those after it.
spec data Shares { whole: F64, own: F64, rest: F64 }

spec fn are_shares(saved: Shares, cost: Shares, most: F64) -> Bool {
  1.0 <= most <= 1e19
    and 0.0 <= saved.whole <= most
    and 0.0 <= saved.own <= most
    and 0.0 <= saved.rest <= most
    and saved.whole <= (saved.own + saved.rest) * (1.0 + 4.0 * eps)
    and 0.0 <= cost.own <= cost.whole
    and 0.0 <= cost.rest <= cost.whole
    and cost.whole <= 20.0 * most
    and cost.own + cost.rest <= cost.whole * (1.0 + 8.0 * eps) + 1e-30
}

proof fn rounds_one_file(
  saved: Shares,
  cost: Shares,
  own: F64,
  later: F64,
  most: F64,
  slack: F64,
  more_slack: F64,
) {
  require are_shares(saved, cost, most), 0.0 <= own <= 2.0 * most, 0.0 <= later <= 2.0 * most
  require not (saved.own - cost.own > own), saved.rest - cost.rest - later <= slack
  require 0.0 <= slack <= most, slack + most * (31.0 * eps) <= more_slack
  claim saved.whole - cost.whole - (later + own) <= more_slack by { cases cost.whole <= most }
}

proof fn slack_grows(most: F64, count: Int) {
  require 1.0 <= most <= 1e19, 0 <= count <= 1 << 24
  claim 0.0 <= slack(most, count) <= most
  claim slack(most, count) + most * (31.0 * eps) <= slack(most, count + 1)

  grows(most, F64(32 * count), F64(32 * (count + 1)))
}

proof fn grows(most: F64, fewer: F64, more: F64) {
  require 1.0 <= most <= 1e19, 0.0 <= fewer <= 1e9, fewer + 31.9 <= more <= 1e9
  claim most * eps * fewer + most * (31.0 * eps) <= most * eps * more
}

// No choice of the files from `first` on saves more than their surpluses and its budget's price.
proof fn Ceilings.relaxes(
  self,
  files: [List<Offer>],
  budget: Budget,
  pair: Pair,
  first: Int,
  left: Budget,
) {
  require @are_for(files, budget), 0 <= first <= files.size
  require 0 <= left.time <= budget.time, 0 <= left.bytes <= budget.bytes
  decreases files.size - first

  spec most = most_of(files)
  spec saving = most_saved(files, first, left.time, left.bytes)
  spec cost = @prices(pair).of(left.time, left.bytes)
  claim 1.0 <= most <= 1e19
    and 0.0 <= cost <= 20.0 * most
    and 0.0 <= @surplus(first, pair) <= 2.0 * most
  claim as_float(saving) - cost - @surplus(first, pair) <= slack(most, files.size - first)

  prove @has_column(pair, files, budget)
  costs_add_up(@prices(pair), budget, most, left, Offer {})
  if first < files.size {
    choices.has_a_best_option(files, first, left.time, left.bytes)
    if options_of(files[first]).first_where(
      option => choices.saves_with(option, files, first, left.time, left.bytes, saving)
    ) is some(best) {
      spec then = Budget { time: left.time - best.time, bytes: left.bytes - best.bytes }
      spec rest = most_saved(files, first + 1, then.time, then.bytes)
      spec saved = Shares {
        whole: as_float(saving),
        own: as_float(best.saving),
        rest: as_float(rest),
      }

      spec costs = Shares {
        whole: cost,
        own: @prices(pair).of(best.time, best.bytes),
        rest: @prices(pair).of(then.time, then.bytes),
      }

      spec later = @surplus(first + 1, pair)
      is_an_option(files, first, best)
      @relaxes(files, budget, pair, first + 1, then)
      choices.more_budget_saves_more(files, first + 1, then.time, then.bytes, then.time, then.bytes)
      savings_add_up(saving, best.saving, rest, all_saved(files, 0))
      costs_add_up(@prices(pair), budget, most, left, best)
      slack_grows(most, files.size - first - 1)
      prove identical(saved.own - costs.own, @prices(pair).surplus_of(best))
      prove @prices(pair).adds_surplus(later, files[first], most, @surplus(first, pair))
      prove every own: F64 {
        if @prices(pair).is_surplus(own, files[first], most) {
          saved.whole - cost - (later + own) <= slack(most, files.size - first)
        }
      } by {
        rounds_one_file(
          saved,
          costs,
          own,
          later,
          most,
          slack(most, files.size - first - 1),
          slack(most, files.size - first),
        )
      }
    }
  }
}

pub proof fn is_an_option(files: [List<Offer>], first: Int, option: Offer) {
  require choices.are_modest(files), 0 <= first < files.size, options_of(files[first]).has(option)
  claim option.time >= 0 and option.bytes >= 0 and option.saving >= 0
  claim option.saving + all_saved(files, first + 1)
    <= all_saved(files, first)
    <= all_saved(files, 0)
}

// Whether a choice for the files before `first` saves no more than they can.
pub spec fn is_possible(total: Offer, files: [List<Offer>], first: Int) -> Bool {
  0 <= first <= files.size and 0 <= total.saving <= all_saved(files, 0) - all_saved(files, first)
}

proof fn margin_covers_slack(most: F64, file_count: Size, count: Int) {
  require 1.0 <= most <= 1e19, 0 <= count <= file_count <= 1 << 24
  claim 0.0 <= slack(most, count) <= margin_for(most, file_count) - most * (31.0 * eps)
  claim most * (31.0 * eps) <= margin_for(most, file_count) <= most
}

proof fn rounds_a_ceiling(
  saved: Shares,
  cost: F64,
  surplus: F64,
  most: F64,
  slack: F64,
  margin: F64,
) {
  require are_shares(saved, Shares { whole: 0.0, own: 0.0, rest: 0.0 }, most)
  require 0.0 <= cost <= 20.0 * most, 0.0 <= surplus <= 2.0 * most, 0.0 <= margin <= most
  require saved.rest - cost - surplus <= slack, 0.0 <= slack <= margin - most * (31.0 * eps)
  claim 0.0 <= saved.own + (surplus + cost + margin)
  claim saved.whole * (1.0 + 4.0 * eps) <= saved.own + (surplus + cost + margin) <= 1e21 by {
    cases cost + surplus <= 1.5 * most
  }
}

pub proof fn Ceilings.is_high_enough(
  self,
  files: [List<Offer>],
  budget: Budget,
  first: Int,
  total: Offer,
  ceiling: F64,
  pair: Int,
) {
  require @are_for(files, budget),
    is_possible(total, files, first),
    @is_ceiling(ceiling, pair, first, total, budget)
  claim above(best_from(files, first, total, budget)) <= ceiling and 0.0 <= ceiling <= 1e21

  spec left = Budget { time: budget.time - total.time, bytes: budget.bytes - total.bytes }
  spec rest = most_saved(files, first, left.time, left.bytes)
  spec most = most_of(files)
  @relaxes(files, budget, pair, first, left)
  choices.more_budget_saves_more(files, first, left.time, left.bytes, left.time, left.bytes)
  savings_add_up(total.saving + rest, total.saving, rest, all_saved(files, 0))
  margin_covers_slack(most, files.size, files.size - first)
  prove identical(
    ceiling,
    as_float(total.saving)
      + (@surplus(first, pair) + @prices(pair).of(left.time, left.bytes) + @margin),
  )
  prove best_from(files, first, total, budget) == total.saving + rest
  rounds_a_ceiling(
    Shares {
      whole: as_float(total.saving + rest),
      own: as_float(total.saving),
      rest: as_float(rest),
    },
    @prices(pair).of(left.time, left.bytes),
    @surplus(first, pair),
    most,
    slack(most, files.size - first),
    @margin,
  )
}

proof fn rounds_a_loss(
  total: Shares,
  saved: Shares,
  cost: Shares,
  surplus: F64,
  later: F64,
  most: F64,
  slack: F64,
  margin: F64,
) {
  require are_shares(total, cost, most),
    are_shares(saved, cost, most),
    identical(total.rest, saved.whole)
  require 0.0 <= surplus <= 2.0 * most, 0.0 <= later <= 2.0 * most
  require most * (31.0 * eps) <= margin <= most,
    0.0 <= slack <= margin,
    saved.rest - cost.rest - later <= slack
  claim total.whole * (1.0 + 4.0 * eps)
    <= total.own
      + (surplus + cost.whole + margin)
      - (surplus - later - (saved.own - cost.own) - 16.0 * margin)
}

pub proof fn Ceilings.loses_no_more(
  self,
  files: [List<Offer>],
  budget: Budget,
  first: Int,
  total: Offer,
  ceiling: F64,
  pair: Int,
  option: Offer,
) {
  require @are_for(files, budget),
    is_possible(total, files, first),
    @is_ceiling(ceiling, pair, first, total, budget)
  require first < files.size, options_of(files[first]).has(option)
  require total.time + option.time <= budget.time, total.bytes + option.bytes <= budget.bytes

  spec rest = most_saved(
    files,
    first + 1,
    budget.time - total.time - option.time,
    budget.bytes - total.bytes - option.bytes,
  )
  claim above(total.saving + option.saving + rest) <= ceiling - @loss(first, pair, option)

  spec left = Budget { time: budget.time - total.time, bytes: budget.bytes - total.bytes }
  spec then = Budget { time: left.time - option.time, bytes: left.bytes - option.bytes }
  spec (most, added) = (most_of(files), option.saving + rest)
  @relaxes(files, budget, pair, first, left)
  @relaxes(files, budget, pair, first + 1, then)
  choices.more_budget_saves_more(files, first + 1, then.time, then.bytes, then.time, then.bytes)
  savings_add_up(added, option.saving, rest, all_saved(files, 0))
  savings_add_up(total.saving + added, total.saving, added, all_saved(files, 0))
  costs_add_up(@prices(pair), budget, most, left, option)
  margin_covers_slack(most, files.size, files.size - first - 1)
  rounds_a_loss(
    Shares {
      whole: as_float(total.saving + added),
      own: as_float(total.saving),
      rest: as_float(added),
    },
    Shares { whole: as_float(added), own: as_float(option.saving), rest: as_float(rest) },
    Shares {
      whole: @prices(pair).of(left.time, left.bytes),
      own: @prices(pair).of(option.time, option.bytes),
      rest: @prices(pair).of(then.time, then.bytes),
    },
    @surplus(first, pair),
    @surplus(first + 1, pair),
    most,
    slack(most, files.size - first - 1),
    @margin,
  )
}

pub proof fn Ceilings.has_finite_loss(
  self,
  files: [List<Offer>],
  budget: Budget,
  first: Int,
  pair: Pair,
  option: Offer,
) {
  require @are_for(files, budget), 0 <= first < files.size, options_of(files[first]).has(option)
  claim -1e22 <= @loss(first, pair, option) <= 1e22

  is_an_option(files, first, option)
  prove @has_column(pair, files, budget)
  @relaxes(files, budget, pair, first, budget)
  @relaxes(files, budget, pair, first + 1, budget)
  savings_add_up(0, option.saving, 0, all_saved(files, 0))
  costs_add_up(@prices(pair), budget, most_of(files), budget, option)
  margin_covers_slack(most_of(files), files.size, 0)
  prove -1e21 <= @prices(pair).surplus_of(option) <= 1e19
  prove 0.0 <= @margin <= 1e19
  prove 0.0 <= @surplus(first, pair) <= 3e19 and 0.0 <= @surplus(first + 1, pair) <= 3e19
}

// So the whole reads between a ceiling and a known saving are at least those that were missed.
pub proof fn rounds_what_was_missed(best: Int, known: i128, highest: F64) {
  require 0 <= known < best <= choices.max_saving, above(best) <= highest <= 1e21
  claim best - known <= max((highest - F64(known)).floor(), 0.0).to_int_clamped(0)
}

pub proof fn above_rises(less: Int, more: Int) {
  claim if less <= more { above(less) <= above(more) }
  claim 0.0 <= as_float(less) <= above(less)
}

pub proof fn Ceilings.are_for_modest_files(self, files: [List<Offer>], budget: Budget) {
  require @are_for(files, budget)
  claim choices.are_modest(files) and are_within(files, budget)
}
