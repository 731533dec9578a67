// The most that any choice of offers can save. Only claims and proofs use this.
import ./budget { Budget }
import ./offer { FileOffers, Offer, offers_of }

// The proof of the knapsack's bound covers sites that could save up to this many reads.
pub const max_saving = 1 << 61

// Returns a file's offers, after the choice of none.
pub spec fn options_of(offers: [Offer]) -> [Offer] { [Offer {}] + offers }

// Whether each file has an option that's no worse than this one, and together they fit the budget.
pub spec fn is_a_choice(chosen: [Offer], files: [List<Offer>], budget: Budget) -> Bool {
  chosen.size == files.size
    and (every i, offer in chosen { is_on_offer(offer, files[i]) })
    and chosen.sum(offer => offer.time) <= budget.time
    and chosen.sum(offer => offer.bytes) <= budget.bytes
}

// Whether it's a choice in which each file that must have an offer has one.
pub spec fn is_a_way(chosen: [Offer], files: [FileOffers], budget: Budget) -> Bool {
  is_a_choice(chosen, offers_of(files), budget) and every i, file in files {
    if file.is_must {
      any own in file.offers { own.is_no_worse_than(chosen[i]) }
    }
  }
}

pub spec fn has_no_way(files: [FileOffers], budget: Budget) -> Bool {
  every chosen: List<Offer> { not is_a_way(chosen, files, budget) }
}

pub spec fn is_on_offer(offer: Offer, offers: [Offer]) -> Bool {
  offer.time >= 0
    and offer.bytes >= 0
    and any option in options_of(offers) { option.is_no_worse_than(offer) }
}

// Whether no offer has a negative part, and the files' best savings add up to no more than the
// limit.
pub spec fn are_modest(files: [List<Offer>]) -> Bool {
  files.size <= 1 << 24 and all_saved(files, 0) <= max_saving and every offers in files {
    every offer in offers { offer.time >= 0 and offer.bytes >= 0 and offer.saving >= 0 }
  }
}

// Returns what the files from `first` on could save with no budget.
pub spec fn all_saved(files: [List<Offer>], first: Int) -> Int {
  decreases files.size - first
  claim result >= 0

  if 0 <= first < files.size {
    greatest_saving(files[first]) + all_saved(files, first + 1)
  } else {
    0
  }
}

pub spec fn greatest_saving(offers: [Offer]) -> Int {
  claim result >= 0 and every offer in offers { offer.saving <= result }
  claim result == 0 or any offer in offers { offer.saving == result }

  last = offers.last() else return 0
  max(greatest_saving(offers[..offers.size - 1]), last.saving)
}

// Returns the most that the files from `first` on can save within this time and these bytes.
pub spec fn most_saved(files: [List<Offer>], first: Int, time: Int, bytes: Int) -> Int {
  decreases (files.size - first, 1, 0)
  claim result >= 0

  if 0 <= first < files.size { most_among(files, first, time, bytes, files[first].size) } else { 0 }
}

// The same, with only the first `count` of the first file's offers.
spec fn most_among(files: [List<Offer>], first: Int, time: Int, bytes: Int, count: Int) -> Int {
  require 0 <= first < files.size, 0 <= count <= files[first].size
  decreases (files.size - first, 0, count)
  claim result >= 0

  if count == 0 { return most_saved(files, first + 1, time, bytes) }
  offer = files[first][count - 1]
  without = most_among(files, first, time, bytes, count - 1)
  if offer.time > time or offer.bytes > bytes { return without }
  max(without, offer.saving + most_saved(files, first + 1, time - offer.time, bytes - offer.bytes))
}

// Returns the most that a choice for the files before `first` can come to.
pub spec fn best_from(files: [List<Offer>], first: Int, total: Offer, budget: Budget) -> Int {
  total.saving + most_saved(files, first, budget.time - total.time, budget.bytes - total.bytes)
}

// Whether an option fits, and still lets the files from `first` on save this much.
pub spec fn saves_with(
  option: Offer,
  files: [List<Offer>],
  first: Int,
  time: Int,
  bytes: Int,
  saving: Int,
) -> Bool {
  option.time <= time
    and option.bytes <= bytes
    and option.saving + most_saved(files, first + 1, time - option.time, bytes - option.bytes)
      >= saving
}

pub proof fn has_a_best_option(files: [List<Offer>], first: Int, time: Int, bytes: Int) {
  require 0 <= first < files.size, time >= 0, bytes >= 0
  claim any option in options_of(files[first]) {
    saves_with(option, files, first, time, bytes, most_saved(files, first, time, bytes))
  }

  has_a_best_among(files, first, time, bytes, files[first].size)
}

proof fn has_a_best_among(files: [List<Offer>], first: Int, time: Int, bytes: Int, count: Int) {
  require 0 <= first < files.size, time >= 0, bytes >= 0, 0 <= count <= files[first].size
  decreases count
  claim any option in options_of(files[first]) {
    saves_with(option, files, first, time, bytes, most_among(files, first, time, bytes, count))
  }

  if count > 0 { has_a_best_among(files, first, time, bytes, count - 1) }
}

pub proof fn no_option_saves_more(
  files: [List<Offer>],
  first: Int,
  time: Int,
  bytes: Int,
  option: Offer,
) {
  require 0 <= first < files.size, options_of(files[first]).has(option)
  claim not saves_with(option, files, first, time, bytes, most_saved(files, first, time, bytes) + 1)

  none_among_saves_more(files, first, time, bytes, option, files[first].size)
}

proof fn none_among_saves_more(
  files: [List<Offer>],
  first: Int,
  time: Int,
  bytes: Int,
  option: Offer,
  count: Int,
) {
  require 0 <= first < files.size, 0 <= count <= files[first].size
  decreases count
  claim if option == Offer {} or files[first][..count].has(option) {
    not saves_with(
      option,
      files,
      first,
      time,
      bytes,
      most_among(files, first, time, bytes, count) + 1,
    )
  }

  if count > 0 {
    none_among_saves_more(files, first, time, bytes, option, count - 1)
  }
}

pub proof fn more_budget_saves_more(
  files: [List<Offer>],
  first: Int,
  time: Int,
  bytes: Int,
  more_time: Int,
  more_bytes: Int,
) {
  require 0 <= time <= more_time, 0 <= bytes <= more_bytes
  decreases files.size - first

  spec most = most_saved(files, first, time, bytes)
  claim most <= most_saved(files, first, more_time, more_bytes)
  claim most <= all_saved(files, first)

  if 0 <= first < files.size {
    has_a_best_option(files, first, time, bytes)
    if options_of(files[first])
          .first_where(option => saves_with(option, files, first, time, bytes, most))
        is some(best) {
      more_budget_saves_more(
        files,
        first + 1,
        time - best.time,
        bytes - best.bytes,
        more_time - best.time,
        more_bytes - best.bytes,
      )
      no_option_saves_more(files, first, more_time, more_bytes, best)
    }
  }
}

// So `most_saved` is at least what any choice saves.
pub proof fn no_choice_saves_more(
  chosen: [Offer],
  files: [List<Offer>],
  first: Int,
  time: Int,
  bytes: Int,
) {
  require chosen.size == files.size, 0 <= first <= files.size
  require every i, offer in chosen { is_on_offer(offer, files[i]) }
  require chosen[first..].sum(offer => offer.time) <= time,
    chosen[first..].sum(offer => offer.bytes) <= bytes
  decreases files.size - first
  claim chosen[first..].sum(offer => offer.saving) <= most_saved(files, first, time, bytes)

  if first < files.size
      and options_of(files[first]).first_where(option => option.is_no_worse_than(chosen[first]))
        is some(option) {
    no_choice_saves_more(chosen, files, first + 1, time - option.time, bytes - option.bytes)
    no_option_saves_more(files, first, time, bytes, option)
  }
}

pub proof fn all_saved_is_a_sum(files: [List<Offer>], first: Int) {
  require 0 <= first <= files.size
  decreases files.size - first
  claim all_saved(files, first) == files[first..].sum(offers => greatest_saving(offers))

  if first < files.size { all_saved_is_a_sum(files, first + 1) }
}
