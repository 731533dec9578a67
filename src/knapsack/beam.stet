// The knapsack's partial choices, and how they're extended by one more file.
//
// Most extensions would be dropped for their low ceilings, so they aren't made. A choice that beats
// another never has a lower ceiling. So it's enough to make the extensions a band of ceilings at a
// time, from the highest down, until more are unbeaten than there's room for.
//
// A Turn does that for one file. It takes each choice's options from a Menu, and holds each
// extension as one number, by a Coding.
part beam/turn, beam/menu, beam/coding, proofs/beam

import sorted/numbers
import ./budget { Budget }
import ./choices { best_from, most_saved, options_of }
import ./offer { Offer, picked }
import ./prices { Ceilings, Pair, lanes, pair_count }
import ./screen { Screen }
import ./stairs

// Keep at most `width` choices that are within the budget and might save `to_beat`.
pub data Goal {
  budget: Budget,
  ceilings: read Ceilings,
  to_beat: F64,
  width: Int,
  files: ProofOnly<List<List<Offer>>>,
}

pub spec fn Goal.best(self) -> Int { most_saved(@files, 0, @budget.time, @budget.bytes) }

pub spec fn Goal.target(self) -> F64 { prices.above(@best()) }

// Whether its ceilings are true, and the best choice is one that it's looking for.
pub spec fn Goal.is_sound(self) -> Bool {
  @ceilings.are_for(@files, @budget) and @to_beat <= @target()
}

// How a choice came from the one at `parent` in the beam before. Option 0 is to take no offer.
pub type Step { pub readonly parent: u32, option: u32 }

pub fn Step.pick(self) -> Int? {
  if @option == 0 { none } else { Int(@option) - 1 }
}

// Whether this step leads from one of the totals before to this one.
pub spec fn Step.leads_to(self, total: Offer, before: [Offer], offers: [Offer]) -> Bool {
  before.get(@parent) is some(parent) and total.is_sum_of(parent, picked(offers, @pick()))
}

// A choice for the files so far, and the pair of prices that gave its ceiling.
type Partial { total: Offer, ceiling: F64, pair: Int }

pub type Beam {
  partials: List<Partial>,     // from the greatest saving down
  pub readonly turn: Int = 0,  // how many files they cover
  was_cut: Bool = false,       // whether the last turn dropped any for want of room
  pub readonly highest_dropped: F64 = 0.0,
}

pub spec fn Beam.totals(self) -> [Offer] {
  claim result.size == @partials.size
    and every i, partial in @partials { result[i] == partial.total }

  @partials.map(partial => partial.total)
}

// Whether one of its choices can still become the best one, or else it has owned up to that much.
pub spec fn Beam.accounts_for(self, goal: Goal) -> Bool {
  0.0 <= @highest_dropped <= 1e21
    and (every partial in @partials { partial.is_priced(goal, @turn) })
    and (goal.target() <= @highest_dropped
      or any total in @totals() { can_win(total, goal, @turn) })
}

pub spec fn can_win(total: Offer, goal: Goal, turn: Int) -> Bool {
  best_from(goal.files, turn, total, goal.budget) >= goal.best()
}

pub fn Beam.new(goal: Goal) -> Beam {
  claim result.totals() == [Offer {}] and result.turn == 0
  claim if goal.is_sound() { result.accounts_for(goal) }

  var partials: List<Partial> = [Partial { total: Offer {}, ceiling: 0.0, pair: 0 }]
  set_ceilings(edit partials, goal, 0)
  Beam { partials }
}

// Returns the position and the saving of the choice that saves the most.
pub fn Beam.best(self) -> (Int, i128)? {
  claim if result is some((at, saving)) { @totals().get(at)?.saving == saving }
  claim every total in @totals() { result is some((_, saving)) and total.saving <= saving }

  var best = 0, saving = (try @partials.first()).total.saving
  for i, partial in @partials {
    own = partial.total.saving
    if own > saving or (own == saving and @is_preferred(i, best)) { (best, saving) = (i, own) }
  }

  (best, saving)
}

// Settles a tie between two choices, or their extensions.
fn Beam.is_preferred(self, a: Int, b: Int) -> Bool {
  (first, second) = (@partials[a].ceiling, @partials[b].ceiling)
  if @was_cut and first != second { first > second } else { a < b }
}

// Extends each choice by each of the next file's offers, and by none, and keeps the best. Returns
// how each of those came about.
pub fn Beam.extend(edit self, offers: [Offer], goal: Goal) -> List<Step> {
  claim @turn == old @turn + 1
  claim result.size == @totals().size and every i, total in @totals() {
    goal.budget.covers(total) and result[i].leads_to(total, (old self).totals(), offers)
  }

  claim if goal.is_sound()
      and goal.files.get(old @turn) == offers
      and (old self).accounts_for(goal) {
    @accounts_for(goal)
  }

  if @partials.is_empty() {
    @turn += 1
    return []
  }

  var turn = Turn.new(self, offers, goal)
  (next, ceilings, floor) = turn.add_bands()
  spec is_sound = turn.is_sound()
  proof are_extensions(turn, next, offers)

  is_cut = ceilings.size > goal.width
  (lowest, ties_to_keep) = if is_cut {
    cut_of(ceilings, goal.width)
  } else {
    (goal.to_beat, next.size)
  }

  prove if is_sound and is_cut { floor <= lowest <= 1e21 }
  (kept, steps) = turn.keep_highest(next, lowest, ties_to_keep)
  prove if is_sound and turn.has_a_start() {
    (is_cut and goal.target() <= lowest)
      or any partial in kept { can_win(partial.total, goal, @turn + 1) }
  }

  if is_cut and lowest > @highest_dropped { @highest_dropped = lowest }
  @partials = kept
  @was_cut = is_cut
  @turn += 1
  steps
}

// Returns the highest ceiling that there's no room for, and how many that equal it there's room
// for.
fn cut_of(take ceilings: List<F64>, width: Int) -> (F64, Int) {
  claim any ceiling in old ceilings { identical(ceiling, result.0) }

  numbers.sort_floats(edit ceilings)
  lowest = ceilings[ceilings.size - 1 - width]
  (lowest, width - (ceilings.size - ceilings.partition_point(ceiling => ceiling <= lowest)))
}

// Works out the ceilings of some choices for the first `turn` files.
fn set_ceilings(edit partials: [Partial], goal: Goal, turn: Int) {
  claim every i, partial in partials {
    partial.total == (old partials)[i].total and partial.has_ceiling(goal, turn)
  }

  for row in 0..partials.size.ceil_div(lanes) {
    (start, end) = (row * lanes, min((row + 1) * lanes, partials.size))
    var time = [0.0; lanes], bytes = [0.0; lanes]
    for i in start..end {
      time[i - start] = F64(goal.budget.time - partials[i].total.time)
      bytes[i - start] = F64(goal.budget.bytes - partials[i].total.bytes)
    }

    (rests, pairs) = goal.ceilings.of_rest(turn, time, bytes)
    for i in start..end {
      partials[i].ceiling = F64(partials[i].total.saving) + rests[i - start]
      partials[i].pair = pairs[i - start]
    }
  }
}
