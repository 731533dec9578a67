// Picks at most one offer for each file, to save the most within a budget of time and disk.
//
// It takes the files in turn, and keeps each partial choice that nothing beats and whose ceiling is
// above the best known answer. That's exact. But the problem is NP-hard, so when there are too many
// partial choices it keeps the most promising, and reports the highest ceiling that it gave up on.
// Last, it gives any file a better offer that fits in what's left of the budget.
part proofs/knapsack

import ./beam { Beam, Goal, Step }
import ./budget { Budget }
import ./choices { all_saved, are_modest, is_a_choice, most_saved }
import ./offer { FileOffers, Offer, offers_of, picked }
import ./prices { Ceilings }

pub data Choice {
  picks: List<Int?>,  // for each file, the position of its offer
  saving: i128,
  most_missed: F64,  // No choice saves more than this much more, so 0 means that it's the best.
}

// Returns the offer that's picked for each file.
pub spec fn taken(files: [List<Offer>], picks: [Int?]) -> [Offer] {
  claim result.size == files.size
  claim every i, offers in files { result[i] == picked(offers, picks.get(i) else none) }

  range_list(0, files.size).map(i => picked(files[i], picks.get(i) else none))
}

// Whether its picks are within the budget, and save what it says.
pub spec fn Choice.fits(self, files: [List<Offer>], budget: Budget) -> Bool {
  offers = taken(files, @picks)
  @picks.size == files.size
    and offers.sum(offer => offer.time) <= budget.time
    and offers.sum(offer => offer.bytes) <= budget.bytes
    and offers.sum(offer => offer.saving) == @saving
}

// Whether it fits, and picks an offer for each file that must have one.
pub spec fn Choice.obeys(self, files: [FileOffers], budget: Budget) -> Bool {
  @fits(offers_of(files), budget) and every i, file in files {
    if file.is_must { @picks[i] is some(at) and 0 <= at < file.offers.size }
  }
}

// Whether it fits, and so does each of its picks by itself.
pub spec fn Choice.is_a_start(self, files: [List<Offer>], budget: Budget) -> Bool {
  @fits(files, budget) and @saving >= 0 and every own in taken(files, @picks) { budget.covers(own) }
}

// Whether no choice at all saves more than this one does, plus what it says that it may have
// missed.
pub spec fn Choice.owns_up(self, files: [List<Offer>], budget: Budget) -> Bool {
  if are_modest(files) {
    every other: List<Offer> {
      if is_a_choice(other, files, budget) { other.sum(offer => offer.saving) <= @upper_bound() }
    }
  }
}

// Whether no file has a better offer that fits in what the other files' picks leave.
pub spec fn Choice.wastes_nothing(self, files: [List<Offer>], budget: Budget) -> Bool {
  offers = taken(files, @picks)
  time_left = budget.time - offers.sum(offer => offer.time)
  bytes_left = budget.bytes - offers.sum(offer => offer.bytes)
  every i, own in offers { own.is_best_within(files[i], time_left, bytes_left) }
}

pub spec fn Choice.upper_bound(self) -> Int { @saving + @most_missed.to_int_clamped(0) }

// A quick, narrow pass finds a good answer, which lets the wide pass rule out most of its choices.
pub const narrow_width = 32
pub const max_width = 20_000
const max_extensions = 30_000_000  // This keeps the wide pass to a few seconds.

// A search that has had its narrow pass.
pub type Solver {
  pub readonly files: List<List<Offer>>,
  order: List<Int>,            // the positions of the files, in the order that they're taken
  ordered: List<List<Offer>>,  // in that order, with only the offers that fit the budget
  pub readonly budget: Budget,
  ceilings: Ceilings,
  best: Choice,  // for `ordered`
}
  claim is_reordering(@ordered, @order, @files, @budget) and @best.fits(@ordered, @budget)
  claim prices.are_within(@ordered, @budget) and are_ceilings(@ceilings, @ordered, @budget)
  claim @best.saving >= 0 and @best.is_near_best(@ordered, @budget)

// Its choices save at least this much.
pub spec fn Solver.saving(self) -> Int { @best.saving }

pub fn Solver.new(
  take files: List<List<Offer>>,
  budget: Budget,
  width: Int = narrow_width,
  start: Choice? = none,
) -> Solver {
  require budget.time >= 0, budget.bytes >= 0
  proved require if start is some(given) { given.is_a_start(files, budget) }
  claim result.files == old files and result.budget == budget
  claim if start is some(given) { result.saving() >= given.saving }

  // The large files go first, so that the small ones are left to fill the gaps.
  fitting = files.map(offers => offers.filter(offer => budget.covers(offer)))
  shares = fitting.map(offers => largest_share(offers, budget))
  order = shares.sorted_indexes((a, b) => a > b)
  ordered = order.map(i => fitting[i])
  prove is_permutation(order, range_list(0, files.size)) by { is_each_once(order) }
  ceilings = Ceilings.new(ordered, budget)

  var known = Choice { picks: List.filled(files.size, none), saving: 0, most_missed: 0.0 }
  if start is some(given) {
    known = in_turn_order(given, files, order, ordered, proof_only(budget))
  }

  best = improve(known, ordered, budget, ceilings, width)
  Solver { files, order, ordered, budget, ceilings, best }
}

// Returns the narrow pass's choice, most of which is likely to stand.
pub fn Solver.first_choice(self) -> Choice {
  claim result.fits(@files, @budget) and result.saving == @saving()

  @in_given_order(@best)
}

pub fn Solver.final_choice(self, widest: Int = max_width) -> Choice {
  claim result.fits(@files, @budget) and result.owns_up(@files, @budget)
  claim result.wastes_nothing(@files, @budget) and result.saving >= @saving()

  offer_count = @files.sum(offers => offers.size + 1)
  width = min(max(max_extensions / max(offer_count, 1), narrow_width), widest)
  topped_up(@choice_at(width), @files, @budget)
}

fn Solver.choice_at(self, width: Int) -> Choice {
  claim result.fits(@files, @budget) and result.owns_up(@files, @budget)
  claim result.saving >= @saving()

  choice = if @best.most_missed == 0.0 {
    @best
  } else {
    improve(@best, @ordered, @budget, @ceilings, width)
  }

  prove every other: List<Offer> {
    if are_modest(@files) and is_a_choice(other, @files, @budget) {
      other.sum(offer => offer.saving) <= choice.upper_bound()
    }
  } by {
    stays_modest(@ordered, @order, @files, @budget)
    order_loses_no_choice(other, @ordered, @order, @files, @budget)
  }

  @in_given_order(choice)
}

fn in_turn_order(
  choice: Choice,
  files: [List<Offer>],
  order: [Int],
  ordered: [List<Offer>],
  budget: ProofOnly<Budget>,
) -> Choice {
  proved require choice.is_a_start(files, budget) and is_reordering(ordered, order, files, budget)
  claim result.fits(ordered, budget) and result.saving == choice.saving

  picks = List<Int?>.filled_by(order.size, turn => {
    i = order[turn]
    ordered[turn].find(files[i][try choice.picks[i]])
  })

  spec (given, reordered) = (taken(files, choice.picks), taken(ordered, picks))
  proof reorders_sum(given, reordered, order, offer => offer.time)
  proof reorders_sum(given, reordered, order, offer => offer.bytes)
  proof reorders_sum(given, reordered, order, offer => offer.saving)
  Choice { ..choice, picks }
}

fn Solver.in_given_order(self, choice: Choice) -> Choice {
  proved require choice.fits(@ordered, @budget)
  claim result.fits(@files, @budget) and result.upper_bound() == choice.upper_bound()
  claim result.saving == choice.saving

  var picks = List<Int?>.filled(@files.size, none)
  for turn, i in @order {
    invariant picks.size == @files.size
      and every later in turn..@order.size { picks[@order[later]] is none }
    invariant have_same_sums(taken(@files, picks), taken(@ordered, choice.picks)[..turn])

    spec before = taken(@files, picks)
    if choice.picks[turn] is some(pick) { picks[i] = @files[i].find(@ordered[turn][pick]) }
    prove taken(@files, picks) == before.with_item_at(i, taken(@ordered, choice.picks)[turn])
  }

  Choice { ..choice, picks }
}

// A beam that was cut may have dropped a better offer that fits in what its choice leaves unused.
// This swaps those in. A swap can free time or disk for an earlier file, so it goes round until
// there are none.
fn topped_up(take choice: Choice, files: [List<Offer>], budget: Budget) -> Choice {
  proved require choice.fits(files, budget)
  claim result.fits(files, budget) and result.wastes_nothing(files, budget)
  claim result.upper_bound() >= (old choice).upper_bound() and result.saving >= old choice.saving

  loop {
    if not choice.swap_in_better(files, budget) { return choice }
  }
}

// Gives each file in turn its first better offer that fits. Returns whether there were any.
fn Choice.swap_in_better(edit self, files: [List<Offer>], budget: Budget) -> Bool {
  proved require @fits(files, budget)
  claim @fits(files, budget) and @upper_bound() >= (old self).upper_bound()
  claim @saving >= old @saving
  claim result or @wastes_nothing(files, budget)

  var own = List.filled_by(files.size, i => @picks[i].map(pick => files[i][pick]) else Offer {})
  var time = own.sum(one => one.time), bytes = own.sum(one => one.bytes), has_swapped = false
  for i, offers in files {
    invariant @picks.size == files.size and own == taken(files, @picks)
    invariant time == own.sum(one => one.time) <= budget.time
    invariant bytes == own.sum(one => one.bytes) <= budget.bytes
    invariant old @saving <= @saving == own.sum(one => one.saving)
    invariant has_swapped or every j in 0..i {
      own[j].is_best_within(files[j], budget.time - time, budget.bytes - bytes)
    }

    was = own[i]
    room = Budget { time: budget.time - time + was.time, bytes: budget.bytes - bytes + was.bytes }
    pick = offers.find_where(other => room.covers(other) and offer.comes_before(other, was))
      else continue
    better = offers[pick]
    @picks[i] = pick
    own[i] = better
    time += better.time - was.time
    bytes += better.bytes - was.bytes
    @saving += better.saving - was.saving
    has_swapped = true
  }

  has_swapped
}

fn largest_share(offers: [Offer], budget: Budget) -> F64 {
  var largest = 0.0
  for offer in offers {
    time = F64(offer.time) / F64(max(budget.time, 1))
    largest = max(largest, time + F64(offer.bytes) / F64(max(budget.bytes, 1)))
  }

  largest
}

// Returns a choice that saves more than `known` if it finds one, and otherwise `known`.
fn improve(
  take known: Choice,
  files: [List<Offer>],
  budget: Budget,
  ceilings: Ceilings,
  width: Int,
) -> Choice {
  proved require known.fits(files, budget) and known.saving >= 0
  proved require prices.are_within(files, budget) and are_ceilings(ceilings, files, budget)
  claim result.fits(files, budget) and result.saving >= old known.saving
  claim result.is_near_best(files, budget)

  goal = Goal { budget, ceilings, to_beat: F64(known.saving + 1), width, files: proof_only(files) }
  spec can_improve = are_modest(files) and known.saving < goal.best()
  proof choices.more_budget_saves_more(
    files,
    0,
    budget.time,
    budget.bytes,
    budget.time,
    budget.bytes,
  )
  prove if can_improve { goal.is_sound() } by { prices.above_rises(known.saving + 1, goal.best()) }
  var partials = Beam.new(goal), history = List<List<Step>>()
  spec var totals = [partials.totals()].list()
  for turn, offers in files {
    invariant partials.turn == turn and if can_improve { partials.accounts_for(goal) }
    invariant history.size == turn and is_history(history, totals, files)
    invariant totals[turn] == partials.totals()
      and every total in partials.totals() { budget.covers(total) }

    history.push(partials.extend(offers, goal))
    spec totals = totals + [partials.totals()]
  }

  if partials.best() is some((last, saving)) and saving > known.saving {
    known.picks = picks_to(history, last, proof_only(totals), proof_only(files))
    known.saving = saving
  }

  prove if can_improve and known.saving < goal.best() { goal.target() <= partials.highest_dropped }
  prove if can_improve and known.saving < goal.best() {
    goal.best() - known.saving
      <= max((partials.highest_dropped - F64(known.saving)).floor(), 0.0).to_int_clamped(0)
  } by {
    prices.rounds_what_was_missed(goal.best(), known.saving, partials.highest_dropped)
  }

  missed = (partials.highest_dropped - F64(known.saving)).floor()
  Choice { ..known, most_missed: max(missed, 0.0) }
}

// Follows the steps back from the last file's choice to the first's.
fn picks_to(
  history: [List<Step>],
  last: Int,
  totals: ProofOnly<List<List<Offer>>>,
  files: ProofOnly<List<List<Offer>>>,
) -> List<Int?> {
  proved require is_history(history, totals, files) and history.size == files.size
  proved require 0 <= last < totals[history.size].size
  claim result.size == files.size
    and have_same_sums(taken(files, result), [totals[history.size][last]])

  var picks = List<Int?>.filled(history.size, none), at = last
  for turn, steps in reverse history {
    invariant picks.size == files.size and 0 <= at < totals[turn].size
    invariant have_same_sums([totals[turn][at]] + taken(files, picks)[turn..], [
      totals[history.size][last],
    ])

    spec later = taken(files, picks)[turn + 1..]
    picks[turn] = steps[at].pick()
    prove taken(files, picks)[turn..] == [picked(files[turn], steps[at].pick())] + later
    at = Int(steps[at].parent)
  }

  picks
}
