// Makes the knapsack's choice when some files must have an offer.
//
// Such a file takes at least its least time and its least bytes, whichever offer it gets. So those
// are set aside from the budget, and its offers cost just what they take beyond that. Each also
// earns a bonus that's more than all of the files could save. The knapsack starts from a choice
// that has every bonus, so any that it prefers has them all too.
part proofs/musts

import ./budget { Budget }
import ./choices { all_saved, has_no_way, is_a_way }
import ./feasibility { NoWay }
import ./knapsack { Choice, taken }
import ./offer { FileOffers, Offer, offers_of }
import ./prices

pub type Draft {
  pub readonly files: List<FileOffers>,
  pub readonly budget: Budget,
  bases: List<Offer>,
  solver: knapsack.Solver,
}
  claim are_bases(@bases, @files) and is_recast(@solver.files, @files, @bases)
  claim is_rest(@solver.budget, @budget, @bases) and @solver.saving() >= bonuses_of(@bases)

// Whether the proof of the bound covers this many files, and their savings with the bonuses.
pub spec fn are_modest(files: [FileOffers]) -> Bool {
  most = all_saved(offers_of(files), 0)
  files.size <= 1 << 24
    and most + (most + 1) * files.count(file => file.is_must) <= choices.max_saving
}

// Whether no way that gives an offer to each file that must have one saves more than this choice,
// plus what it says that it may have missed.
pub spec fn owns_up(choice: Choice, files: [FileOffers], budget: Budget) -> Bool {
  if are_modest(files) {
    every other: List<Offer> {
      if is_a_way(other, files, budget) { other.sum(offer => offer.saving) <= choice.upper_bound() }
    }
  }
}

pub fn Draft.new(
  take files: List<FileOffers>,
  budget: Budget,
  width: Int = knapsack.narrow_width,
) -> Draft {
  require budget.time >= 0, budget.bytes >= 0
  claim if succeeds { result.files == old files and result.budget == budget }
  claim if fails :too_costly { has_no_way(old files, budget) }
  claim if fails {
    any file in old files { file.is_must }
  }

  bonus = prices.saving_of_all(files.map(file => file.offers)) + 1
  bases = files.map(file => base_of(file, bonus))
  recast = List.filled_by(files.size, i => beyond(files[i], bases[i]))
  spare = budget_after(bases, budget) else {
    proof bases_have_to_fit(files, bases, budget)
    fail NoWay.too_costly
  }

  proof loses_no_way(files, bases, budget, recast, spare)
  start = feasibility.find_way(recast, spare)
  proof has_every_bonus(start, files, bases, recast, spare)
  solver = knapsack.Solver.new(recast.map(file => file.offers), spare, width, start)
  Draft { files, budget, bases, solver }
}

pub fn Draft.first_choice(self) -> Choice {
  claim result.obeys(@files, @budget)

  @without_bonuses(@solver.first_choice())
}

pub fn Draft.final_choice(self, widest: Int = knapsack.max_width) -> Choice {
  claim result.obeys(@files, @budget) and owns_up(result, @files, @budget)
  claim result.wastes_nothing(offers_of(@files), @budget)

  choice = @solver.final_choice(widest)
  prove every other: List<Offer> {
    if are_modest(@files) and is_a_way(other, @files, @budget) {
      other.sum(offer => offer.saving) + bonuses_of(@bases) <= choice.upper_bound()
    }
  } by {
    stays_modest(@files, @bases, @solver.files)
    is_recast_too(other, @files, @bases, @budget, @solver.files, @solver.budget)
  }

  @without_bonuses(choice)
}

fn Draft.without_bonuses(self, choice: Choice) -> Choice {
  proved require choice.fits(@solver.files, @solver.budget) and choice.saving >= @solver.saving()
  claim result.obeys(@files, @budget)
  claim result.upper_bound() == choice.upper_bound() - bonuses_of(@bases)
  claim if choice.wastes_nothing(@solver.files, @solver.budget) {
    result.wastes_nothing(offers_of(@files), @budget)
  }

  proof picks_every_must(choice.picks, @files, @bases, @solver.files)
  proof adds_up(taken(offers_of(@files), choice.picks), taken(@solver.files, choice.picks), @bases)
  Choice { ..choice, saving: choice.saving + @bases.sum(base => base.saving) }
}

// Returns what's taken off each of a file's offers.
fn base_of(file: FileOffers, bonus: i128) -> Offer {
  if not file.is_must { return Offer {} }
  Offer {
    time: file.offers.map(offer => offer.time).min() else 0,
    bytes: file.offers.map(offer => offer.bytes).min() else 0,
    saving: -bonus,
  }
}

fn beyond(file: FileOffers, base: Offer) -> FileOffers {
  FileOffers { offers: file.offers.map(offer => offer.less(base)), is_must: file.is_must }
}

fn budget_after(costs: [Offer], budget: Budget) -> Budget? {
  proved require every cost in costs { cost.time >= 0 and cost.bytes >= 0 }
  claim if result is some(left) { is_rest(left, budget, costs) } else { are_over(costs, budget) }

  var left = budget
  for cost in costs {
    if not left.covers(cost) { return none }
    left = left.less(cost)
  }

  left
}
