// Makes the knapsack's choice when some files must have an offer.
//
// Such a file takes at least its least time and its least bytes, whichever offer it gets. So those
// are set aside from the budget, and its offers cost just what they take beyond that. Each also
// earns a bonus that's more than all of the files could save. The knapsack starts from a choice
// that has every bonus, so any that it prefers has them all too.
import ./knapsack { Choice }
import ./offer { File, Offer }
import ./packing { NoWay }
import ./prices { Budget }

pub type Draft {
  pub readonly files: List<File>,
  pub readonly budget: Budget,
  bonuses: i128,
  search: knapsack.Draft,
}

pub fn Draft.new(
  take files: List<File>,
  budget: Budget,
  width: Int = knapsack.narrow_width,
) -> Draft {
  require budget.time >= 0, budget.bytes >= 0

  bonus = prices.saving_of_all(files.map(file => file.offers)) + 1
  bases = files.map(file => base_of(file, bonus))
  spare = budget_after(bases, budget) else fail NoWay.too_costly
  recast = List.filled_by(files.size, i => beyond(files[i], bases[i]))
  start = packing.find_way(recast, spare)
  search = knapsack.Draft.new(recast.map(file => file.offers), spare, width, start)
  Draft { files, budget, bonuses: -bases.sum(base => base.saving), search }
}

pub fn Draft.first_choice(self) -> Choice { @without_bonuses(@search.first_choice()) }

pub fn Draft.final_choice(self, widest: Int = knapsack.max_width) -> Choice {
  @without_bonuses(@search.final_choice(widest))
}

fn Draft.without_bonuses(self, take choice: Choice) -> Choice {
  Choice { ..choice, saving: choice.saving - @bonuses }
}

// Returns what's taken off each of a file's offers.
fn base_of(file: File, bonus: i128) -> Offer {
  if not file.is_must { return Offer {} }
  Offer {
    time: file.offers.map(offer => offer.time).min() else 0,
    bytes: file.offers.map(offer => offer.bytes).min() else 0,
    saving: -bonus,
  }
}

fn beyond(file: File, base: Offer) -> File {
  File { offers: file.offers.map(offer => offer.less(base)), is_must: file.is_must }
}

fn budget_after(costs: [Offer], budget: Budget) -> Budget? {
  var left = budget
  for cost in costs {
    if not left.covers(cost) { return none }
    left = left.less(cost)
  }

  left
}
