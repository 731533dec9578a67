// What the knapsack's proof says of its files and its history.
part of knapsack

spec fn have_same_sums(a: [Offer], b: [Offer]) -> Bool {
  a.sum(offer => offer.time) == b.sum(offer => offer.time)
    and a.sum(offer => offer.bytes) == b.sum(offer => offer.bytes)
    and a.sum(offer => offer.saving) == b.sum(offer => offer.saving)
}

// Whether `ordered` has each file once, with just those of its offers that fit the budget.
spec fn is_reordering(
  ordered: [List<Offer>],
  order: [Int],
  files: [List<Offer>],
  budget: Budget,
) -> Bool {
  order.size == files.size and ordered.size == files.size and every turn, i in order {
    0 <= i < files.size
      and ordered[turn] == files[i].filter(offer => budget.covers(offer))
      and every earlier in 0..turn { order[earlier] != i }
  }
}

// `totals` has the beam's totals before the first turn, and after each.
spec fn is_history(history: [List<Step>], totals: [List<Offer>], files: [List<Offer>]) -> Bool {
  history.size <= files.size
    and totals.size == history.size + 1
    and totals[0] == [Offer {}]
    and every turn, steps in history {
      steps.size == totals[turn + 1].size and every i, step in steps {
        step.leads_to(totals[turn + 1][i], totals[turn], files[turn])
      }
    }
}
