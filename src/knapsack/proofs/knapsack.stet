// What the knapsack's proof says of its files and its history.
part of knapsack

spec fn have_same_sums(a: [Offer], b: [Offer]) -> Bool {
  a.sum(offer => offer.time) == b.sum(offer => offer.time)
    and a.sum(offer => offer.bytes) == b.sum(offer => offer.bytes)
    and a.sum(offer => offer.saving) == b.sum(offer => offer.saving)
}

// Whether `ordered` has each file once, with just those of its offers that fit the budget.
spec fn is_reordering(
  ordered: [List<Offer>],
  order: [Int],
  files: [List<Offer>],
  budget: Budget,
) -> Bool {
  is_permutation(order, range_list(0, files.size))
    and order.size == files.size
    and ordered.size == files.size
    and every turn, i in order {
      0 <= i < files.size
        and ordered[turn] == files[i].filter(offer => budget.covers(offer))
        and every earlier in 0..turn { order[earlier] != i }
    }
}

// `totals` has the beam's totals before the first turn, and after each.
spec fn is_history(history: [List<Step>], totals: [List<Offer>], files: [List<Offer>]) -> Bool {
  history.size <= files.size
    and totals.size == history.size + 1
    and totals[0] == [Offer {}]
    and every turn, steps in history {
      steps.size == totals[turn + 1].size and every i, step in steps {
        step.leads_to(totals[turn + 1][i], totals[turn], files[turn])
      }
    }
}

spec fn are_ceilings(ceilings: Ceilings, files: [List<Offer>], budget: Budget) -> Bool {
  if are_modest(files) and all_saved(files, 0) >= 1 { ceilings.are_for(files, budget) }
}

spec fn Choice.is_near_best(self, files: [List<Offer>], budget: Budget) -> Bool {
  if are_modest(files) {
    most_saved(files, 0, budget.time, budget.bytes) <= @upper_bound()
  }
}

proof fn is_each_once(order: [Int]) {
  require every i in order { 0 <= i < order.size }, every i in 0..order.size { order.has(i) }
  require every j in 0..order.size {
    every i in 0..j { order[i] != order[j] }
  }

  claim is_permutation(order, range_list(0, order.size))

  prove every i in 0..order.size {
    order.count_of(i) == 1 and range_list(0, order.size).count_of(i) == 1
  }
}

proof fn reorders_sum<T: Exact>(items: [T], reordered: [T], order: [Int], f: fn(T) -> Int) {
  require is_permutation(order, range_list(0, items.size)),
    reordered.size == order.size == items.size
  require every turn, i in order { 0 <= i < items.size and reordered[turn] == items[i] }
  claim reordered.sum(f) == items.sum(f)

  permutation_sum(order, range_list(0, items.size), i => if items.get(i) is some(item) {
    f(item)
  } else {
    0
  })

  prove every n in 0..=items.size {
    order[..n].sum(i => if items.get(i) is some(item) { f(item) } else { 0 })
      == reordered[..n].sum(f)
  }

  prove every n in 0..=items.size {
    range_list(0, n).sum(i => if items.get(i) is some(item) { f(item) } else { 0 })
      == items[..n].sum(f)
  }
}

proof fn stays_modest(ordered: [List<Offer>], order: [Int], files: [List<Offer>], budget: Budget) {
  require is_reordering(ordered, order, files, budget), are_modest(files)
  claim are_modest(ordered)

  spec whole = order.map(i => files.get(i) else [])
  choices.all_saved_is_a_sum(files, 0)
  reorders_sum(files, whole, order, offers => choices.greatest_saving(offers))
  prove every turn, offers in ordered {
    choices.greatest_saving(offers) <= choices.greatest_saving(whole[turn])
  }

  prove every n in 0..=files.size {
    ordered[..n].sum(offers => choices.greatest_saving(offers))
      <= whole[..n].sum(offers => choices.greatest_saving(offers))
  }
}

proof fn order_loses_no_choice(
  chosen: [Offer],
  ordered: [List<Offer>],
  order: [Int],
  files: [List<Offer>],
  budget: Budget,
) {
  require is_reordering(ordered, order, files, budget), is_a_choice(chosen, files, budget)
  claim chosen.sum(offer => offer.saving) <= most_saved(ordered, 0, budget.time, budget.bytes)

  spec reordered = order.map(i => chosen.get(i) else Offer {})
  prove every i, offer in chosen { budget.covers(offer) } by {
    sum_without(chosen, i, one => one.time)
    sum_without(chosen, i, one => one.bytes)
  }

  prove every turn, offer in reordered { choices.is_on_offer(offer, ordered[turn]) } by {
    is_still_on_offer(offer, files[order[turn]], budget)
  }

  choices.no_choice_saves_more(reordered, ordered, 0, budget.time, budget.bytes)
}

proof fn is_still_on_offer(offer: Offer, offers: [Offer], budget: Budget) {
  require choices.is_on_offer(offer, offers), budget.covers(offer)

  spec fitting = offers.filter(one => budget.covers(one))
  claim choices.is_on_offer(offer, fitting)
}
