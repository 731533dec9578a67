// Why the knapsack's choice among the recast offers is the one that's wanted.
part of musts

spec fn are_bases(bases: [Offer], files: [FileOffers]) -> Bool {
  bases.size == files.size and every i, file in files {
    base = bases[i]
    if file.is_must {
      base.saving == -1 - all_saved(offers_of(files), 0)
        and base.time >= 0
        and base.bytes >= 0
        and every own in file.offers { base.time <= own.time and base.bytes <= own.bytes }
    } else {
      base == Offer {}
    }
  }
}

spec fn bonuses_of(bases: [Offer]) -> Int { -bases.sum(base => base.saving) }

spec fn is_recast(recast: [List<Offer>], files: [FileOffers], bases: [Offer]) -> Bool {
  recast.size == files.size and bases.size == files.size and every i, file in files {
    recast[i].size == file.offers.size
      and every k, own in file.offers { own.is_sum_of(recast[i][k], bases[i]) }
  }
}

spec fn are_recast(recast: [FileOffers], files: [FileOffers], bases: [Offer]) -> Bool {
  is_recast(offers_of(recast), files, bases)
    and every i, file in files { recast[i].is_must == file.is_must }
}

spec fn is_rest(left: Budget, budget: Budget, costs: [Offer]) -> Bool {
  left.time == budget.time - costs.sum(cost => cost.time)
    and left.bytes == budget.bytes - costs.sum(cost => cost.bytes)
}

spec fn are_over(costs: [Offer], budget: Budget) -> Bool {
  costs.sum(cost => cost.time) > budget.time or costs.sum(cost => cost.bytes) > budget.bytes
}

proof fn adds_up(wholes: [Offer], parts: [Offer], bases: [Offer]) {
  require parts.size == wholes.size, bases.size == wholes.size
  require every i, whole in wholes { whole.is_sum_of(parts[i], bases[i]) }
  decreases wholes.size
  claim wholes.sum(one => one.time) == parts.sum(one => one.time) + bases.sum(one => one.time)
  claim wholes.sum(one => one.bytes) == parts.sum(one => one.bytes) + bases.sum(one => one.bytes)
  claim wholes.sum(one => one.saving) == parts.sum(one => one.saving) + bases.sum(one => one.saving)

  if wholes.size > 0 { adds_up(wholes[1..], parts[1..], bases[1..]) }
}

proof fn sums_keep_order(better: [Offer], worse: [Offer]) {
  require better.size == worse.size, every i, own in better { own.is_no_worse_than(worse[i]) }
  decreases better.size
  claim better.sum(one => one.time) <= worse.sum(one => one.time)
  claim better.sum(one => one.bytes) <= worse.sum(one => one.bytes)
  claim better.sum(one => one.saving) >= worse.sum(one => one.saving)

  if better.size > 0 { sums_keep_order(better[1..], worse[1..]) }
}

// Returns each file's first offer that's no worse than the chosen one, if it has one.
spec fn picks_for(chosen: [Offer], files: [FileOffers]) -> [Int?] {
  require chosen.size == files.size
  claim result.size == files.size and every i, file in files {
    result[i] == file.offers.find_where(own => own.is_no_worse_than(chosen[i]))
  }

  range_list(0, files.size)
    .map(i => files[i].offers.find_where(own => own.is_no_worse_than(chosen[i])))
}

// Each way is matched by a choice among the recast offers.
proof fn is_recast_too(
  chosen: [Offer],
  files: [FileOffers],
  bases: [Offer],
  budget: Budget,
  recast: [List<Offer>],
  spare: Budget,
) {
  require is_a_way(chosen, files, budget), are_bases(bases, files)
  require is_recast(recast, files, bases), is_rest(spare, budget, bases)

  spec picks = picks_for(chosen, files)
  spec (own, matched) = (taken(offers_of(files), picks), taken(recast, picks))
  claim choices.is_a_choice(matched, recast, spare)
  claim every i, file in files {
    if file.is_must { recast[i].has(matched[i]) }
  }

  claim chosen.sum(one => one.saving) + bonuses_of(bases) <= matched.sum(one => one.saving)

  sums_keep_order(own, chosen)
  adds_up(own, matched, bases)
  prove every i, one in matched { choices.is_on_offer(one, recast[i]) } by {
    prove choices.options_of(recast[i]).has(one)
  }
}

proof fn loses_no_way(
  files: [FileOffers],
  bases: [Offer],
  budget: Budget,
  recast: [FileOffers],
  spare: Budget,
) {
  require are_bases(bases, files), are_recast(recast, files, bases), is_rest(spare, budget, bases)
  claim if has_no_way(recast, spare) { has_no_way(files, budget) }

  prove every chosen: List<Offer> {
    if is_a_way(chosen, files, budget) { not has_no_way(recast, spare) }
  } by {
    is_recast_too(chosen, files, bases, budget, offers_of(recast), spare)
    prove is_a_way(taken(offers_of(recast), picks_for(chosen, files)), recast, spare)
  }
}

proof fn bases_have_to_fit(files: [FileOffers], bases: [Offer], budget: Budget) {
  require are_bases(bases, files), are_over(bases, budget)
  claim has_no_way(files, budget)

  prove every chosen: List<Offer> {
    if is_a_way(chosen, files, budget) { not are_over(bases, budget) }
  } by {
    prove every i, base in bases {
      base.time <= chosen[i].time and base.bytes <= chosen[i].bytes
    }
  }
}

proof fn has_every_bonus(
  way: Choice,
  files: [FileOffers],
  bases: [Offer],
  recast: [FileOffers],
  spare: Budget,
) {
  require are_bases(bases, files), are_recast(recast, files, bases), way.obeys(recast, spare)
  claim way.saving >= bonuses_of(bases)

  spec own = taken(offers_of(files), way.picks)
  adds_up(own, taken(offers_of(recast), way.picks), bases)
  prove every one in own { one.saving >= 0 }
}

// Without one of the bonuses, a choice would save less than they come to.
proof fn picks_every_must(
  picks: [Int?],
  files: [FileOffers],
  bases: [Offer],
  recast: [List<Offer>],
) {
  require are_bases(bases, files), is_recast(recast, files, bases), picks.size == files.size

  spec chosen = taken(recast, picks)

  require chosen.sum(one => one.saving) >= bonuses_of(bases)

  claim every i, file in files {
    if file.is_must { picks[i] is some(at) and 0 <= at < file.offers.size }
  }

  prove every i in 0..files.size {
    chosen[i].saving + bases[i].saving >= -all_saved(offers_of(files), 0)
  } by {
    is_within_all_saved(chosen, bases, offers_of(files), 0, i)
  }
}

// The other files can make up for no more than all that they could save.
proof fn is_within_all_saved(
  chosen: [Offer],
  bases: [Offer],
  files: [List<Offer>],
  first: Int,
  at: Int,
) {
  require chosen.size == files.size,
    bases.size == files.size,
    0 <= first <= files.size,
    0 <= at < files.size
  require every i, offers in files {
    chosen[i].saving + bases[i].saving <= choices.greatest_saving(offers)
  }

  decreases files.size - first
  claim chosen[first..].sum(one => one.saving) + bases[first..].sum(one => one.saving)
    <= all_saved(files, first) + if at >= first { chosen[at].saving + bases[at].saving } else { 0 }

  if first < files.size { is_within_all_saved(chosen, bases, files, first + 1, at) }
}

proof fn stays_modest(files: [FileOffers], bases: [Offer], recast: [List<Offer>]) {
  require are_bases(bases, files), is_recast(recast, files, bases), are_modest(files)
  claim choices.are_modest(recast)

  gains_the_bonuses(files, bases, recast, 0)
}

proof fn gains_the_bonuses(files: [FileOffers], bases: [Offer], recast: [List<Offer>], first: Int) {
  require are_bases(bases, files), is_recast(recast, files, bases), 0 <= first <= files.size
  decreases files.size - first

  spec bonus = all_saved(offers_of(files), 0) + 1
  claim all_saved(recast, first)
    <= all_saved(offers_of(files), first) + bonus * files[first..].count(file => file.is_must)

  if first < files.size { gains_the_bonuses(files, bases, recast, first + 1) }
}
