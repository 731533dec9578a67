// Why what the knapsack proves of offers holds of rebuilds too.
part of planner

proof fn alternative_is_a_way(others: [Rebuild?], files: [Findings], allowance: Allowance) {
  require is_alternative(others, files, allowance)

  spec offers = others.map(slot => offer_in(slot))
  claim choices.is_a_way(offers, files_in(files), budget_of(allowance))
  claim offers.sum(offer => offer.saving) == others.sum(saving_of)

  prove every i, slot in others { choices.is_on_offer(offers[i], offers_in(files)[i]) } by {
    spec options = choices.options_of(offers_in(files)[i])
    prove options[0] == Offer {}
      and every k, found in possible_rebuilds(files[i]) { options[k + 1] == offer_of(found) }
    if slot is some(other) { prove is_matched(other, possible_rebuilds(files[i])) }
  }
}

proof fn fits_by_itself(others: [Rebuild?], files: [Findings], allowance: Allowance) {
  require is_alternative(others, files, allowance)
  claim every i, slot in others {
    if slot is not none { allowance.covers_any(files[i]) }
  }

  prove every slot in others { micros_of(slot) >= 0 and bytes_of(slot) >= 0 }
}
