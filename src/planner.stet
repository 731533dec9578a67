// Chooses a plan by the knapsack. It turns each file's possible rebuilds into offers and the
// allowance into a budget, and then turns the knapsack's choice back into rebuilds.
// knapsack/README.md shows what happens in between.
part proofs/planner

import ./eligibility { is_worthwhile, possible_rebuilds }
import ./findings { Findings, is_matched }
import ./knapsack/budget { Budget }
import ./knapsack/choices
import ./knapsack/knapsack { Choice }
import ./knapsack/musts { Draft }
import ./knapsack/offer { FileOffers, Offer, offers_of, picked }
import ./plan { Allowance, Plan, bytes_of, micros_of, saving_of }
import ./rebuild { Rebuild, offer_of }

// Whether no other rebuilds save more than these, plus what the plan says that it may have missed.
// The others have to fit the allowance and take in each file that must be rebuilt, and each has to
// be worthwhile, and matched by one that was found for its file.
pub spec fn owns_up(tonight: Plan, files: [Findings]) -> Bool {
  if musts.are_modest(files_in(files)) {
    every others: List<Rebuild?> {
      if is_alternative(others, files, tonight.allowance) {
        others.sum(saving_of)
          <= tonight.rebuilds.sum(saving_of) + tonight.most_missed.to_int_clamped(0)
      }
    }
  }
}

// Whether no file was found to have a better possible rebuild that fits in what the others leave.
pub spec fn wastes_nothing(tonight: Plan, files: [Findings]) -> Bool {
  time_left = tonight.allowance.window.micros() - tonight.rebuilds.sum(micros_of)
  bytes_left = tonight.allowance.disk_bytes - tonight.rebuilds.sum(bytes_of)
  tonight.rebuilds.size == files.size and every i, slot in tonight.rebuilds {
    offer_in(slot).is_best_within(offers_in(files)[i], time_left, bytes_left)
  }
}

pub spec fn is_alternative(others: [Rebuild?], files: [Findings], allowance: Allowance) -> Bool {
  others.size == files.size
    and others.sum(micros_of) <= allowance.window.micros()
    and others.sum(bytes_of) <= allowance.disk_bytes
    and every i, slot in others {
      if slot is some(other) {
        is_worthwhile(files[i], other) and is_matched(other, files[i].rebuilds)
      } else {
        not files[i].rules.is_must()
      }
    }
}

pub spec fn has_no_plan(files: [Findings], allowance: Allowance) -> Bool {
  every others: List<Rebuild?> { not is_alternative(others, files, allowance) }
}

fn file_of(file: Findings) -> FileOffers {
  claim never panics

  FileOffers { offers: possible_rebuilds(file).map(offer_of), is_must: file.rules.is_must() }
}

fn budget_of(allowance: Allowance) -> Budget {
  Budget { time: allowance.window.micros(), bytes: allowance.disk_bytes }
}

spec fn files_in(files: [Findings]) -> [FileOffers] { files.map(file_of) }

spec fn offers_in(files: [Findings]) -> [List<Offer>] { offers_of(files_in(files)) }

spec fn offer_in(slot: Rebuild?) -> Offer {
  if slot is some(one) { offer_of(one) } else { Offer {} }
}

// The position of the first file that must be rebuilt, but couldn't be even by itself.
pub data Unfit { at: Int }

// Starts to choose tonight's rebuilds from what was found for each file. It fails if it has no plan
// that rebuilds all that must be.
pub fn draft(files: [Findings], allowance: Allowance) -> Draft {
  claim if succeeds {
    result.files == files_in(files) and result.budget == budget_of(allowance)
  }

  // Unless it says that there were too many choices to tell, it's certain that there's no plan.
  claim if fails Unfit or fails :too_costly { has_no_plan(files, allowance) }
  claim if fails {
    any file in files { file.rules.is_must() }
  }

  prove every others: List<Rebuild?> {
    if is_alternative(others, files, allowance) {
      not choices.has_no_way(files_in(files), budget_of(allowance)) and every file in files {
        if file.rules.is_must() { allowance.covers_any(file) }
      }
    }
  } by {
    alternative_is_a_way(others, files, allowance)
    fits_by_itself(others, files, allowance)
  }

  if files.find_where(file => file.rules.is_must() and not allowance.covers_any(file)) is some(at) {
    fail Unfit { at }
  }

  Draft.new(files.map(file_of), budget_of(allowance))
}

// Makes a plan of one of a draft's choices.
pub fn plan_of(files: [Findings], allowance: Allowance, choice: Choice) -> Plan {
  proved require choice.obeys(files_in(files), budget_of(allowance))
  claim result.rebuilds.sum(saving_of) == choice.saving
    and identical(result.most_missed, choice.most_missed)
  claim if musts.owns_up(choice, files_in(files), budget_of(allowance)) { owns_up(result, files) }
  claim if choice.wastes_nothing(offers_in(files), budget_of(allowance)) {
    wastes_nothing(result, files)
  }

  claim result.allowance == allowance and result.rebuilds.size == files.size
  claim every i, slot in result.rebuilds {
    if slot is some(chosen) {
      files[i].rebuilds.has(chosen) and is_worthwhile(files[i], chosen)
    } else {
      not files[i].rules.is_must()
    }
  }

  spec offers = knapsack.taken(offers_in(files), choice.picks)
  var rebuilds = List<Rebuild?>()
  for i, file in files {
    invariant rebuilds.sum(micros_of) == offers[..i].sum(offer => offer.time)
    invariant rebuilds.sum(bytes_of) == offers[..i].sum(offer => offer.bytes)
    invariant rebuilds.sum(saving_of) == offers[..i].sum(offer => offer.saving)

    possible = possible_rebuilds(file)
    slot = choice.picks[i].map(pick => possible[pick])

    // A pick is a place among the possible rebuilds. Without these steps, the proof is slow.
    prove offers_in(files)[i] == possible.map(offer_of)
    prove offers[i] == picked(offers_in(files)[i], choice.picks[i])
    prove offer_in(slot) == offers[i]
    rebuilds.push(slot)
  }

  prove every i, slot in rebuilds { offer_in(slot) == offers[i] }
  prove every others: List<Rebuild?> {
    if musts.owns_up(choice, files_in(files), budget_of(allowance))
        and musts.are_modest(files_in(files))
        and is_alternative(others, files, allowance) {
      others.sum(saving_of) <= choice.upper_bound()
    }
  } by {
    alternative_is_a_way(others, files, allowance)
  }

  Plan.new(allowance, rebuilds, choice.most_missed)
}
