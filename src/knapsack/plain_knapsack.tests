// The plain way to search, which makes every extension of every partial choice. knapsack.stet has
// to make the same choice, even between equals, and own up to the same amount.
import ./budget { Budget }
import ./knapsack { Choice }
import ./offer { Offer }
import ./plain_prices { Ceilings }

pub fn choose_with_widths(files: [List<Offer>], budget: Budget, widths: [Int]) -> Choice {
  // The large files go first, so that the small ones are left to fill the gaps.
  fitting = files.map(offers => offers.filter(offer => budget.covers(offer)))
  shares = fitting.map(offers => largest_share(offers, budget))
  order = shares.sorted_indexes((a, b) => a > b)
  ordered = order.map(i => fitting[i])
  ceilings = Ceilings.new(ordered, budget)

  var best = Choice { picks: List.filled(files.size, none), saving: 0, most_missed: 0.0 }
  for width in widths {
    best = improve(best, ordered, budget, ceilings, width)
    if best.most_missed == 0.0 { break }
  }

  var picks = List<Int?>.filled(files.size, none)
  for turn, i in order {
    if best.picks[turn] is some(pick) { picks[i] = files[i].find(ordered[turn][pick]) }
  }

  Choice { ..best, picks }
}

fn largest_share(offers: [Offer], budget: Budget) -> F64 {
  var largest = 0.0
  for offer in offers {
    time = F64(offer.time) / F64(max(budget.time, 1))
    largest = max(largest, time + F64(offer.bytes) / F64(max(budget.bytes, 1)))
  }

  largest
}

// A choice for the files so far. It extends the one at `step.parent` in the list before.
type Partial { total: Offer, ceiling: F64, step: Step }
type Step { parent: Int, pick: Int? }

// Returns a choice that saves more than `known` if it finds one, and otherwise `known`.
fn improve(
  take known: Choice,
  files: [List<Offer>],
  budget: Budget,
  ceilings: Ceilings,
  width: Int,
) -> Choice {
  to_beat = F64(known.saving + 1)
  var partials: List<Partial> = [
    Partial { total: Offer {}, ceiling: 0.0, step: Step { parent: 0, pick: none } },
  ]
  var history = List<List<Step>>(), highest_dropped = 0.0

  for turn, offers in files {
    var next = List<Partial>()
    extend_each(partials, offers, (total, step) => {
      if not budget.covers(total) { return }
      left = Budget { time: budget.time - total.time, bytes: budget.bytes - total.bytes }
      ceiling = F64(total.saving) + ceilings.of_rest(turn + 1, left)
      if ceiling >= to_beat { next.push(Partial { total, ceiling, step }) }
    })

    partials = offer.unbeaten(next, partial => partial.total)
    if partials.size > width {
      partials.sort_by(partial => -partial.ceiling)
      highest_dropped = max(highest_dropped, partials[width].ceiling)
      partials.truncate(width)
    }

    history.push(partials.map(partial => partial.step))
  }

  if partials.find_max_by(partial => partial.total.saving) is some(last)
      and partials[last].total.saving > known.saving {
    known.picks = picks_to(history, last)
    known.saving = partials[last].total.saving
  }

  missed = (highest_dropped - F64(known.saving)).floor()
  Choice { ..known, most_missed: max(missed, 0.0) }
}

// Visits each way to add one of the offers, or none of them, to one of the partial choices.
inline fn extend_each(partials: [Partial], offers: [Offer], visit: fn(Offer, Step)) {
  for parent, partial in partials {
    visit(partial.total, Step { parent, pick: none })
    for pick, offer in offers {
      total = Offer {
        time: partial.total.time + offer.time,
        bytes: partial.total.bytes + offer.bytes,
        saving: partial.total.saving + offer.saving,
      }

      visit(total, Step { parent, pick })
    }
  }
}

// Follows the steps back from the last file's choice to the first's.
fn picks_to(history: [List<Step>], last: Int) -> List<Int?> {
  var picks = List<Int?>(), at = last
  for steps in reverse history {
    picks.push(steps[at].pick)
    at = steps[at].parent
  }

  picks.reversed()
}
