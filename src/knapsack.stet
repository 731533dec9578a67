// Picks at most one offer for each file, to save the most within a budget of time and disk.
//
// It takes the files in turn, and keeps each partial choice that nothing beats and whose ceiling is
// above the best known answer. That's exact. But the problem is NP-hard, so when there are too many
// partial choices it keeps the most promising, and reports the highest ceiling that it gave up on.
import ./beam { Beam, Goal, Step }
import ./offer { Offer }
import ./prices { Budget, Ceilings }

pub data Choice {
  picks: List<Int?>,  // for each file, the position of its offer
  saving: i128,
  most_missed: F64,  // No choice saves more than this much more, so 0 means that it's the best.
}

// A quick, narrow pass finds a good answer, which lets the wide pass rule out most of its choices.
const narrow_width = 32
const max_width = 20_000
const max_extensions = 30_000_000  // This keeps the wide pass to a few seconds.

pub fn choose(files: [List<Offer>], budget: Budget) -> Choice {
  offer_count = files.sum(offers => offers.size + 1)
  width = (max_extensions / max(offer_count, 1)).clamp(narrow_width, max_width)
  choose_with_widths(files, budget, [narrow_width, width])
}

fn choose_with_widths(files: [List<Offer>], budget: Budget, widths: [Int]) -> Choice {
  // The large files go first, so that the small ones are left to fill the gaps.
  fitting = files.map(offers => offers.filter(offer => budget.covers(offer)))
  shares = fitting.map(offers => largest_share(offers, budget))
  order = shares.sorted_indexes((a, b) => a > b)
  ordered = order.map(i => fitting[i])
  ceilings = Ceilings.new(ordered, budget)

  var best = Choice { picks: List.filled(files.size, none), saving: 0, most_missed: 0.0 }
  for width in widths {
    best = improve(best, ordered, budget, ceilings, width)
    if best.most_missed == 0.0 { break }
  }

  var picks = List<Int?>.filled(files.size, none)
  for turn, i in order {
    if best.picks[turn] is some(pick) { picks[i] = files[i].find(ordered[turn][pick]) }
  }

  Choice { ..best, picks }
}

fn largest_share(offers: [Offer], budget: Budget) -> F64 {
  var largest = 0.0
  for offer in offers {
    time = F64(offer.time) / F64(max(budget.time, 1))
    largest = max(largest, time + F64(offer.bytes) / F64(max(budget.bytes, 1)))
  }

  largest
}

// Returns a choice that saves more than `known` if it finds one, and otherwise `known`.
fn improve(
  take known: Choice,
  files: [List<Offer>],
  budget: Budget,
  ceilings: Ceilings,
  width: Int,
) -> Choice {
  goal = Goal { budget, ceilings, to_beat: F64(known.saving + 1), width }
  var partials = Beam.new(goal), history = List<List<Step>>()
  for offers in files { history.push(partials.extend(offers, goal)) }

  if partials.best() is some((last, saving)) and saving > known.saving {
    known.picks = picks_to(history, last)
    known.saving = saving
  }

  missed = (partials.highest_dropped - F64(known.saving)).floor()
  Choice { ..known, most_missed: max(missed, 0.0) }
}

// Follows the steps back from the last file's choice to the first's.
fn picks_to(history: [List<Step>], last: Int) -> List<Int?> {
  var picks = List<Int?>(), at = last
  for steps in reverse history {
    picks.push(steps[at].pick())
    at = Int(steps[at].parent)
  }

  picks.reversed()
}
