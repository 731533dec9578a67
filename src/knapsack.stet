// Picks at most one offer for each file, to save the most within a budget of time and disk.
//
// It takes the files in turn, and keeps each partial choice that nothing beats and whose ceiling is
// above the best known answer. That's exact. But the problem is NP-hard, so when there are too many
// partial choices it keeps the most promising, and reports the highest ceiling that it gave up on.
import ./beam { Beam, Goal, Step }
import ./offer { Offer }
import ./prices { Budget, Ceilings }

pub data Choice {
  picks: List<Int?>,  // for each file, the position of its offer
  saving: i128,
  most_missed: F64,  // No choice saves more than this much more, so 0 means that it's the best.
}

// A quick, narrow pass finds a good answer, which lets the wide pass rule out most of its choices.
const narrow_width = 32
const max_width = 20_000
const max_extensions = 30_000_000  // This keeps the wide pass to a few seconds.

// A search that has had its narrow pass.
pub type Draft {
  files: List<List<Offer>>,
  order: List<Int>,            // the positions of the files, in the order that they're taken
  ordered: List<List<Offer>>,  // in that order, with only the offers that fit the budget
  budget: Budget,
  ceilings: Ceilings,
  best: Choice,  // for `ordered`
}

pub fn Draft.new(
  take files: List<List<Offer>>,
  budget: Budget,
  width: Int = narrow_width,
) -> Draft {
  // The large files go first, so that the small ones are left to fill the gaps.
  fitting = files.map(offers => offers.filter(offer => budget.covers(offer)))
  shares = fitting.map(offers => largest_share(offers, budget))
  order = shares.sorted_indexes((a, b) => a > b)
  ordered = order.map(i => fitting[i])
  ceilings = Ceilings.new(ordered, budget)

  nothing = Choice { picks: List.filled(files.size, none), saving: 0, most_missed: 0.0 }
  best = improve(nothing, ordered, budget, ceilings, width)
  Draft { files, order, ordered, budget, ceilings, best }
}

// Returns the narrow pass's choice, most of which is likely to stand.
pub fn Draft.first_choice(self) -> Choice { @in_given_order(@best) }

pub fn Draft.final_choice(self) -> Choice {
  offer_count = @files.sum(offers => offers.size + 1)
  @choice_at((max_extensions / max(offer_count, 1)).clamp(narrow_width, max_width))
}

fn Draft.choice_at(self, width: Int) -> Choice {
  if @best.most_missed == 0.0 { return @first_choice() }
  @in_given_order(improve(@best, @ordered, @budget, @ceilings, width))
}

fn Draft.in_given_order(self, choice: Choice) -> Choice {
  var picks = List<Int?>.filled(@files.size, none)
  for turn, i in @order {
    if choice.picks[turn] is some(pick) { picks[i] = @files[i].find(@ordered[turn][pick]) }
  }

  Choice { ..choice, picks }
}

fn largest_share(offers: [Offer], budget: Budget) -> F64 {
  var largest = 0.0
  for offer in offers {
    time = F64(offer.time) / F64(max(budget.time, 1))
    largest = max(largest, time + F64(offer.bytes) / F64(max(budget.bytes, 1)))
  }

  largest
}

// Returns a choice that saves more than `known` if it finds one, and otherwise `known`.
fn improve(
  take known: Choice,
  files: [List<Offer>],
  budget: Budget,
  ceilings: Ceilings,
  width: Int,
) -> Choice {
  goal = Goal { budget, ceilings, to_beat: F64(known.saving + 1), width }
  var partials = Beam.new(goal), history = List<List<Step>>()
  for offers in files { history.push(partials.extend(offers, goal)) }

  if partials.best() is some((last, saving)) and saving > known.saving {
    known.picks = picks_to(history, last)
    known.saving = saving
  }

  missed = (partials.highest_dropped - F64(known.saving)).floor()
  Choice { ..known, most_missed: max(missed, 0.0) }
}

// Follows the steps back from the last file's choice to the first's.
fn picks_to(history: [List<Step>], last: Int) -> List<Int?> {
  var picks = List<Int?>(), at = last
  for steps in reverse history {
    picks.push(steps[at].pick())
    at = Int(steps[at].parent)
  }

  picks.reversed()
}
