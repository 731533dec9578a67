import random
import ./exhaustive { Menus, expect_fits }
import ./plain_knapsack

type Allowance = Int where 0 <= it <= 30

fn choose(files: [List<Offer>], budget: Budget) -> Choice {
  Solver.new(files.list(), budget).final_choice()
}

fn choose_with_widths(files: [List<Offer>], budget: Budget, widths: [Int; 2]) -> Choice {
  solver = Solver.new(files.list(), budget, widths[0])
  expect_fits(solver.first_choice(), files, budget)
  solver.choice_at(widths[1])
}

fn random_files(seed: Int, count: Size, scale: Int) -> List<List<Offer>> {
  var rng = random.new(seed)
  List.filled_by(count, _ => List.filled_by(3, _ => {
    (time, bytes) = (rng.below(100 * scale), rng.below(100 * scale))

    // A saving that follows its cost makes the choice hard.
    Offer { time, bytes, saving: time + bytes + 1 + rng.below(20 * scale) }
  }))
}

test "it saves as much as trying every choice" (menus: Menus, time: Allowance, bytes: Allowance) {
  files = exhaustive.offers_of(menus)
  choice = choose(files, Budget { time, bytes })
  expect_fits(choice, files, Budget { time, bytes })
  expect choice.saving == exhaustive.best_saving(files, time, bytes)
  expect choice.most_missed == 0.0
}

test "it finds the best of close choices, whatever the size of the numbers" {
  scale = each(1, 1 << 50)
  files = random_files(each(0..10), 8, scale)
  budget = Budget { time: 200 * scale, bytes: 150 * scale }
  choice = choose(files, budget)
  expect_fits(choice, files, budget)
  expect choice.saving == exhaustive.best_saving(files, budget.time, budget.bytes)
}

test "a search that's cut short owns up to all that it missed" {
  var misses = 0
  for seed in 0..30 {
    files = random_files(seed, 7, 1)
    budget = Budget { time: 200, bytes: 150 }
    choice = choose_with_widths(files, budget, [1, 2])
    expect_fits(choice, files, budget)

    missed = exhaustive.best_saving(files, budget.time, budget.bytes) - choice.saving
    expect F64(missed) <= choice.most_missed
    if missed > 0 { misses += 1 }
  }

  expect misses > 0
}

test "it owns up to what it missed where floats can't hold the savings" (seed: u16) {
  // Twenty times the savings are past what the proof covers.
  (scale, times) = (1 << 50, each(1, 20))
  files = random_files(seed, 7, scale)
    .map(offers => offers.map(offer => Offer { ..offer, saving: offer.saving * times }))
  budget = Budget { time: 200 * scale, bytes: 150 * scale }
  choice = choose_with_widths(files, budget, [1, 2])
  missed = exhaustive.best_saving(files, budget.time, budget.bytes) - choice.saving
  expect missed <= choice.most_missed.to_int_clamped()
}

test "two small rebuilds can beat the one that's the best value" {
  files: List<List<Offer>> = [
    [Offer { time: 6, bytes: 1, saving: 70 }],
    [Offer { time: 5, bytes: 1, saving: 50 }],
    [Offer { time: 5, bytes: 1, saving: 50 }],
  ]
  expect choose(files, Budget { time: 10, bytes: Int.max_value() }).picks == [none, 0, 0]
  expect choose(files, Budget { time: 9, bytes: Int.max_value() }).picks == [0, none, none]
  expect choose(files, Budget { time: 10, bytes: 0 }).picks == [none, none, none]
}

test "it makes the plain search's choice, even between equals" (
  menus: Menus,
  time: Allowance,
  bytes: Allowance,
) {
  files = exhaustive.offers_of(menus)
  budget = Budget { time, bytes }
  for widths in [[1, 2], [2, 3], [3, 100]] {
    expect choose_with_widths(files, budget, widths)
      == plain_knapsack.choose_with_widths(files, budget, widths)
  }
}

test "it makes the plain search's choice among many close ones" (seed: u16) {
  var rng = random.new(seed)
  scale = [1, 1, 1000, 1 << 50][rng.below(4)]
  variety = 1 + rng.below(6)  // Files that are alike give many ties.
  kinds = List.filled_by(variety, kind => random_files(seed + kind, 3, scale).flatten())
  files = List.filled_by(12, _ => kinds[rng.below(variety)])
  budget = Budget { time: rng.below(900 * scale), bytes: rng.below(900 * scale) }
  widths = [1 + rng.below(3), 1 + rng.below(80)]
  expect choose_with_widths(files, budget, widths)
    == plain_knapsack.choose_with_widths(files, budget, widths)
}

// Returns each file that could swap its pick for an offer that fits in what the others leave, and
// that saves more, or as much in less time, or as much in the same time and less disk.
fn short_changed(choice: Choice, files: [List<Offer>], budget: Budget) -> List<Int> {
  own = List.filled_by(files.size, i => choice.picks[i].map(at => files[i][at]) else Offer {})
  time_left = budget.time - own.sum(offer => offer.time)
  bytes_left = budget.bytes - own.sum(offer => offer.bytes)
  List.filled_by(files.size, i => i).filter(i => files[i].any(other => {
    other.time <= own[i].time + time_left
      and other.bytes <= own[i].bytes + bytes_left
      and (-other.saving, other.time, other.bytes) < (-own[i].saving, own[i].time, own[i].bytes)
  }))
}

// Each file's last offer saves the most, but is the worst value, so the beam has no room for it.
test "a site with too many choices to try still uses the time that's left" {
  var offers =
    List.filled_by(99, k => Offer { time: 7000 + k, bytes: 900 - k, saving: 70_000 + 9 * k })
  offers.push(Offer { time: 8000, bytes: 900, saving: 71_000 })
  files = List.filled(40, offers)
  budget = Budget { time: 75_000, bytes: 1 << 40 }
  choice = Solver.new(files, budget).final_choice(widest: 100)
  expect short_changed(choice, files, budget) == []
}

// The slower offer leaves more disk, which the small files turn out not to need.
test "of a file's offers that save as much, the quickest that fits is picked" {
  quick = Offer { time: 1, bytes: 5005, saving: 5000 }
  slow = Offer { time: 9, bytes: 5000, saving: 5000 }
  var files: List<List<Offer>> = [[quick, slow]]
  for i in 0..12 {
    files.push([Offer { time: 1, bytes: 10 * (20 + i * i), saving: 20 + i * i }])
  }

  expect choose(files, Budget { time: 1000, bytes: 6205 }).picks[0] == 0
}

test "however short the search is cut, no better offer fits in what's left" (seed: u16) {
  var rng = random.new(seed)
  files = random_files(seed, 1 + rng.below(12), 1)
    .map(offers => offers.map(offer => Offer { ..offer, saving: 1 + offer.saving / 40 }))
  budget = Budget { time: rng.below(600), bytes: rng.below(600) }
  solver = Solver.new(files, budget, 1 + rng.below(3))
  choice = solver.final_choice(widest: 1 + rng.below(5))
  expect_fits(choice, files, budget)
  expect short_changed(choice, files, budget) == []
  expect choice.saving >= solver.first_choice().saving
}
