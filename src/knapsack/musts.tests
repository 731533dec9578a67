import random
import ./exhaustive { Few, Menus }

fn random_files(edit rng: random.Rng, count: Size, scale: Int) -> List<FileOffers> {
  List.filled_by(count, _ => {
    is_must = rng.below(3) == 0
    offers = List.filled_by(3, _ => {
      (time, bytes) = (rng.below(100 * scale), rng.below(100 * scale))

      // A file that must have an offer wouldn't often get one on its merits.
      saving = if is_must { 1 + rng.below(60 * scale) } else { time + bytes + 1 + rng.below(20) }
      Offer { time, bytes, saving }
    })

    FileOffers { offers, is_must }
  })
}

test "it saves as much as trying every choice that obeys" (
  menus: Menus,
  musts: u8,
  time: Few,
  bytes: Few,
) {
  files = exhaustive.files_of(menus, musts)
  budget = Budget { time: 2 * time, bytes: 2 * bytes }
  if exhaustive.best_obeying(files, budget) is some(best) {
    choice = Draft.new(files, budget).final_choice()
    exhaustive.expect_obeys(choice, files, budget)
    expect choice.saving == best and choice.most_missed == 0.0
  } else {
    expect Draft.new(files, budget) fails :too_costly
  }
}

test "a search that's cut short still obeys, and owns up to all that it missed" {
  scale = each(1, 1 << 40, 1 << 54)
  var misses = 0
  for seed in 0..60 {
    var rng = random.new(seed)
    files = random_files(edit rng, 7, scale)
    budget = Budget { time: 200 * scale, bytes: 150 * scale }
    best = exhaustive.best_obeying(files, budget) else continue
    expect Draft.new(files, budget).final_choice().saving == best

    draft = Draft.new(files, budget, 1)
    choice = draft.final_choice(widest: 1 + seed % 2)
    exhaustive.expect_obeys(draft.first_choice(), files, budget)
    exhaustive.expect_obeys(choice, files, budget)
    expect best - choice.saving <= choice.most_missed.to_int_clamped()
    if choice.saving < best { misses += 1 }
  }

  expect misses > 0
}

test "a file that must have an offer gets a modest one, so that another fits" {
  dear = Offer { time: 9, bytes: 1, saving: 20 }
  modest = Offer { time: 4, bytes: 2, saving: 1 }
  files: List<FileOffers> = [
    FileOffers { offers: [Offer { time: 6, bytes: 1, saving: 1000 }], is_must: false },
    FileOffers { offers: [dear, modest], is_must: true },
  ]
  picks =
    [15, 10, 9, 8].map(time => Draft.new(files, Budget { time, bytes: 3 }).final_choice().picks)
  expect picks == [[0, 0], [0, 1], [none, 0], [none, 1]]
}

test "with no musts, it's the knapsack's own choice" (menus: Menus, time: Few, bytes: Few) {
  budget = Budget { time, bytes }
  expect Draft.new(exhaustive.files_of(menus, 0), budget, 1).final_choice(2)
    == knapsack.Solver.new(exhaustive.offers_of(menus), budget, 1).final_choice(2)
}

test "times that add up to more than an Int holds don't fit" {
  file = FileOffers { offers: [Offer { time: 1 << 60, bytes: 1, saving: 1 }], is_must: true }
  expect Draft.new(List.filled(20, file), Budget { time: 1 << 60, bytes: 99 }) fails :too_costly
}
