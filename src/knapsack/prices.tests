import ./exhaustive { Few, Menus }
import ./plain_prices

fn Ceilings.of_one(self, first: Int, budget: Budget) -> F64 {
  @of_rest(first, [F64(budget.time); lanes], [F64(budget.bytes); lanes]).0[lanes - 1]
}

test "a ceiling is never below what can be saved" (menus: Menus, time: Few, bytes: Few) {
  files = exhaustive.offers_of(menus)
  ceilings = Ceilings.new(files, Budget { time: 20, bytes: 12 })
  for first in 0..=files.size {
    expect ceilings.of_one(first, Budget { time, bytes })
      >= F64(exhaustive.best_saving(files[first..], time, bytes))
  }
}

test "a ceiling is tight when the best offers use up the budget" {
  files: List<List<Offer>> = [
    [Offer { time: 10, bytes: 1, saving: 500 }],
    [Offer { time: 1, bytes: 10, saving: 400 }],
    [Offer { time: 10, bytes: 10, saving: 300 }],
    [Offer { time: 11, bytes: 1, saving: 200 }],
  ]
  budget = Budget { time: 11, bytes: 11 }
  expect 900.0 <= Ceilings.new(files, budget).of_one(0, budget) < 900.01
}

test "a ceiling is the plain one, to the last bit" (menus: Menus, time: Few, bytes: Few) {
  files = exhaustive.offers_of(menus)
  ceilings = Ceilings.new(files, Budget { time: 20, bytes: 12 })
  plain = plain_prices.Ceilings.new(files, Budget { time: 20, bytes: 12 })
  for first in 0..=files.size {
    left = Budget { time, bytes }
    expect ceilings.of_one(first, left) == plain.of_rest(first, left)
  }
}
