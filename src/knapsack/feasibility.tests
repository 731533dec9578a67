import random
import ./exhaustive { Few, Menus }

fn outcome(files: [FileOffers], budget: Budget, most_totals: Int = max_totals) -> NoWay? {
  way = find_way(files, budget, most_totals) catch e { return e }
  exhaustive.expect_obeys(way, files, budget)
  none
}

// Each file's offers trade time for bytes, so that nearly every choice is the cheapest for its
// time.
fn trading_files(edit rng: random.Rng, count: Size, scale: Int) -> List<FileOffers> {
  List.filled_by(count, _ => {
    offers = List.filled_by(3, _ => {
      time = rng.below(scale)
      Offer { time, bytes: scale - time + rng.below(3), saving: 1 }
    })

    FileOffers { offers, is_must: true }
  })
}

test "it finds a way just if there is one" (menus: Menus, musts: u8, time: Few, bytes: Few) {
  files = exhaustive.files_of(menus, musts)
  budget = Budget { time: 2 * time, bytes: 2 * bytes }
  fits = exhaustive.best_obeying(files, budget) is not none
  expect outcome(files, budget) == if fits { none } else { :too_costly }
}

test "with little room it may be unsure, but it's never wrong" {
  var seen = List<NoWay?>()
  for seed in 0..300 {
    var rng = random.new(seed)
    files = trading_files(edit rng, 6, 100)
    time = 200 + rng.below(200)
    budget = Budget { time, bytes: 570 - time + rng.below(80) }
    fits = exhaustive.best_obeying(files, budget) is not none
    expect outcome(files, budget) == if fits { none } else { :too_costly }

    cramped = outcome(files, budget, 6 * (1 + rng.below(30)))
    expect not (fits and cramped == :too_costly)
    seen.push_unique(cramped)
  }

  expect seen.size == 3
}

test "the quickest offers are found if they fit, and so are the smallest" (seed: u16) {
  var rng = random.new(seed)
  files = trading_files(edit rng, 1 + rng.below(40), 8)
  quickest = files.map(file => file.offers.sorted_by(one => (one.time, one.bytes))[0])
  smallest = files.map(file => file.offers.sorted_by(one => (one.bytes, one.time))[0])
  for way in [quickest, smallest] {
    budget = Budget { time: way.sum(one => one.time), bytes: way.sum(one => one.bytes) }
    expect outcome(files, budget, 1) is none
  }
}

test "of far too many choices, only a near thing is left unsettled" {
  var rng = random.new(1)
  files = trading_files(edit rng, 30, 1_000_000)
  with_bytes = [14_000_000, 15_000_000, 16_000_000].map(bytes => {
    outcome(files, Budget { time: 15_000_000, bytes }, 30_000)
  })

  expect with_bytes == [:too_costly, :too_many_choices, none]
}
