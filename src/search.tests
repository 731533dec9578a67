import random
import ./byte_count { ByteCount }
import ./drive { Drive }
import ./model { study_of }
import ./plain_search
import ./record { Record }
import ./records
import ./rules { PageSizes, TimeLimit }

const defaults = Timing { drive: Drive { seek: 8ms, bytes_per_second: 4 << 20 }, changeover: 0s }

test "every layout that's tested has the model's counts, today and later" {
  present = Layout { groups: 7, page_size: 1024, threshold: 800 }
  file = study_of(model.made_up(40, 1), present, each(0, 20))
  items = model.items_of(file.records)
  grown = plain_search.grow(items, file.newcomers.size)

  field = Field.new(file, Rules {})
  (likely, unlikely) = field.passes(defaults, present)
  passes = file.sweep(likely + unlikely, (_, _) => none).sorted_by(pass => pass.number)
  trials = passes.map(pass => field.least(pass, file.end()))
  expect Set.of(trials.map(trial => trial.layout)).size == trials.size > 500
  expect trials.map(trial => trial.layout) == plain_search.layouts(items, grown, present)
  for trial in trials {
    expect trial == plain_search.trial_on(items, grown, trial.layout)
  }
}

fn random_case(edit rng: random.Rng, grows: Bool) -> (Study, Timing) {
  usual = [20, 300, 3000][rng.below(3)]
  items = List.filled_by(rng.below(50), _ => {
    length = rng.below(usual) * if rng.below(10) == 0 { 40 } else { 1 }
    Record {
      hash: u32.wrap(rng.next()),
      length: u32(length),
      accesses: u32(500 / (1 + rng.below(600))),
      key_size: 9,
    }
  })

  present = Layout {
    groups: 1 + rng.below(9),
    page_size: 512 << rng.below(6),
    threshold: rng.below(4000),
  }

  file = study_of(model.file_of(items, 1 + rng.below(9)), present, if grows { 10 } else { 0 })
  drive = Drive { seek: rng.below(3) * 4ms, bytes_per_second: 1 << [10, 22, 40][rng.below(3)] }
  (file, Timing { drive, changeover: [0s, 1us, 45s, 1h][rng.below(4)] })
}

test "giving up on layouts loses nothing that the plain search finds" (seed: u16) {
  var rng = random.new(seed)
  (file, timing) = random_case(edit rng, seed % 3 != 0)
  expect search(file, timing, Rules {}) == plain_search.findings(file, timing, Rules {})
}

test "it finds what the plain search does within any rules" (seed: u16) {
  var rng = random.new(seed)
  (file, timing) = random_case(edit rng, seed % 3 != 0)
  var rules = Rules {}
  if rng.below(3) > 0 {
    rules.page_sizes = PageSizes {
      sizes: List.filled_by(1 + rng.below(4), _ => 512 << rng.below(6)),
    }
  }

  // Each limit is just at, or just under, what one of the unbeaten rebuilds takes.
  free = search(file, timing, rules).rebuilds
  if rng.below(3) > 0 and rng.choice(free) is some(edge) {
    rules.max_size = ByteCount { bytes: edge.bytes() - rng.below(2) }
  }

  if rng.below(3) > 0 and rng.choice(free) is some(edge) {
    rules.max_time = TimeLimit { time: edge.time() - rng.below(2) * 1us }
  }

  if rng.below(10) == 0 { rules.rebuild = :forbidden }
  expect search(file, timing, rules) == plain_search.findings(file, timing, rules)
}

// Returns the tested counts up to `most`, for entries of these bytes in pages that hold 504.
fn counts_up_to(most: Int, bytes: Int, present: Groups) -> List<Groups> {
  split = Split { page_size: 512, threshold: 0, rank: 0, bytes, grown_bytes: bytes }
  group_ladder(512, split, present).filter(groups => groups <= most).sorted()
}

test "the crowded counts go down by thirds from where the range begins, and each comes once" {
  expect counts_up_to(20, each(76 * 504 + 1, 80 * 504), each(1, 8, 20, 99))
    == [1, 2, 3, 5, 8, 13, 20]
  expect counts_up_to(19, 76 * 504, 7) == [1, 2, 3, 5, 7, 8, 12, 19]
  expect counts_up_to(max_groups, each(0, 50), 7) == [1, 7]
  expect counts_up_to(max_groups, records.max_bytes, 1).last_items(3)
    == [44_444_444, 66_666_666, max_groups]
}

test "any number of groups that the entries would fill is near one that's tested" (seed: u16) {
  var rng = random.new(seed)
  longest = [300, 3000, 40_000][rng.below(3)]
  items = List.filled_by(1 + rng.below(50), _ => Record {
    hash: u32.wrap(rng.next()),
    length: u32(rng.below(longest)),
    accesses: 1,
    key_size: 9,
  })

  present = Layout { groups: 1 + rng.below(9), page_size: 512, threshold: rng.below(longest) }
  field =
    Field.new(study_of(model.file_of(items), present, if seed % 3 == 0 { 0 } else { 10 }), Rules {})
  for split in field.splits {
    tested = field.guesses
      .map(guess => guess.layout)
      .filter(tried => tried.page_size == split.page_size and tried.threshold == split.threshold)
    for wanted in 1..=split.bytes.ceil_div(split.page_size - 8) {
      expect tested.any(tried => tried.groups <= wanted <= tried.groups * 3 / 2)
    }
  }
}

test "a crowded file is brought close to one read for each access" {
  file = study_of(model.made_up(400, 1), Layout { groups: 3, page_size: 2048, threshold: 1600 })
  best = search(file, defaults, Rules {}).rebuilds[0].after
  expect search(file, defaults, Rules {}).present.counts.reads > 5 * file.records.accesses
  expect best.counts.reads < file.records.accesses * 11 / 10
}

test "a file that can't be bettered gets no rebuild" {
  present = Layout { groups: 1, page_size: 512, threshold: 400 }
  rows = each("", "a,10,5\nb,10,5\n", "idle,100000,0\n")
  file = study_of(model.parse("key,length,accesses\n{rows}"), present)
  expect search(file, defaults, Rules {}).rebuilds.is_empty()
}

test "a file that's fine today is enlarged for its growth" {
  present = Layout { groups: 1, page_size: 512, threshold: 400 }
  file = study_of(model.parse("key,length,accesses\na,200,5\nb,200,5\n"), present, 100)
  best = search(file, defaults, Rules {}).rebuilds[0].after
  expect best.grown_reads == 10 < search(file, defaults, Rules {}).present.grown_reads
}
