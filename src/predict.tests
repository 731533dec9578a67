import random
import ./record { Record }
import ./census { Census }
import ./layout { Counts }
import ./model { Row, Shape }
import ./plain_search
import ./study { Study }
import ./records

const one_group = Layout { groups: 1, page_size: 512, threshold: 2000 }

// With its header and its key of one byte, the entry takes 11 bytes more than the length.
fn record(hash: u32, length: u32, accesses: u32) -> Record {
  Record { hash, length, accesses, key_size: 1 }
}

fn predict(items: [Record], tried: Layout) -> Counts {
  model.predicted(model.file_of(items), tried)
}

// Checks each layout's counts, today and later, and that no bound on the way was above them.
fn expect_model(file: Study, layouts: [Layout]) {
  items = model.items_of(file.records)
  grown = plain_search.grow(items, file.newcomers.size)
  expected = layouts.map(tried => plain_search.trial_on(items, grown, tried))
  counted =
    Census.new(file.records, file.newcomers, Set.of(layouts.map(tried => tried.threshold)).keys())
  splits = layouts.map(tried => counted.split(tried.page_size, tried.threshold))

  passes = List.filled_by(layouts.size, number => Pass { layout: layouts[number], number })
  finished = file.sweep(passes, (pass, progress) => {
    bound = study.least(counted, splits[pass.number], pass, progress)
    exact = expected[pass.number]
    expect bound.counts.overflow <= exact.counts.overflow
      and bound.counts.separate == exact.counts.separate
      and bound.counts.reads <= exact.counts.reads
      and bound.grown_reads <= exact.grown_reads
    none
  })

  expect finished.map(pass => study.least(counted, splits[pass.number], pass, file.end()))
    == expected
}

test "an entry that just fills its page doesn't overflow, but one more byte does" {
  expect predict([record(0, 493, 5)], one_group)
    == Counts { primary: 1, overflow: 0, separate: 0, reads: 5 }
  expect predict([record(0, 494, 5)], one_group)
    == Counts { primary: 1, overflow: 1, separate: 0, reads: 10 }
}

test "a large record slows those behind it, unless it's stored separately" {
  items = [record(1, 1008, 1), record(2, 50, 100)]
  expect predict(items, one_group) == Counts { primary: 1, overflow: 2, separate: 0, reads: 303 }
  expect predict(items, Layout { ..one_group, threshold: 1007 })
    == Counts { primary: 1, overflow: 0, separate: 2, reads: 103 }
}

test "it agrees with the model" (rows: List<Row>, shape: Shape) {
  items = model.items_of(model.records_of(rows))
  expect predict(items, shape.layout()) == model.counts(items, shape.layout())
}

test "each lane agrees with the model" {
  file = model.study_of(model.made_up(1000, 1), one_group)
  page_size = each(512, 4096)
  threshold = each(0, 200, 1 << 30)
  expect_model(file, List.filled_by(lanes, k => Layout { groups: 3.pow(k), page_size, threshold }))
}

test "it agrees with the model on either side of the floats' limits" (seed: u16) {
  var rng = random.new(seed)
  mask = [u32(0xffff_ffff), 0xc000_0003][rng.below(2)]
  items = List.filled_by(1 + rng.below(60), _ => {
    length = rng.below([600, 100_000, 1_500_000, 5_000_000][rng.below(1 + seed % 4)])
    accesses = rng.below([3, 20_000, 40_000_000][rng.below(1 + seed / 4 % 3)])
    Record {
      hash: u32.wrap(rng.next()) & mask,
      length: u32(length),
      accesses: u32(accesses),
      key_size: 2,
    }
  })

  file = model.study_of(model.file_of(items, 1 + rng.below(40)), one_group, 30)
  expect_model(file, List.filled_by(lanes + 3, _ => Layout {
    groups: 1 + rng.below([1, 4, 100, layout.max_groups][rng.below(4)]),
    page_size: 512 << rng.below(6),
    threshold: [0, 300, 1_000_000, 1 << 30][rng.below(4)],
  }))
}

test "nothing wraps at the limits" {
  var items = List.filled_by(256, i => record(u32(i) << 24, (1 << 30) - 11, 0))
  items[255] = record(255 << 24, (1 << 30) - 11, records.max_accesses)
  tried = Layout { groups: each(1, layout.max_groups), page_size: 512, threshold: each(0, 1 << 30) }
  expect predict(items, tried) == model.counts(items, tried)
}
