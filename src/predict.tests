import ./model { Row, Shape }
import ./records

const one_group = Layout { groups: 1, page_size: 512, threshold: 2000 }

// With its header and its key of one byte, the entry takes 11 bytes more than the length.
fn record(hash: u32, length: u32, accesses: u32) -> Record { Record.new(hash, length, accesses, 1) }

test "an entry that just fills its page doesn't overflow, but one more byte does" {
  expect predict([record(0, 493, 5)], one_group)
    == Counts { primary: 1, overflow: 0, separate: 0, reads: 5 }
  expect predict([record(0, 494, 5)], one_group)
    == Counts { primary: 1, overflow: 1, separate: 0, reads: 10 }
}

test "a large record slows those behind it, unless it's stored separately" {
  items = [record(1, 1008, 1), record(2, 50, 100)]
  expect predict(items, one_group) == Counts { primary: 1, overflow: 2, separate: 0, reads: 303 }
  expect predict(items, Layout { ..one_group, threshold: 1007 })
    == Counts { primary: 1, overflow: 0, separate: 2, reads: 103 }
}

test "it agrees with the model" (rows: List<Row>, shape: Shape) {
  items = model.records_of(rows).items()
  expect predict(items, shape.layout()) == model.counts(items, shape.layout())
}

test "each lane agrees with the model" {
  items = model.made_up(1000, 1).items()
  page_size = each(512, 4096)
  threshold = each(0, 200, 1 << 30)
  var group_counts: [Groups; lanes] = [1; lanes]
  for k in 0..lanes { group_counts[k] = 3.pow(k) }

  for k, counts in predict_each(items, group_counts, page_size, threshold) {
    expect counts == model.counts(items, Layout { groups: group_counts[k], page_size, threshold })
  }
}

test "nothing wraps at the limits" {
  var items = List.filled_by(256, i => record(u32(i) << 24, (1 << 30) - 11, 0))
  items[255] = record(255 << 24, (1 << 30) - 11, records.max_accesses)
  tried = Layout { groups: each(1, layout.max_groups), page_size: 512, threshold: each(0, 1 << 30) }
  expect predict(items, tried) == model.counts(items, tried)
}
