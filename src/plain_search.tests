// The plain way to search, which takes every layout through every record with the slow model.
// search.stet has to find exactly the same.
import random
import ./findings { Findings }
import ./knapsack/offer
import ./layout { Groups, Layout, PageSize, Threshold }
import ./model
import ./rebuild { Rebuild, offer_of }
import ./record { Record }
import ./rules { Rules }
import ./study { Study, Trial }
import ./timing { Timing }

// Returns the records and `added` made-up ones, in the order of their hashes.
pub fn grow(items: [Record], added: Size) -> List<Record> {
  var grown = items.list(), rng = random.new(0)
  for i in 0..added {
    sample = items[(2 * i + 1) * items.size / (2 * added)]
    grown.push(Record {
      hash: u32.wrap(rng.next()),
      length: sample.length,
      accesses: 0,
      key_size: sample.key_size,
    })
  }

  grown.sorted_by(record => record.hash)
}

pub fn trial_on(items: [Record], grown: [Record], tried: Layout) -> Trial {
  Trial {
    layout: tried,
    counts: model.counts(items, tried),
    grown_reads: model.counts(grown, tried).reads,
  }
}

pub fn findings(file: Study, timing: Timing, rules: Rules) -> Findings {
  items = model.items_of(file.records)
  grown = grow(items, file.newcomers.size)
  present = trial_on(items, grown, file.present)
  trials = layouts(items, grown, file.present)
    .filter(tried => tried == file.present or is_tested(tried, rules))
    .map(tried => trial_on(items, grown, tried))
  better = trials
    .filter_map(trial => Rebuild.of(timing, present, trial))
    .filter(one => is_within(one, rules))
  Findings { rules, present, tested: trials.size, rebuilds: offer.unbeaten(better, offer_of) }
}

fn is_tested(tried: Layout, rules: Rules) -> Bool {
  if rules.rebuild == :forbidden { return false }
  if rules.page_sizes is some(allowed) { allowed.sizes.has(tried.page_size) } else { true }
}

fn is_within(rebuild: Rebuild, rules: Rules) -> Bool {
  rebuild.bytes() <= (rules.max_size?.bytes else rebuild.bytes())
    and rebuild.time() <= (rules.max_time?.time else rebuild.time())
}

pub fn layouts(items: [Record], grown: [Record], present: Layout) -> List<Layout> {
  var all = List<Layout>()
  for page_size in [512, 1024, 2048, 4096, 8192, 16384] {
    var thresholds: List<Threshold> = [present.threshold], seen = List<Int>()
    for sixteenths in [16, 8, 32, 4, 64, 2, 1] { thresholds.push(page_size * sixteenths / 16) }
    thresholds.push(1 << 30)

    for threshold in thresholds {
      separate = items.count(record => record.length > threshold)
      if seen.has(separate) { continue }
      seen.push(separate)

      ladder = group_ladder(
        page_size,
        bytes_of(items, threshold),
        bytes_of(grown, threshold),
        present.groups,
      )
      for groups in ladder { all.push(Layout { groups, page_size, threshold }) }
    }
  }

  all
}

fn bytes_of(items: [Record], threshold: Threshold) -> Int {
  items.sum(record => {
    10 + Int(record.key_size) + if record.length > threshold { 4 } else { Int(record.length) }
  })
}

fn group_ladder(
  page_size: PageSize,
  bytes: Int,
  grown_bytes: Int,
  present: Groups,
) -> List<Groups> {
  room = F64(page_size - 8)
  fewest = max(F64(bytes) / room / 4.0, 1.0)
  most = max(F64(grown_bytes) / room / 0.15, 1.0)

  var ladder: List<Groups> = [present]
  for step in 0..=30 {
    groups = fewest * (most / fewest).pow(F64(step) / 30.0)
    ladder.push_unique(groups.ceil().to_int_clamped(1, 100_000_000))
  }

  var crowded = bytes.ceil_div(page_size - 8).ceil_div(4).clamp(1, 100_000_000)
  while crowded != 1 {
    crowded -= crowded.ceil_div(3)
    if not ladder.has(crowded) { ladder.push(crowded) }
  }

  ladder
}
