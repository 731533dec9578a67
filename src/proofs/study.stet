// Why a sweep takes each pass through the whole of the grown file.
part of study

// Returns what's left of the grown file after these blocks and newcomers.
spec fn Study.rest(self, blocks: Int, joined: Int) -> [Item] {
  require 0 <= blocks <= @records.blocks.size, 0 <= joined <= @newcomers.size

  merged(items_in(@records.blocks[blocks..]), forecast_items(@newcomers)[joined..])
}

spec fn Study.has_passed(self, done: [Item], progress: Progress, joined: Int) -> Bool {
  0 <= progress.blocks <= @records.blocks.size
    and 0 <= joined <= @newcomers.size
    and @grown() == done + @rest(progress.blocks, joined)
    and progress.hash == (done.last()?.hash else 0)
}

proof fn merges_in_parts(first: [Item], later: [Item], new: [Item], joining: Int) {
  require first.size > 0, are_in_order(first), 0 <= joining <= new.size
  require every i, item in new { (i < joining) == (item.hash < first[first.size - 1].hash) }
  decreases first.size + joining
  claim merged(first + later, new) == merged(first, new[..joining]) + merged(later, new[joining..])

  if joining > 0 and new[0].hash < first[0].hash {
    merges_in_parts(first, later, new[1..], joining - 1)
  } else {
    if first.size > 1 { merges_in_parts(first[1..], later, new, joining) }
  }
}

proof fn merging_keeps_order(today: [Item], new: [Item]) {
  require are_in_order(today), are_in_order(new)
  decreases today.size + new.size
  claim are_in_order(merged(today, new))

  if today.size > 0 {
    if new.is_empty() or today[0].hash <= new[0].hash {
      merging_keeps_order(today[1..], new)
    } else {
      merging_keeps_order(today, new[1..])
    }
  }
}

proof fn merging_keeps_today(today: [Item], new: [Item]) {
  require every item in today { not item.is_new }, every item in new { item.is_new }
  decreases today.size + new.size
  claim today_of(merged(today, new)) == today

  if today.size > 0 {
    merging_keeps_today(today[1..], new)
    if new.size > 0 { merging_keeps_today(today, new[1..]) }
  }
}

proof fn is_grown(file: Study) {
  claim are_grown(file.grown()) and today_of(file.grown()) == file.records.items()

  spec (today, new) = (file.records.items(), forecast_items(file.newcomers))
  merging_keeps_order(today, new)
  merging_keeps_today(today, new)
  counting.merged_keeps_items(today, new)
}

proof fn passes_stretch(
  file: Study,
  done: [Item],
  before: Progress,
  joined_before: Int,
  steps: Stretch,
  after: Progress,
  joined: Int,
) {
  require file.has_passed(done, before, joined_before), steps.is_ready()
  require 0 <= after.blocks <= file.records.blocks.size, 0 <= joined <= file.newcomers.size
  require file.rest(before.blocks, joined_before) == steps.items + file.rest(after.blocks, joined)
  require before.hash == steps.hash_at(0), after.hash == steps.hash_at(steps.items.size)
  claim file.has_passed(done + steps.items, after, joined) and steps.is_rising()

  is_grown(file)
}

proof fn walks_stretch(was: Pass, pass: Pass, done: [Item], steps: Stretch) {
  require pass.has_come(was, steps, 1, steps.items.size + 1), steps.is_rising()
  claim is_same_pass(was, pass)
  claim if floats.are_exact() and was.at(steps.hash_at(0)) == walked(done, was.layout) {
    pass.at(steps.hash_at(steps.items.size)) == walked(done + steps.items, pass.layout)
  }

  walk.goes_on(walk.Walk {}, done, steps.items, was.layout)
}

proof fn is_partway_after(file: Study, done: [Item], progress: Progress, joined: Int, pass: Pass) {
  require file.has_passed(done, progress, joined),
    pass.at(progress.hash) == walked(done, pass.layout)
  claim file.is_partway(pass, progress)

  spec (rest, tried) = (file.rest(progress.blocks, joined), pass.layout)
  spec today = items_in(file.records.blocks[progress.blocks..])
  is_grown(file)
  merging_keeps_today(today, forecast_items(file.newcomers)[joined..])
  record.parts_are_in_order(done, rest, [])

  walk.counts_exactly(file.grown(), tried)
  walk.goes_on(walk.Walk {}, done, rest, tried)
  walk.rest_overflows(pass.at(progress.hash), rest, tried, bytes_of(today, tried.threshold))
}

// The newcomers after the last record slow no access.
proof fn idle_items_add_nothing(items: [Item], idle: [Item], tried: Layout) {
  require every item in idle { item.accesses == 0 }
  decreases idle.size
  claim overflow_reads(items + idle, tried) == overflow_reads(items, tried)

  if idle.size > 0 { idle_items_add_nothing(items, idle[..idle.size - 1], tried) }
}

proof fn is_finished_after(file: Study, done: [Item], progress: Progress, joined: Int, pass: Pass) {
  require file.has_passed(done, progress, joined),
    pass.at(progress.hash) == walked(done, pass.layout)
  require progress.blocks == file.records.blocks.size
  claim file.is_finished(pass)

  spec rest = forecast_items(file.newcomers)[joined..]
  is_grown(file)
  prove file.grown() == done + rest
  prove today_of(rest).is_empty()
  walk.counts_exactly(done, pass.layout)
  idle_items_add_nothing(done, rest, pass.layout)
}

proof fn is_at_least_forced(file: Study, tried: Layout) {
  spec items = file.records.items()
  claim census.forced_overflow(items, tried.page_size, tried.threshold)
    <= overflow_pages(items, tried)
  claim census.forced_reads(items, tried.page_size, tried.threshold)
    <= overflow_reads(items, tried)
    <= overflow_reads(file.grown(), tried)
  claim counting.common_reads(file.grown(), tried.page_size, tried.threshold)
    == counting.common_reads(items, tried.page_size, tried.threshold)

  is_grown(file)
  walk.counts_exactly(file.grown(), tried)
  walk.is_at_least_forced(file.grown(), tried)
}
