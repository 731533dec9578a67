// Why a lane, and the integer code beside it, follow the walk in walk.stet.
part of predict

proof fn goes_on(first: Pass, middle: Pass, last: Pass, steps: Stretch, at: Int, end: Int) {
  require middle.has_come(first, steps, 1, at), last.has_come(middle, steps, at, end)
  claim last.has_come(first, steps, 1, end)

  spec items = steps.items
  walk.goes_on(first.at(steps.hash_at(0)), items[0..at - 1], items[at - 1..end - 1], first.layout)
}

proof fn one_more_step(steps: Stretch, run: Run, at: Int, first: Walk, tried: Layout) {
  require run.is_of(steps.items), run.start <= at < run.end

  spec done = steps.items[run.start - 1..at - 1]
  spec more = steps.items[run.start - 1..at]
  spec item = steps.items[at - 1]
  claim first.through(more, tried) == first.through(done, tried).step(item, tried)
  claim most_bytes(more) == most_bytes(done) + 14 + item.key_size + item.length <= run.load
}

spec fn Lane.is_for(self, tried: Layout) -> Bool {
  @groups == tried.groups
    and @widest_gap == u32.max_value() / tried.groups
    and @threshold == tried.threshold
    and identical(@per_byte, floats.per_byte(tried.page_size))
}

spec fn Lane.starts(self, pass: Pass) -> Bool {
  @is_for(pass.layout)
    and identical(@fill, F32(pass.fill))
    and identical(@grown_fill, F32(pass.grown_fill))
}

spec fn Lane.after(self, steps: Stretch, start: Int, end: Int) -> Lane {
  decreases end - start

  if end <= start { return @begin(steps.hash_at(start - 1)) }
  @after(steps, start, end - 1).next(steps.step_at(end - 1))
}

spec fn Counted.has(self, k: LaneNumber, lane: Lane) -> Bool {
  @fill[k] == whole(lane.fill)
    and @grown_fill[k] == whole(lane.grown_fill)
    and @overflow[k] == whole(lane.overflow)
    and @reads[k] == whole(lane.reads)
    and @grown_reads[k] == whole(lane.grown_reads)
}

// Whether a lane that started at `first` has come as far as `now`, whose last hash is this.
spec fn Lane.follows(self, first: Walk, now: Walk, hash: u32, tried: Layout) -> Bool {
  @is_for(tried)
    and @place == hash *% @groups
    and now.group == group_at(hash, tried)
    and now.is_sound()
    and holds(@fill, now.fill)
    and holds(@grown_fill, now.grown_fill)
    and holds(@depth, extra_pages(now.fill, tried.page_size))
    and holds(@overflow, now.overflow - first.overflow)
    and counts(@reads, now.reads - first.reads)
    and counts(@grown_reads, now.grown_reads - first.grown_reads)
    and now.reads - first.reads <= now.grown_reads - first.grown_reads
}

// The place wraps or the gap is too wide, just when the group changes.
proof fn finds_groups(before: u32, hash: u32, tried: Layout) {
  require before <= hash

  spec groups = u32(tried.groups)
  claim (group_at(hash, tried) == group_at(before, tried))
    == (hash *% groups >= before *% groups and hash -% before <= u32.max_value() / tried.groups)
}

proof fn step_has_bytes(item: Item, before: u32, threshold: Int) {
  require floats.are_exact(), 14 + item.key_size + item.length <= floats.max_whole

  spec step = stretch.step_for(item, before)
  spec bytes = if item.length > threshold { step.linked_bytes } else { step.inline_bytes }
  claim holds(bytes, entry_bytes(item, threshold))
  claim holds(bytes * step.weight, if item.is_new { 0 } else { entry_bytes(item, threshold) })

  spec head = F32(item.key_size) + F32(entry_header_bytes)
  floats.add(head, F32(link_bytes), item.key_size + entry_header_bytes, link_bytes)
  floats.weigh(bytes, entry_bytes(item, threshold))
}

proof fn lane_steps(lane: Lane, first: Walk, now: Walk, before: u32, item: Item, tried: Layout) {
  require floats.are_exact(), lane.follows(first, now, before, tried), before <= item.hash
  require now.grown_fill + 14 + item.key_size + item.length <= floats.max_fill
  require now.overflow - first.overflow + now.fill <= floats.max_fill
  claim lane.next(stretch.step_for(item, before))
    .follows(first, now.step(item, tried), item.hash, tried)

  spec step = stretch.step_for(item, before)
  spec next = lane.next(step)
  spec later = now.step(item, tried)
  spec bytes = if item.length > tried.threshold { step.linked_bytes } else { step.inline_bytes }
  spec size = entry_bytes(item, tried.threshold)
  spec pages = extra_pages(now.fill, tried.page_size)
  finds_groups(before, item.hash, tried)
  step_has_bytes(item, before, tried.threshold)
  floats.add(lane.grown_fill, bytes, now.grown_fill, size)
  prove holds(next.fill, later.fill) and holds(next.grown_fill, later.grown_fill)

  floats.add(lane.overflow, 0.0, now.overflow - first.overflow, 0)
  floats.add(lane.overflow, lane.depth, now.overflow - first.overflow, pages)

  spec depth = extra_pages(later.fill, tried.page_size)
  spec grown_depth = extra_pages(later.grown_fill, tried.page_size)
  floats.divide(next.fill, later.fill, tried.page_size)
  floats.multiply_and_add(next.depth, item.accesses, lane.reads, depth, now.reads - first.reads)
  floats.multiply_and_add(
    floats.depth(next.grown_fill, lane.per_byte),
    item.accesses,
    lane.grown_reads,
    grown_depth,
    now.grown_reads - first.grown_reads,
  )
  prove depth <= grown_depth
  prove item.accesses * depth <= item.accesses * grown_depth
}

proof fn lane_runs(lane: Lane, was: Pass, steps: Stretch, run: Run, end: Int) {
  require floats.are_exact(), steps.is_ready(), steps.is_rising(), run.is_of(steps.items)
  require lane.starts(was), 0 <= was.fill <= was.grown_fill <= floats.max_fill - run.load
  require run.start <= end <= run.end
  decreases end - run.start

  spec first = was.at(steps.hash_at(run.start - 1))
  spec done = steps.items[run.start - 1..end - 1]
  spec now = first.through(done, was.layout)
  claim lane.after(steps, run.start, end).follows(first, now, steps.hash_at(end - 1), was.layout)
  claim now.grown_fill <= was.grown_fill + most_bytes(done)
  claim now.overflow - first.overflow + now.fill <= was.fill + most_bytes(done)

  if end == run.start {
    floats.divide(lane.fill, was.fill, was.layout.page_size)
  } else {
    spec earlier = first.through(steps.items[run.start - 1..end - 2], was.layout)
    lane_runs(lane, was, steps, run, end - 1)
    one_more_step(steps, run, end - 1, first, was.layout)
    lane_steps(
      lane.after(steps, run.start, end - 1),
      first,
      earlier,
      steps.hash_at(end - 2),
      steps.items[end - 2],
      was.layout,
    )
  }
}

proof fn lane_is_exact(lane: Lane, was: Pass, pass: Pass, steps: Stretch, run: Run) {
  spec last = lane.after(steps, run.start, run.end)

  require steps.is_ready(), run.is_of(steps.items), lane.starts(was)
  require was.grown_fill + run.load <= floats.max_fill, whole(last.grown_reads) < floats.max_whole
  require pass.layout == was.layout, pass.number == was.number
  require pass.fill == whole(last.fill), pass.grown_fill == whole(last.grown_fill)
  require pass.overflow == was.overflow + whole(last.overflow)
  require pass.reads == was.reads + whole(last.reads)
  require pass.grown_reads == was.grown_reads + whole(last.grown_reads)

  claim pass.has_come(was, steps, run.start, run.end)

  spec first = was.at(steps.hash_at(run.start - 1))
  spec now = first.through(steps.items[run.start - 1..run.end - 1], was.layout)
  if floats.are_exact() and steps.is_rising() and first.is_sound() {
    lane_runs(lane, was, steps, run, run.end)
    floats.convert(last.overflow, now.overflow - first.overflow)
  }
}
