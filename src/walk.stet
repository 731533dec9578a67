// What one pass through a grown file has to keep track of, and why that gives the counts that
// counting.stet defines. Only claims and proofs use this.
import ./census { forced_overflow, forced_reads }
import ./counting { bytes_in, entry_bytes, extra_pages, group_at, overflow_pages, overflow_reads }
import ./layout { Layout, PageSize }
import ./record { Item, are_in_order }

// `fill` is the bytes in the current group, and `overflow` is of the groups before that one.
pub spec data Walk {
  group: Int = 0,
  fill: Int = 0,
  grown_fill: Int = 0,
  overflow: Int = 0,
  reads: Int = 0,
  grown_reads: Int = 0,
}

pub spec fn Walk.is_sound(self) -> Bool { 0 <= @fill <= @grown_fill }

pub spec fn Walk.step(self, item: Item, tried: Layout) -> Walk {
  group = group_at(item.hash, tried)
  bytes = entry_bytes(item, tried.threshold)
  fill = (if group == @group { @fill } else { 0 }) + if item.is_new { 0 } else { bytes }
  grown_fill = (if group == @group { @grown_fill } else { 0 }) + bytes
  Walk {
    group,
    fill,
    grown_fill,
    overflow: @overflow + if group == @group { 0 } else { extra_pages(@fill, tried.page_size) },
    reads: @reads + item.accesses * extra_pages(fill, tried.page_size),
    grown_reads: @grown_reads + item.accesses * extra_pages(grown_fill, tried.page_size),
  }
}

pub spec fn Walk.through(self, items: [Item], tried: Layout) -> Walk {
  claim if @is_sound() { result.is_sound() }
  claim result.overflow >= @overflow
    and result.reads >= @reads
    and result.grown_reads >= @grown_reads
  claim result.group == if items.last() is some(last) { group_at(last.hash, tried) } else { @group }

  last = items.last() else return self
  @through(items[..items.size - 1], tried).step(last, tried)
}

pub spec fn Walk.all_overflow(self, tried: Layout) -> Int {
  @overflow + extra_pages(@fill, tried.page_size)
}

pub spec fn walked(items: [Item], tried: Layout) -> Walk { Walk {}.through(items, tried) }

pub spec fn today_of(items: [Item]) -> [Item] { items.filter(item => not item.is_new) }

// Whether these could be a grown file's records, or the first of them.
pub spec fn are_grown(items: [Item]) -> Bool {
  are_in_order(items) and every item in items { not item.is_new or item.accesses == 0 }
}

pub spec fn bytes_of(items: [Item], threshold: Int) -> Int {
  claim result >= 0

  items.sum(item => entry_bytes(item, threshold))
}

pub proof fn goes_on(start: Walk, first: [Item], then: [Item], tried: Layout) {
  decreases then.size
  claim start.through(first + then, tried) == start.through(first, tried).through(then, tried)

  if then.size > 0 { goes_on(start, first, then[..then.size - 1], tried) }
}

pub proof fn groups_rise(low: u32, high: u32, tried: Layout) {
  require low <= high
  claim group_at(low, tried) <= group_at(high, tried)
}

proof fn later_groups_are_empty(items: [Item], tried: Layout, hash: u32, group: Int) {
  require group_at(hash, tried) < group, every item in items { item.hash <= hash }
  claim bytes_in(items, tried, group) == 0
}

proof fn overflow_of_one_more(items: [Item], item: Item, tried: Layout) {
  spec fill = bytes_in(items, tried, group_at(item.hash, tried))
  claim overflow_pages(items + [item], tried) - overflow_pages(items, tried)
    == extra_pages(fill + entry_bytes(item, tried.threshold), tried.page_size)
      - extra_pages(fill, tried.page_size)

  sum_differs_at(
    range_list(0, tried.groups),
    group_at(item.hash, tried),
    group => extra_pages(bytes_in(items + [item], tried, group), tried.page_size),
    group => extra_pages(bytes_in(items, tried, group), tried.page_size),
  )
}

// A walk from the start has the counts of the records that it has passed.
pub proof fn counts_exactly(items: [Item], tried: Layout) {
  require are_grown(items)
  decreases items.size

  spec walk = walked(items, tried)
  claim walk.fill == bytes_in(today_of(items), tried, walk.group)
  claim walk.grown_fill == bytes_in(items, tried, walk.group)
  claim walk.all_overflow(tried) == overflow_pages(today_of(items), tried)
  claim walk.reads == overflow_reads(today_of(items), tried)
  claim walk.grown_reads == overflow_reads(items, tried)

  if items.last() is some(last) {
    spec before = items[..items.size - 1]
    prove items == before + [last]
    counts_exactly(before, tried)
    if before.last() is some(previous) and group_at(previous.hash, tried) != walk.group {
      groups_rise(previous.hash, last.hash, tried)
      later_groups_are_empty(before, tried, previous.hash, walk.group)
      later_groups_are_empty(today_of(before), tried, previous.hash, walk.group)
    }

    prove today_of(items) == if last.is_new { today_of(before) } else { today_of(before) + [last] }
    overflow_of_one_more(today_of(before), last, tried)
  }
}

proof fn pages_add_up(a: Int, b: Int, page_size: PageSize) {
  require 0 <= a, 0 <= b
  claim extra_pages(a, page_size) + extra_pages(b, page_size) <= extra_pages(a + b, page_size)
  claim extra_pages(a + b, page_size) <= extra_pages(a, page_size) + extra_pages(b, page_size) + 1
}

// A long entry takes its own overflow pages, whatever else is in its group.
pub proof fn is_at_least_forced(items: [Item], tried: Layout) {
  decreases items.size

  spec walk = walked(items, tried)
  claim walk.all_overflow(tried)
    >= forced_overflow(today_of(items), tried.page_size, tried.threshold)
  claim walk.grown_reads
    >= walk.reads
    >= forced_reads(today_of(items), tried.page_size, tried.threshold)

  if items.last() is some(last) {
    spec before = items[..items.size - 1]
    is_at_least_forced(before, tried)
    prove today_of(items) == if last.is_new { today_of(before) } else { today_of(before) + [last] }
    one_step_is_forced(walked(before, tried), last, tried)
  }
}

proof fn one_step_is_forced(walk: Walk, item: Item, tried: Layout) {
  require walk.is_sound()

  spec next = walk.step(item, tried)
  spec forced = if item.is_new or item.length > tried.threshold {
    0
  } else {
    extra_pages(item.length, tried.page_size)
  }

  claim next.all_overflow(tried) >= walk.all_overflow(tried) + forced
  claim next.grown_reads - walk.grown_reads >= next.reads - walk.reads >= item.accesses * forced

  spec earlier = if next.group == walk.group { walk.fill } else { 0 }
  pages_add_up(earlier, next.fill - earlier, tried.page_size)
  pages_add_up(next.fill, next.grown_fill - next.fill, tried.page_size)
  if not item.is_new and item.length <= tried.threshold {
    pages_add_up(item.length, next.fill - earlier - item.length, tried.page_size)
  }
}

// What's left has to go in the current group and the later ones, each of which has one page free.
pub proof fn rest_has_to_fit(start: Walk, items: [Item], tried: Layout) {
  require start.is_sound(), are_in_order(items)
  require every item in items { start.group <= group_at(item.hash, tried) }
  decreases items.size

  spec end = start.through(items, tried)
  spec bytes = start.fill + bytes_of(today_of(items), tried.threshold)
  claim end.all_overflow(tried) >= start.all_overflow(tried)
  claim bytes - end.fill
    <= (end.overflow - start.overflow + end.group - start.group) * (tried.page_size - 8)

  if items.last() is some(last) {
    spec before = items[..items.size - 1]
    spec walk = start.through(before, tried)
    rest_has_to_fit(start, before, tried)
    if before.last() is some(previous) { groups_rise(previous.hash, last.hash, tried) }
    prove today_of(items) == if last.is_new { today_of(before) } else { today_of(before) + [last] }
    one_step_is_forced(walk, last, tried)
    prove walk.fill <= (extra_pages(walk.fill, tried.page_size) + 1) * (tried.page_size - 8)
  }
}

// So these bytes force overflow pages, however they fall among the groups.
pub proof fn rest_overflows(start: Walk, items: [Item], tried: Layout, least_bytes: Int) {
  require start.is_sound(), are_in_order(items), start.group < tried.groups
  require every item in items { start.group <= group_at(item.hash, tried) }
  require least_bytes <= bytes_of(today_of(items), tried.threshold)

  spec overflow = start.through(items, tried).all_overflow(tried)
  claim overflow >= start.all_overflow(tried)
  claim overflow
    >= start.overflow
      + extra_pages(start.fill + least_bytes, tried.page_size)
      - (tried.groups - 1 - start.group)

  spec end = start.through(items, tried)
  rest_has_to_fit(start, items, tried)

  // The bytes fit in the groups that were passed, and the overflow pages that those have.
  spec pages = overflow - start.overflow + end.group - start.group + 1
  prove end.fill <= (extra_pages(end.fill, tried.page_size) + 1) * (tried.page_size - 8)

  // They can't be more than those pages hold.
  prove start.fill + least_bytes <= pages * (tried.page_size - 8)
}
