// What a layout's pages and reads are, by the format in layout.stet and the rules in README.md.
//
// Only claims use these definitions. They share no code and no constant with the predictor, which
// is proved to agree with them. The items are in the order of their hashes.
import ./layout { Counts, Layout, PageSize }
import ./record { Item }

pub spec fn are_counts(counts: Counts, items: [Item], tried: Layout) -> Bool {
  counts.primary == tried.groups
    and counts.overflow == overflow_pages(items, tried)
    and counts.separate == separate_pages(items, tried.page_size, tried.threshold)
    and counts.reads == reads(items, tried)
}

// Returns the pages that these bytes take after their first. A page has a header of 8 bytes.
pub spec fn extra_pages(bytes: Int, page_size: PageSize) -> Int {
  claim result >= 0

  max(bytes - 1, 0) / (page_size - 8)
}

pub spec fn entry_bytes(item: Item, threshold: Int) -> Int {
  claim result >= 10

  4 + 4 + 2 + item.key_size + if item.length > threshold { 4 } else { item.length }
}

pub spec fn own_pages(item: Item, page_size: PageSize, threshold: Int) -> Int {
  claim result >= 0

  if item.length > threshold { 1 + extra_pages(item.length, page_size) } else { 0 }
}

pub spec fn group_at(hash: u32, tried: Layout) -> Int {
  claim 0 <= result < tried.groups

  hash * tried.groups / 4_294_967_296
}

pub spec fn bytes_in(items: [Item], tried: Layout, group: Int) -> Int {
  claim result >= 0

  items.sum(item => {
    if group_at(item.hash, tried) == group { entry_bytes(item, tried.threshold) } else { 0 }
  })
}

pub spec fn overflow_pages(items: [Item], tried: Layout) -> Int {
  range_list(0, tried.groups)
    .sum(group => extra_pages(bytes_in(items, tried, group), tried.page_size))
}

pub spec fn separate_pages(items: [Item], page_size: PageSize, threshold: Int) -> Int {
  items.sum(item => own_pages(item, page_size, threshold))
}

pub spec fn reads(items: [Item], tried: Layout) -> Int {
  common_reads(items, tried.page_size, tried.threshold) + overflow_reads(items, tried)
}

// An access reads its group's first page, and any pages that its record has to itself.
pub spec fn common_reads(items: [Item], page_size: PageSize, threshold: Int) -> Int {
  items.sum(item => item.accesses * (1 + own_pages(item, page_size, threshold)))
}

// It also reads its group's overflow pages, as far as the end of its entry.
pub spec fn overflow_reads(items: [Item], tried: Layout) -> Int {
  last = items.last() else return 0
  entry_end = bytes_in(items, tried, group_at(last.hash, tried))
  overflow_reads(items[..items.size - 1], tried)
    + last.accesses * extra_pages(entry_end, tried.page_size)
}

// Returns a file once it has grown. A newcomer goes after any of today's records that has its hash.
pub spec fn merged(today: [Item], newcomers: [Item]) -> [Item] {
  decreases today.size + newcomers.size
  claim result.size == today.size + newcomers.size

  if today.is_empty() { return newcomers }
  if newcomers.is_empty() or today[0].hash <= newcomers[0].hash {
    [today[0]] + merged(today[1..], newcomers)
  } else {
    [newcomers[0]] + merged(today, newcomers[1..])
  }
}

pub proof fn merged_keeps_items(today: [Item], newcomers: [Item]) {
  decreases today.size + newcomers.size
  claim every item in merged(today, newcomers) { today.has(item) or newcomers.has(item) }

  if not today.is_empty() { merged_keeps_items(today[1..], newcomers) }
  if not newcomers.is_empty() { merged_keeps_items(today, newcomers[1..]) }
}
