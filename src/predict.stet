// Predicts a layout's pages and reads without building it.
//
// The records are already in the order of their groups, so one pass over them is enough, and it
// only has to remember how full the current group is. It does that for many group counts at once,
// one in each lane of a vector.
import ./layout { Counts, Groups, Layout, PageSize, Threshold }
import ./record { Record }

pub const lanes = 16

pub fn predict(items: [Record], tried: Layout) -> Counts {
  predict_each(items, [tried.groups; lanes], tried.page_size, tried.threshold)[0]
}

// Returns the counts for each number of groups. The records must be in the order of their hashes.
//
// An access reads its group's pages as far as the end of its entry, and then its separate pages.
// The sums in the lanes wrap only so that they have no guards: the limits in records.stet keep them
// far from overflowing.
pub simd fn predict_each(
  items: [Record],
  group_counts: [Groups; lanes],
  page_size: PageSize,
  threshold: Threshold,
) -> List<Counts> {
  page_room = u32(layout.page_room(page_size))
  var groups = [u32(0); lanes]
  for k in 0..lanes { groups[k] = u32(group_counts[k]) }

  var group = [u32(0); lanes]
  var room = [page_room; lanes]  // what's free in the group's last page
  var depth = [u32(0); lanes]    // the group's overflow pages so far
  var overflow = [u32(0); lanes], overflow_reads = [u64(0); lanes]
  var separate = 0, common_reads = 0  // These are the same for any number of groups.

  for record in items {
    own_pages = separate_pages(record, threshold, page_room)
    separate += own_pages
    common_reads += Int(record.accesses()) * (1 + Int(own_pages))

    // The entry takes some whole pages' worth of room, and then from 1 byte to a page more.
    size = entry_bytes(record, threshold)
    whole_pages = (size - 1) / page_room
    rest = size - whole_pages * page_room
    hash = u64(record.hash())
    accesses = u64(record.accesses())

    for k in 0..lanes {
      next_group = u32((hash * u64(groups[k])) >> 32)
      is_same_group = next_group == group[k]
      free = if is_same_group { room[k] } else { page_room }
      spills = rest > free
      added = whole_pages +% if spills { 1 } else { 0 }

      group[k] = next_group
      room[k] = free -% rest +% if spills { page_room } else { 0 }
      depth[k] = added +% if is_same_group { depth[k] } else { 0 }
      overflow[k] = overflow[k] +% added
    }

    for k in 0..lanes {
      overflow_reads[k] = overflow_reads[k] +% accesses * u64(depth[k])
    }
  }

  var counts = List<Counts>()
  for k in 0..lanes {
    counts.push(Counts {
      primary: groups[k],
      overflow: overflow[k],
      separate: u32(separate),
      reads: common_reads + Int(overflow_reads[k]),
    })
  }

  counts
}

// Returns the bytes that a record takes in its group.
pub inline fn entry_bytes(record: Record, threshold: Threshold) -> u32 {
  is_separate = layout.is_separate(record.length(), threshold)
  body = if is_separate { u32(layout.link_bytes) } else { record.length() }
  layout.entry_header_bytes + u32(record.key_size()) + body
}

inline fn separate_pages(record: Record, threshold: Threshold, page_room: u32) -> u32 {
  if layout.is_separate(record.length(), threshold) {
    (record.length() - 1) / page_room + 1
  } else {
    0
  }
}
