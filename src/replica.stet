// Simulated copies of a hashed file, in the format that layout.stet describes.
//
// A copy is written and read a page at a time, and its pages and reads are counted as it's read. It
// shares none of the predictor's arithmetic, so that each is a check on the other.
import parallel
import ./entries { Entries, Supplied, hash_in, head_bytes, key_size_in, length_in }
import ./layout { Counts, Groups, Layout, Threshold, entry_header_bytes, link_bytes }
import ./pages { ChainEnded, Cursor, Pages, Tail }
import ./record { max_short_key }
import ./records { Records }

// What was counted in the copies, before and after a rebuild.
pub data Measured { before: Counts, after: Counts }

// Each of these means that the planner has a bug.
pub type Damage =
  | broken_chain
  | lost_record
  | altered_record
  | extra_record
  | wrong_group
  | stray_page
  | not_as_exported

// The copies are made a part at a time, so that each part fits in the processor's cache.
const records_in_part = 8192
const long_key_bytes_in_part = 256 << 10
const groups_in_part = 32_768
const fewest_groups_in_part = 16

// Builds a copy in one layout, rebuilds it in another from its own pages, and measures both.
pub fn rebuild(source: Records, before: Layout, after: Layout) -> Measured fails Damage {
  by_bytes = max(source.count / records_in_part, source.long_keys.size / long_key_bytes_in_part)
  wanted = max(by_bytes, max(before.groups, after.groups) / groups_in_part)
  most = min(before.groups, after.groups) / fewest_groups_in_part
  rebuild_in_parts(source, before, after, max(min(wanted, most), 1))
}

fn rebuild_in_parts(source: Records, before: Layout, after: Layout, count: Int) -> Measured
    fails Damage {
  require 1 <= count <= after.groups

  parts = parallel.filled_by(count, i => {
    groups = Span { start: i * after.groups / count, end: (i + 1) * after.groups / count }
    rebuild_part(source, before, after, groups)
  })

  measured = Measured {
    before: total_of(parts.map(part => part.before), source),
    after: total_of(parts.map(part => part.after), source),
  }

  // The parts were compared with the packed records, and this compares them with the export.
  var entry_sum: u64 = 0
  for part in parts { entry_sum +%= part.entry_sum }
  if entry_sum != source.entry_sum { fail Damage.not_as_exported }
  measured
}

// `entry_sum` is the checksum of the entries that were read from the new copy.
type Part { before: Found, after: Found, entry_sum: u64 }

// What was found in some of a copy's groups.
type Found { counts: Counts, records: Int }

fn total_of(parts: [Found], source: Records) -> Counts fails Damage {
  found = parts.sum(part => part.records)
  if found < source.count { fail Damage.lost_record }
  if found > source.count { fail Damage.extra_record }
  Counts {
    primary: u32(parts.sum(part => part.counts.primary)),
    overflow: u32(parts.sum(part => part.counts.overflow)),
    separate: u32(parts.sum(part => part.counts.separate)),
    reads: parts.sum(part => part.counts.reads),
  }
}

// Some groups in a row.
type Span { start: Size, end: Size }

// Returns the least hash that's in this group or a later one.
fn first_hash(group: Int, groups: Groups) -> Int { (group << 32).ceil_div(groups) }

// Makes some of the new copy's groups, from the old groups that have their records. The first of
// those may begin in the part before, and is then counted there.
fn rebuild_part(source: Records, before: Layout, after: Layout, groups: Span) -> Part fails Damage {
  (low, high) = (first_hash(groups.start, after.groups), first_hash(groups.end, after.groups))
  old_groups = Span {
    start: layout.group_of(u32(low), before.groups),
    end: layout.group_of(u32(high - 1), before.groups) + 1,
  }

  old_low = first_hash(old_groups.start, before.groups)
  supplied = Supplied.between(source, old_low, first_hash(old_groups.end, before.groups))
  entries = supplied.entries()

  var scan = Scan.new(entries.count())
  old_part = build(entries, before, old_groups)
    .measure(entries, supplied.accesses, Int(old_low < low), edit scan)

  (start, end) = (entries.count_below(low), entries.count_below(high))
  rebuilt = build(scan.entries().part(start, end), after, groups)
  new_part = rebuilt.measure(entries.part(start, end), supplied.accesses[start..end], 0, edit scan)
  Part { before: old_part, after: new_part, entry_sum: scan.entries().checksum() }
}

// Some of a copy's groups. Its pages are numbered from the first of them.
type Replica { layout: Layout, groups: Span, disk: Pages }

// The entries have to be in the order of their hashes, and in these groups.
simd fn build(entries: Entries, shape: Layout, groups: Span) -> Replica {
  most_bytes =
    entries.count() * (entry_header_bytes + max_short_key + link_bytes) + entries.long_keys.size
  var disk = Pages.new(shape.page_size, groups.end - groups.start, most_bytes)
  var tail = disk.begin(0), group = groups.start, long_keys = entries.long_keys
  for i in 0..entries.count() {
    head = entries.head(i)
    own_group = layout.group_of(hash_in(head), shape.groups)
    if own_group != group {
      if not (group < own_group < groups.end) {
        panic("the entries are in order, and in these groups")
      }

      group = own_group
      disk.end(tail)
      tail = disk.begin(u32(group - groups.start), tail)
    }

    (length, key_size) = (length_in(head), key_size_in(head))
    if key_size <= max_short_key and not layout.is_separate(length, shape.threshold) {
      disk.write_row(edit tail, head, entry_header_bytes + Int(key_size), length)
      continue
    }

    long_size = if key_size > max_short_key { Int(key_size) } else { 0 }
    tail = write_entry(edit disk, tail, head, long_keys[..long_size], shape.threshold)
    long_keys = long_keys[long_size..]
  }

  disk.end(tail)
  Replica { layout: shape, groups, disk }
}

// Writes an entry of any kind, and returns its chain's new end.
fn write_entry(
  edit disk: Pages,
  take tail: Tail,
  head: [u8],
  long_key: [u8],
  threshold: Threshold,
) -> Tail {
  disk.write_row(edit tail, head, entry_header_bytes + Int(key_size_in(head)) - long_key.size, 0)
  disk.write(edit tail, long_key)
  if not layout.is_separate(length_in(head), threshold) {
    disk.write_hole(edit tail, length_in(head))
    return tail
  }

  first_page = disk.allocate()
  disk.write(edit tail, first_page.le_bytes())
  var body = disk.begin(first_page)
  disk.write_hole(edit body, length_in(head))
  disk.end(body)
  tail
}

// The entries that have been read from a copy, and the pages that an access reads to get all of
// each. It has room for a fixed number.
type Scan { heads: List<u8>, long_keys: List<u8> = [], pages_read: List<u32>, count: Size = 0 }

fn Scan.new(expected: Size) -> Scan {
  most = expected + 1  // What follows the last entry may be another, or only a part of one.
  Scan { heads: List.filled(most * head_bytes, 0), pages_read: List.filled(most, 0) }
}

fn Scan.entries(self) -> Entries {
  Entries { heads: @heads[..@count * head_bytes], long_keys: @long_keys }
}

// Checks that the groups have exactly these entries, and leaves those that it read in `scan`. It
// counts the pages and the accesses' reads, apart from those of the first `uncounted` groups.
fn Replica.measure(
  self,
  expected: Entries,
  accesses: [u32],
  uncounted: Int,
  edit scan: Scan,
) -> Found fails Damage {
  scan.count = 0
  scan.long_keys.clear()
  skipped = @read_groups(Span { start: @groups.start, end: @groups.start + uncounted }, edit scan)
  first = scan.count
  counts = @read_groups(Span { start: @groups.start + uncounted, end: @groups.end }, edit scan)

  if scan.count < expected.count() { fail Damage.lost_record }
  if scan.count > expected.count() { fail Damage.extra_record }
  if scan.entries() != expected { fail Damage.altered_record }
  if skipped.pages() + counts.pages() != @disk.count() { fail Damage.stray_page }
  reads = reads_of(accesses[first..], scan.pages_read[first..scan.count])
  Found { counts: Counts { ..counts, reads }, records: scan.count - first }
}

fn reads_of(accesses: [u32], pages_read: [u32]) -> Int {
  require accesses.size == pages_read.size

  var reads = 0
  for i in 0..accesses.size { reads += Int(accesses[i]) * Int(pages_read[i]) }
  reads
}

// Follows each group's chain, and adds its entries to `scan`. Returns the pages that it came to.
simd fn Replica.read_groups(self, groups: Span, edit scan: Scan) -> Counts fails Damage {
  var overflow = 0, separate = 0, count = scan.count
  edit heads = scan.heads[..]
  edit pages_read = scan.pages_read[..]
  {
    for group in groups.start..groups.end {
      var cursor = @disk.open(u32(group - @groups.start))
      while not cursor.is_at_end() {
        if count >= pages_read.size { fail Damage.extra_record }
        edit head = heads[count * head_bytes..][..head_bytes]

        // A head is read where it lies, unless its key is long or it runs into the next page.
        row = @disk.row_at(cursor)
        size = entry_header_bytes + Int(key_size_in(row))
        var hash = hash_in(row), length = length_in(row)
        if size <= entry_header_bytes + max_short_key and size <= cursor.left {
          mask = ones_then_zeros[head_bytes - size..][..head_bytes]
          var kept = [u8(0); head_bytes]
          for k in 0..head_bytes { kept[k] = row[k] & mask[k] }
          head.copy_from(kept)
          cursor.pass(u16(size))
        } else {
          cursor = @gather_head(cursor, edit head, edit scan.long_keys)
          (hash, length) = (hash_in(head), length_in(head))
        }

        if layout.group_of(hash, @layout.groups) != group { fail Damage.wrong_group }
        if layout.is_separate(length, @layout.threshold) {
          (after_link, own_pages) = @follow_link(cursor, length)
          cursor = after_link
          separate += own_pages
          pages_read[count] = cursor.pages_read + own_pages
        } else {
          @disk.skip_hole(edit cursor, length)
          pages_read[count] = cursor.pages_read
        }

        count += 1
      }

      overflow += cursor.pages_read - 1
    }
  } catch ChainEnded(_) {
    fail Damage.broken_chain
  }

  scan.count = count
  Counts {
    primary: u32(groups.end - groups.start),
    overflow: u32(overflow),
    separate: u32(separate),
    reads: 0,
  }
}

const ones_then_zeros: List<u8> =
  List.filled_by(2 * head_bytes, i => if i < head_bytes { 0xff } else { 0 })

// Reads the next entry's header and key, a piece at a time. Returns the place after them.
fn Replica.gather_head(
  self,
  take cursor: Cursor,
  edit head: [u8],
  edit long_keys: List<u8>,
) -> Cursor {
  head.fill(0)
  @disk.read_into(edit cursor, edit head[..entry_header_bytes])
  key_size = Int(key_size_in(head))
  if key_size <= max_short_key {
    @disk.read_into(edit cursor, edit head[entry_header_bytes..][..key_size])
  } else {
    long_keys.grow_by(key_size, 0)
    @disk.read_into(edit cursor, edit long_keys.last_items(key_size))
  }

  cursor
}

// Reads a link, and the body that it leads to. Returns the place after it, and the body's pages.
fn Replica.follow_link(self, take cursor: Cursor, length: u32) -> (Cursor, u32) {
  var link = [u8(0); link_bytes]
  @disk.read_into(edit cursor, edit link)
  var body = @disk.open(link.load_le32(0))
  @disk.skip_hole(edit body, length)
  if not body.is_at_end() { fail Damage.broken_chain }
  (cursor, body.pages_read)
}
