// Simulated copies of a hashed file, in the format that layout.stet describes.
//
// A copy is written and read a page at a time, and its pages and reads are counted as it's read. It
// shares none of the predictor's arithmetic, so that each is a check on the other.
import hint
import parallel
import ./layout { Counts, Groups, Layout, entry_header_bytes, link_bytes }
import ./pages { ChainEnded, Cursor, Pages }
import ./record { Key, Record, max_short_key }
import ./records { Records }

// What was counted in the copies, before and after a rebuild.
pub data Measured { before: Counts, after: Counts }

// Each of these means that the planner has a bug.
pub type Damage =
  | broken_chain
  | lost_record
  | altered_record
  | extra_record
  | wrong_group
  | stray_page

// The copies are made a part at a time, so that each part fits in the processor's cache.
const records_in_part = 8192
const groups_in_part = 32_768
const fewest_groups_in_part = 16

// Builds a copy in one layout, rebuilds it in another from its own pages, and measures both.
pub fn rebuild(source: Records, before: Layout, after: Layout) -> Measured fails Damage {
  wanted = max(source.count / records_in_part, max(before.groups, after.groups) / groups_in_part)
  most = min(before.groups, after.groups) / fewest_groups_in_part
  rebuild_in_parts(source, before, after, max(min(wanted, most), 1))
}

fn rebuild_in_parts(source: Records, before: Layout, after: Layout, count: Int) -> Measured
    fails Damage {
  require 1 <= count <= after.groups

  parts = parallel.filled_by(count, i => {
    groups = Span { start: i * after.groups / count, end: (i + 1) * after.groups / count }
    rebuild_part(source, before, after, groups)
  })

  Measured {
    before: total_of(parts.map(part => part.0), source),
    after: total_of(parts.map(part => part.1), source),
  }
}

// What was found in some of a copy's groups.
type Found { counts: Counts, records: Int }

fn total_of(parts: [Found], source: Records) -> Counts fails Damage {
  found = parts.sum(part => part.records)
  if found < source.count { fail Damage.lost_record }
  if found > source.count { fail Damage.extra_record }
  Counts {
    primary: u32(parts.sum(part => part.counts.primary)),
    overflow: u32(parts.sum(part => part.counts.overflow)),
    separate: u32(parts.sum(part => part.counts.separate)),
    reads: parts.sum(part => part.counts.reads),
  }
}

// Some groups in a row.
type Span { start: Size, end: Size }

// Returns the least hash that's in this group or a later one.
fn first_hash(group: Int, groups: Groups) -> Int { (group << 32).ceil_div(groups) }

// Returns the records whose hashes are in these groups.
fn Span.records_in(self, items: [Record], groups: Groups) -> [Record] {
  start = items.partition_point(record => record.hash < first_hash(@start, groups))
  items[start..items.partition_point(record => record.hash < first_hash(@end, groups))]
}

// Makes some of the new copy's groups, from the old groups that have their records. The first of
// those may begin in the part before, and is then counted there.
fn rebuild_part(source: Records, before: Layout, after: Layout, groups: Span) -> (Found, Found)
    fails Damage {
  (low, high) = (first_hash(groups.start, after.groups), first_hash(groups.end, after.groups))
  first = layout.group_of(u32(low), before.groups)
  shared = Span { start: first, end: first + Int(first_hash(first, before.groups) < low) }
  own = Span { start: shared.end, end: layout.group_of(u32(high - 1), before.groups) + 1 }
  items = source.between(first_hash(first, before.groups), first_hash(own.end, before.groups))

  var rebuilt = Replica.new(after, groups, items.size)
  _ = rebuilt.take_from(items, source.long_keys, before, shared)
  old_part = rebuilt.take_from(items, source.long_keys, before, own)
  (old_part, rebuilt.measure(groups.records_in(items, after.groups), source.long_keys, _ => {}))
}

// Builds some groups of an old copy and measures them, moving in the entries that belong here.
fn Replica.take_from(
  edit self,
  items: [Record],
  long_keys: [u8],
  shape: Layout,
  groups: Span,
) -> Found fails Damage {
  (low, high) = (first_hash(@groups.start, @layout.groups), first_hash(@groups.end, @layout.groups))
  supplied = groups.records_in(items, shape.groups)
  build(supplied, long_keys, shape, groups).measure(supplied, long_keys, entry => {
    if low <= entry.hash < high { @append(entry) }
  })
}

// Some of a copy's groups. Its pages are numbered from the first of them.
type Replica {
  layout: Layout,
  groups: Span,
  disk: Pages,
  group: Int,          // the group that's being written
  last_page: u32 = 0,  // the end of that group's chain
}

// A record's part of a copy. It has a short key or a long one, and the other is empty.
type Entry { hash: u32, length: u32, key_size: u16, short_key: Key, long_key: [u8] }

inline fn entry_of(record: Record, long_keys: [u8]) -> Entry {
  is_short = record.key_size <= max_short_key
  Entry {
    hash: record.hash,
    length: record.length,
    key_size: record.key_size,
    short_key: if is_short { record.key } else { Key {} },
    long_key: if is_short { long_keys[..0] } else { record.long_key(long_keys) },
  }
}

inline fn Entry.is_same(self, other: Entry) -> Bool {
  (@hash == other.hash)
      & (@length == other.length)
      & (@key_size == other.key_size)
      & (@short_key.low == other.short_key.low)
      & (@short_key.high == other.short_key.high)
    and (@key_size <= max_short_key or @long_key == other.long_key)
}

fn Replica.new(shape: Layout, groups: Span, expected_records: Size) -> Replica {
  usual_entry_bytes = 24
  disk = Pages.new(shape.page_size, groups.end - groups.start, expected_records * usual_entry_bytes)
  Replica { layout: shape, groups, disk, group: groups.start }
}

fn build(items: [Record], long_keys: [u8], shape: Layout, groups: Span) -> Replica {
  var built = Replica.new(shape, groups, items.size)
  for record in items { built.append(entry_of(record, long_keys)) }
  built
}

// Entries have to be appended in the order of their hashes.
inline fn Replica.append(edit self, entry: Entry) {
  group = layout.group_of(entry.hash, @layout.groups)
  if group != @group {
    if not (@group < group < @groups.end) { panic("the records are in order, and in these groups") }
    @group = group
    @last_page = u32(group - @groups.start)
  }

  is_separate = layout.is_separate(entry.length, @layout.threshold)
  is_short = entry.key_size <= max_short_key
  size = entry_header_bytes + if is_short { Int(entry.key_size) } else { 0 }
  @disk.write_row(
    edit @last_page,
    size,
    if is_short and not is_separate { entry.length } else { 0 },
    (edit row) => {
      row.store_le32(0, entry.hash)
      row.store_le32(4, entry.length)
      row.store_le16(8, entry.key_size)
      row.store_le64(entry_header_bytes, entry.short_key.low)
      row.store_le64(entry_header_bytes + 8, entry.short_key.high)
    },
  )

  if not is_short {
    @append_long_key(entry.long_key, if is_separate { 0 } else { entry.length })
  }

  if is_separate { @append_link(entry.length) }
}

fn Replica.append_long_key(edit self, key: [u8], hole: u32) {
  hint.no_inline()
  @disk.write(edit @last_page, key)
  @disk.write_hole(edit @last_page, hole)
}

fn Replica.append_link(edit self, length: u32) {
  hint.no_inline()
  var body_page = @disk.allocate()
  @disk.write_row(edit @last_page, link_bytes, 0, (edit row) => row.store_le32(0, body_page))
  @disk.write_hole(edit body_page, length)
}

// Checks that the groups have exactly these records, and counts their pages and their accesses'
// reads. It passes each entry on to `visit`.
inline fn Replica.measure(self, items: [Record], long_keys: [u8], visit: fn(Entry)) -> Found
    fails Damage {
  var found = 0, reads = 0
  counts = @scan((entry, group, pages_read) => {
    record = items.get(found) else fail Damage.extra_record
    if not entry.is_same(entry_of(record, long_keys)) { fail Damage.altered_record }
    if group != layout.group_of(entry.hash, @layout.groups) { fail Damage.wrong_group }
    reads += Int(record.accesses) * pages_read
    found += 1
    visit(entry)
  })

  if found < items.size { fail Damage.lost_record }
  if counts.pages() != @disk.count() { fail Damage.stray_page }
  Found { counts: Counts { ..counts, reads }, records: found }
}

// Follows every chain, and visits each entry in order, with its group and the pages that an access
// reads to get all of it. Returns the pages that it came to.
inline fn Replica.scan(self, visit: fn(Entry, Int, Int) fails Damage) -> Counts fails Damage {
  var overflow = 0, separate = 0, gathered = List<u8>()
  {
    for group in @groups.start..@groups.end {
      var cursor = @disk.open(u32(group - @groups.start))
      while not cursor.is_at_end() {
        // An entry's header and key are read where they lie, unless they're long or cross pages.
        var row = @disk.row_at(cursor)
        var key_size = row.load_le16(8)
        if key_size <= max_short_key and entry_header_bytes + key_size <= cursor.left {
          cursor.pass(entry_header_bytes + key_size)
        } else {
          hint.cold_path()
          cursor = @gather_head(cursor, edit gathered)
          row = gathered[..pages.row_bytes]
          key_size = row.load_le16(8)
        }

        is_short = key_size <= max_short_key
        entry = Entry {
          hash: row.load_le32(0),
          length: row.load_le32(4),
          key_size,
          short_key: record.short_key_in(
            row[entry_header_bytes..],
            if is_short { key_size } else { 0 },
          ),
          long_key: if is_short { row[..0] } else { gathered[entry_header_bytes..][..key_size] },
        }

        var own_pages = 0
        if layout.is_separate(entry.length, @layout.threshold) {
          (cursor, own_pages) = @follow_link(cursor, entry.length)
          separate += own_pages
        } else {
          @disk.skip_hole(edit cursor, entry.length)
        }

        visit(entry, group, cursor.pages_read + own_pages)
      }

      overflow += cursor.pages_read - 1
    }
  } catch ChainEnded(_) {
    fail Damage.broken_chain
  }

  Counts {
    primary: u32(@groups.end - @groups.start),
    overflow: u32(overflow),
    separate: u32(separate),
    reads: 0,
  }
}

// Copies the next entry's header and key to the start of `out`, and returns the place after them.
fn Replica.gather_head(self, take cursor: Cursor, edit out: List<u8>) -> Cursor {
  hint.no_inline()
  out.grow_to(pages.row_bytes, 0)
  @disk.read_into(edit cursor, edit out[..entry_header_bytes])
  end = entry_header_bytes + Int(out.load_le16(8))
  out.grow_to(end, 0)
  @disk.read_into(edit cursor, edit out[entry_header_bytes..end])
  cursor
}

// Reads a link, and the body that it leads to. Returns the place after it, and the body's pages.
fn Replica.follow_link(self, take cursor: Cursor, length: u32) -> (Cursor, Int) {
  hint.no_inline()
  var link = [u8(0); link_bytes]
  @disk.read_into(edit cursor, edit link)
  var body = @disk.open(link.load_le32(0))
  @disk.skip_hole(edit body, length)
  if not body.is_at_end() { fail Damage.broken_chain }
  (cursor, body.pages_read)
}
