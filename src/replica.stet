// Simulated copies of a hashed file, in the format that layout.stet describes.
//
// A copy is written and read a page at a time, and its pages and reads are counted as it's read. It
// shares none of the predictor's arithmetic, so that each is a check on the other.
import ./layout { Counts, Layout, entry_header_bytes, link_bytes }
import ./pages { ChainEnded, Pages }
import ./records { Records }

pub type Replica {
  layout: Layout,
  disk: Pages,
  group: Int = 0,      // the group that's being written
  last_page: u32 = 0,  // the end of that group's chain
}

// A record as it was found, and the pages that an access reads to get all of it.
type Entry { hash: u32, key: [u8], length: u32, group: Int, pages_read: Int }

// Each of these means that the planner has a bug.
pub type Damage =
  | broken_chain
  | lost_record
  | altered_record
  | extra_record
  | wrong_group
  | stray_page

fn empty(shape: Layout) -> Replica {
  Replica { layout: shape, disk: Pages.new(shape.page_size, shape.groups) }
}

pub fn build(source: Records, shape: Layout) -> Replica {
  var built = empty(shape)
  for record in source.items() {
    built.append(record.hash(), record.key(source.long_keys), record.length())
  }

  built
}

// Moves every record into a new layout, going only by what's in this copy's pages.
pub fn Replica.rebuilt(self, shape: Layout) -> Replica fails Damage {
  var built = empty(shape)
  _ = @scan(entry => built.append(entry.hash, entry.key, entry.length))
  built
}

// Checks that the copy has exactly these records, and counts its pages and their accesses' reads.
pub fn Replica.measure(self, source: Records) -> Counts fails Damage {
  items = source.items()
  var found = 0, reads = 0
  counts = @scan(entry => {
    record = items.get(found) else fail Damage.extra_record
    if entry.hash != record.hash()
        or entry.length != record.length()
        or entry.key != record.key(source.long_keys) {
      fail Damage.altered_record
    }

    if entry.group != layout.group_of(record.hash(), @layout.groups) { fail Damage.wrong_group }
    reads += Int(record.accesses()) * entry.pages_read
    found += 1
  })

  if found < items.size { fail Damage.lost_record }
  if counts.pages() != @disk.count() { fail Damage.stray_page }
  Counts { ..counts, reads }
}

// Records have to be appended in the order of their hashes.
fn Replica.append(edit self, hash: u32, key: [u8], length: u32) {
  group = layout.group_of(hash, @layout.groups)
  if group < @group { panic("the records are in the order of their hashes") }
  if group > @group {
    @group = group
    @last_page = u32(group)
  }

  var header = [u8(0); entry_header_bytes]
  header.store_le32(0, hash)
  header.store_le32(4, length)
  header.store_le16(8, u16(key.size))
  @disk.write(edit @last_page, header)
  @disk.write(edit @last_page, key)

  if layout.is_separate(length, @layout.threshold) {
    var body_page = @disk.allocate()
    @disk.write(edit @last_page, body_page.le_bytes())
    @disk.write_hole(edit body_page, length)
  } else {
    @disk.write_hole(edit @last_page, length)
  }
}

// Follows every chain, and visits each entry in order. Returns the pages that it came to.
fn Replica.scan(self, visit: fn(Entry) fails Damage) -> Counts fails Damage {
  var overflow = 0, separate = 0, field = List<u8>(), key = List<u8>()
  {
    for group in 0..@layout.groups {
      var cursor = @disk.open(u32(group))
      while not cursor.is_at_end() {
        @disk.read_into(edit cursor, entry_header_bytes, edit field)
        hash = field.load_le32(0)
        length = field.load_le32(4)
        @disk.read_into(edit cursor, field.load_le16(8), edit key)

        var own_pages = 0
        if layout.is_separate(length, @layout.threshold) {
          @disk.read_into(edit cursor, link_bytes, edit field)
          own_pages = @read_body(field.load_le32(0), length)
        } else {
          @disk.skip_hole(edit cursor, length)
        }

        separate += own_pages
        visit(Entry { hash, key, length, group, pages_read: cursor.pages_read + own_pages })
      }

      overflow += cursor.pages_read - 1
    }
  } catch ChainEnded(_) {
    fail Damage.broken_chain
  }

  Counts {
    primary: u32(@layout.groups),
    overflow: u32(overflow),
    separate: u32(separate),
    reads: 0,
  }
}

// Reads a body that's stored separately, and returns how many pages it has.
fn Replica.read_body(self, first_page: u32, length: u32) -> Int {
  var cursor = @disk.open(first_page)
  @disk.skip_hole(edit cursor, length)
  if not cursor.is_at_end() { fail Damage.broken_chain }
  cursor.pages_read
}
