// What follows from a file's lengths alone, whatever its number of groups.
import cpu/simd512
import ./block { Sheet }
import ./layout { PageSize, Threshold, entry_header_bytes, link_bytes }
import ./record { Record }
import ./records { Records }

pub const max_thresholds = 16

const page_size_count = 6

// The records whose lengths are above one threshold, and not above the next.
type Band {
  count: Int = 0,
  lengths: Int = 0,
  squares: F64 = 0.0,  // of the lengths
  accesses: Int = 0,
  pages: [Int; page_size_count] = [0; page_size_count],  // that the bodies would fill, by page size
  page_reads: [Int; page_size_count] = [0; page_size_count],
}

// At least this much of the groups' room is taken by the records from some block on. `heads` are
// their headers and keys. `bodies` has an item for each threshold, and leaves out links and any
// body that's longer than `max_counted`.
type Rest { heads: Int, bodies: [Int; max_thresholds] }

const max_counted: u32 = 1 << 20  // This keeps a block's sum within 32 bits.

pub type Census {
  thresholds: List<Threshold>,
  bands: List<Band>,
  new_bands: List<Band>,  // of the records that are forecast to be added
  new_heads: Int = 0,
  rests: List<Rest> = [],
}

// Shorter lengths are counted in a table, so that each is only divided once.
const tabled_lengths = 2048

pub fn Census.new(source: Records, newcomers: [Record], thresholds: [Threshold]) -> Census {
  require thresholds.size <= max_thresholds

  var census = Census {
    thresholds: thresholds.sorted(),
    bands: List.filled(thresholds.size + 1, Band {}),
    new_bands: List.filled(thresholds.size + 1, Band {}),
  }

  var tally = Tally {}, sheet = Sheet.new()
  for block in 0..source.blocks.size {
    source.unpack_numbers(block, edit sheet)
    for i in 0..sheet.count {
      tally.add(sheet.lengths[i], sheet.accesses[i], census.thresholds, edit census.bands)
    }

    census.rests.push(own_bytes(sheet, census.thresholds))
  }

  tally.empty_into(census.thresholds, edit census.bands)
  for newcomer in newcomers {
    tally.add(newcomer.length, 0, census.thresholds, edit census.new_bands)
    census.new_heads += entry_header_bytes + Int(newcomer.key_size)
  }

  tally.empty_into(census.thresholds, edit census.new_bands)

  census.rests.push(Rest { heads: 0, bodies: [0; max_thresholds] })
  for i in reverse 0..source.blocks.size {
    later = census.rests[i + 1]
    census.rests[i].heads += later.heads
    for k in 0..max_thresholds { census.rests[i].bodies[k] += later.bodies[k] }
  }

  census
}

// For each length, its records' accesses above their number. The limits keep each within 32 bits.
type Tally { by_length: [u64; tabled_lengths] = [0; tabled_lengths] }

inline fn Tally.add(
  edit self,
  length: u32,
  accesses: u32,
  thresholds: [Threshold],
  edit bands: [Band],
) {
  if length < tabled_lengths {
    @by_length[length] += (u64(accesses) << 32) | 1
  } else {
    bands[thresholds.partition_point(threshold => threshold < length)].add(length, 1, accesses)
  }
}

fn Tally.empty_into(edit self, thresholds: [Threshold], edit bands: [Band]) {
  var band = 0
  for length in 0..tabled_lengths {
    both = @by_length[length]
    if both == 0 { continue }
    while band < thresholds.size and thresholds[band] < length { band += 1 }
    bands[band].add(u32(length), u32.wrap(both), u32(both >> 32))
    @by_length[length] = 0
  }
}

// An empty body is counted as a page, which does no harm, since it's never stored separately.
fn Band.add(edit self, length: u32, count: u32, accesses: u32) {
  @count += count
  @lengths += Int(count) * Int(length)
  @squares += F64(count) * F64(length) * F64(length)
  @accesses += accesses
  last_byte = max(length, 1) - 1
  for size in 0..page_size_count {
    pages = Int(last_byte / u32(layout.page_room(512 << size))) + 1
    @pages[size] += pages * Int(count)
    @page_reads[size] += pages * Int(accesses)
  }
}

// Returns the room that one block's records take.
simd fn own_bytes(sheet: Sheet, thresholds: [Threshold]) -> Rest {
  simd512.enable()
  var key_bytes: u32 = 0
  for i in 0..sheet.count { key_bytes +%= sheet.key_sizes[i] }

  var rest = Rest {
    heads: entry_header_bytes * sheet.count + Int(key_bytes),
    bodies: [0; max_thresholds],
  }

  for k, threshold in thresholds {
    limit = min(u32(threshold), max_counted)
    var bytes: u32 = 0
    for i in 0..sheet.count {
      bytes +%= if sheet.lengths[i] <= limit { sheet.lengths[i] } else { 0 }
    }

    rest.bodies[k] = bytes
  }

  rest
}

// What a page size and a threshold settle between them.
pub data Split {
  page_size: PageSize,
  threshold: Threshold,
  rank: Int,  // of the threshold, among the census's
  separate_records: Int = 0,
  separate_pages: Int = 0,
  common_reads: Int = 0,  // of each access's first page, and its separate ones
  bytes: Int,             // that are left in the groups
  grown_bytes: Int,
  squares: F64 = 0.0,        // of the lengths that are left in the groups
  forced_overflow: Int = 0,  // the pages that long entries take, even with a group to themselves
  forced_reads: Int = 0,     // and the reads of those
}

pub fn Census.split(self, page_size: PageSize, threshold: Threshold) -> Split {
  rank = @thresholds.find(threshold) else panic("the census was taken for this threshold")
  size = (page_size / 512).trailing_zeros()
  heads = @rests[0].heads
  var split = Split { page_size, threshold, rank, bytes: heads, grown_bytes: heads + @new_heads }
  for i, band in @bands {
    split.common_reads += band.accesses
    if i > rank {
      split.separate_records += band.count
      split.separate_pages += band.pages[size]
      split.common_reads += band.page_reads[size]
      split.bytes += link_bytes * band.count
      split.grown_bytes += link_bytes * (band.count + @new_bands[i].count)
    } else {
      split.bytes += band.lengths
      split.grown_bytes += band.lengths + @new_bands[i].lengths
      split.squares += band.squares
      split.forced_overflow += band.pages[size] - band.count
      split.forced_reads += band.page_reads[size] - band.accesses
    }
  }

  split
}

// Returns no more than the bytes that the records from this block on leave in the groups.
pub fn Census.least_bytes_from(self, block: Int, split: Split) -> Int {
  @rests[block].heads + @rests[block].bodies[split.rank]
}
