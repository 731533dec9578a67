// What follows from a file's lengths alone, whatever its number of groups.
import ./layout { PageSize, Threshold, entry_header_bytes, link_bytes }
import ./record { Record }
import ./records { Records, max_block_size }

pub const max_thresholds = 16

const page_size_count = 6

// The records whose lengths are above one threshold, and not above the next.
type Band {
  count: Int = 0,
  lengths: Int = 0,
  squares: F64 = 0.0,  // of the lengths
  accesses: Int = 0,
  pages: [Int; page_size_count] = [0; page_size_count],  // that the bodies would fill, by page size
  page_reads: [Int; page_size_count] = [0; page_size_count],
}

// At least this much of the groups' room is taken by the records from some block on. `bodies` has
// an item for each threshold, and leaves out links and any body that's longer than `max_counted`.
type Rest { heads: Int, bodies: [Int; max_thresholds] }

const max_counted: u32 = 1 << 20  // This keeps a block's sum within 32 bits.

pub type Census {
  thresholds: List<Threshold>,
  bands: List<Band>,
  new_bands: List<Band>,  // of the records that are forecast to be added
  heads: Int = 0,         // the bytes of the entries' headers and keys
  new_heads: Int = 0,
  rests: List<Rest> = [],
}

// Shorter lengths are counted in a table, so that each is only divided once.
const tabled_lengths = 2048

pub fn Census.new(source: Records, newcomers: [Record], thresholds: [Threshold]) -> Census {
  require thresholds.size <= max_thresholds

  var census = Census {
    thresholds: thresholds.sorted(),
    bands: List.filled(thresholds.size + 1, Band {}),
    new_bands: List.filled(thresholds.size + 1, Band {}),
  }

  var limits = [u32(0); max_thresholds]
  for k, threshold in census.thresholds { limits[k] = min(u32(threshold), max_counted) }

  var tally = Tally {}, unpacked = List<Record>()
  for block in source.blocks {
    unpacked.grow_to(block.count, Record.new(0, 0, 0, 0))
    block.unpack(0, edit unpacked[..block.count])
    heads = tally.add(unpacked[..block.count], census.thresholds, edit census.bands)
    census.heads += heads
    census.rests.push(Rest { heads, bodies: inline_sums(unpacked[..block.count], limits) })
  }

  tally.empty_into(census.thresholds, edit census.bands)
  census.new_heads = tally.add(newcomers, census.thresholds, edit census.new_bands)
  tally.empty_into(census.thresholds, edit census.new_bands)

  census.rests.push(Rest { heads: 0, bodies: [0; max_thresholds] })
  for i in reverse 0..source.blocks.size {
    later = census.rests[i + 1]
    census.rests[i].heads += later.heads
    for k in 0..max_thresholds { census.rests[i].bodies[k] += later.bodies[k] }
  }

  census
}

// For each length, its records' accesses above their number. The limits keep each within 32 bits.
type Tally { by_length: [u64; tabled_lengths] = [0; tabled_lengths] }

// Returns the bytes of the records' headers and keys.
fn Tally.add(edit self, records: [Record], thresholds: [Threshold], edit bands: [Band]) -> Int {
  var heads = entry_header_bytes * records.size
  for record in records {
    heads += Int(record.key_size())
    length = record.length()
    if length < tabled_lengths {
      @by_length[length] += (u64(record.accesses()) << 32) | 1
    } else {
      bands[thresholds.partition_point(threshold => threshold < length)].add(
        length,
        1,
        record.accesses(),
      )
    }
  }

  heads
}

fn Tally.empty_into(edit self, thresholds: [Threshold], edit bands: [Band]) {
  var band = 0
  for length in 0..tabled_lengths {
    both = @by_length[length]
    if both == 0 { continue }
    while band < thresholds.size and thresholds[band] < length { band += 1 }
    bands[band].add(u32(length), u32.wrap(both), u32(both >> 32))
    @by_length[length] = 0
  }
}

// An empty body is counted as a page, which does no harm, since it's never stored separately.
inline fn Band.add(edit self, length: u32, count: u32, accesses: u32) {
  @count += count
  @lengths += Int(count) * Int(length)
  @squares += F64(count) * F64(length) * F64(length)
  @accesses += accesses
  last_byte = max(length, 1) - 1
  for size in 0..page_size_count {
    pages = Int(last_byte / u32(layout.page_room(512 << size))) + 1
    @pages[size] += pages * Int(count)
    @page_reads[size] += pages * Int(accesses)
  }
}

simd fn inline_sums(records: [Record], limits: [u32; max_thresholds]) -> [Int; max_thresholds] {
  require records.size <= max_block_size

  var sums = [u32(0); max_thresholds]
  for record in records {
    length = record.length()
    for k in 0..max_thresholds {
      sums[k] = sums[k] +% if length <= limits[k] { length } else { 0 }
    }
  }

  var wide = [0; max_thresholds]
  for k in 0..max_thresholds { wide[k] = Int(sums[k]) }
  wide
}

// What a page size and a threshold settle between them.
pub data Split {
  page_size: PageSize,
  threshold: Threshold,
  rank: Int,  // of the threshold, among the census's
  separate_records: Int = 0,
  separate_pages: Int = 0,
  common_reads: Int = 0,  // of each access's first page, and its separate ones
  bytes: Int,             // that are left in the groups
  grown_bytes: Int,
  squares: F64 = 0.0,        // of the lengths that are left in the groups
  forced_overflow: Int = 0,  // the pages that long entries take, even with a group to themselves
  forced_reads: Int = 0,     // and the reads of those
}

pub fn Census.split(self, page_size: PageSize, threshold: Threshold) -> Split {
  rank = @thresholds.find(threshold) else panic("the census was taken for this threshold")
  size = (page_size / 512).trailing_zeros()
  var split = Split { page_size, threshold, rank, bytes: @heads, grown_bytes: @heads + @new_heads }
  for i, band in @bands {
    split.common_reads += band.accesses
    if i > rank {
      split.separate_records += band.count
      split.separate_pages += band.pages[size]
      split.common_reads += band.page_reads[size]
      split.bytes += link_bytes * band.count
      split.grown_bytes += link_bytes * (band.count + @new_bands[i].count)
    } else {
      split.bytes += band.lengths
      split.grown_bytes += band.lengths + @new_bands[i].lengths
      split.squares += band.squares
      split.forced_overflow += band.pages[size] - band.count
      split.forced_reads += band.page_reads[size] - band.accesses
    }
  }

  split
}

// Returns no more than the bytes that the records from this block on leave in the groups.
pub fn Census.least_bytes_from(self, block: Int, split: Split) -> Int {
  @rests[block].heads + @rests[block].bodies[split.rank]
}
