// What follows from a file's lengths alone, whatever its number of groups.
part proofs/census

import cpu/simd512
import ./audit { accesses_of }
import ./block { Sheet }
import ./counting { common_reads, entry_bytes, extra_pages, separate_pages }
import ./layout { PageSize, Threshold, entry_header_bytes, link_bytes }
import ./record { Item, Record }
import ./records { Records, items_in }

pub const max_thresholds = 16

const page_size_count = 6

// The records whose lengths are above one threshold, and not above the next.
type Band {
  count: Int = 0,
  lengths: Int = 0,
  squares: F64 = 0.0,  // of the lengths
  accesses: Int = 0,
  pages: [Int; page_size_count] = [0; page_size_count],  // that the bodies would fill, by page size
  page_reads: [Int; page_size_count] = [0; page_size_count],
}

// At least this much of the groups' room is taken by the records from some block on. `heads` are
// their headers and keys. `bodies` has an item for each threshold, and leaves out links and any
// body that's longer than `max_counted`.
type Rest { heads: Int, bodies: [Int; max_thresholds] }

const max_counted: u32 = 1 << 20  // This keeps a block's sum within 32 bits.

pub type Census {
  thresholds: List<Threshold>,
  bands: List<Band>,
  new_bands: List<Band>,  // of the records that are forecast to be added
  new_heads: Int,
  rests: List<Rest>,
}

pub spec fn Census.is_of(self, source: Records) -> Bool {
  @thresholds.is_sorted()
    and @thresholds.size <= max_thresholds
    and are_banded(@bands, @thresholds, source.items(), tabled_lengths)
    and @rests.size == source.blocks.size + 1
    and every block, rest in @rests {
      rest.is_within(items_in(source.blocks[block..]), @thresholds)
    }
}

// Shorter lengths are counted in a table, so that each is only divided once.
const tabled_lengths = 2048

pub fn Census.new(source: Records, newcomers: [Record], thresholds: [Threshold]) -> Census {
  require thresholds.size <= max_thresholds
  claim result.is_of(source)

  sorted = thresholds.sorted()
  var bands = List.filled(sorted.size + 1, Band {}), rests = List<Rest>()
  var tally = Tally {}, sheet = Sheet.new()
  for block in 0..source.blocks.size {
    spec done = items_in(source.blocks[..block])

    invariant tally.holds(done, 0) and are_banded(bands, sorted, done, 0)
    invariant rests.size == block
    invariant every i in 0..block { rests[i].is_within(source.blocks[i].items(), sorted) }

    source.unpack_numbers(block, edit sheet)
    proof records.one_more_block(source.blocks, block)
    tally.add_sheet(sheet, sorted, edit bands, proof_only(done))
    rests.push(own_bytes(sheet, sorted))
  }

  tally.empty_into(sorted, edit bands, proof_only(source.items()))

  rests.push(Rest { heads: 0, bodies: [0; max_thresholds] })
  for i in reverse 0..source.blocks.size {
    invariant rests.size == source.blocks.size + 1
    invariant every j in 0..i { rests[j].is_within(source.blocks[j].items(), sorted) }
    invariant every j in i..rests.size { rests[j].is_within(items_in(source.blocks[j..]), sorted) }

    proof records.one_more_block(source.blocks, i)
    rests[i] = rests[i].plus(rests[i + 1])
  }

  (new_bands, new_heads) = count_newcomers(newcomers, sorted)
  Census { thresholds: sorted, bands, new_bands, new_heads, rests }
}

// Returns their bands, and the bytes of their headers and keys. These only guide which layouts are
// tested, and no count depends on them.
fn count_newcomers(newcomers: [Record], thresholds: [Threshold]) -> (List<Band>, Int) {
  var tally = Tally {}, bands = List.filled(thresholds.size + 1, Band {}), heads = 0
  for newcomer in newcomers {
    tally.add(newcomer.length, 0, thresholds, edit bands)
    heads += entry_header_bytes + Int(newcomer.key_size)
  }

  tally.empty_into(thresholds, edit bands, proof_only([]))
  (bands, heads)
}

fn Rest.plus(self, later: Rest) -> Rest {
  claim result.heads == @heads + later.heads
  claim every k in 0..max_thresholds { result.bodies[k] == @bodies[k] + later.bodies[k] }

  var sum = Rest { heads: @heads + later.heads, bodies: @bodies }
  for k in 0..max_thresholds { sum.bodies[k] += later.bodies[k] }
  sum
}

// For each length, its records' accesses above their number. The limits keep each within 32 bits.
type Tally { by_length: [u64; tabled_lengths] = [0; tabled_lengths] }

// `done` is what was added before.
inline fn Tally.add_sheet(
  edit self,
  sheet: Sheet,
  thresholds: [Threshold],
  edit bands: [Band],
  done: ProofOnly<List<Item>>,
) {
  proved require thresholds.is_sorted()
    and @holds(done, 0)
    and are_banded(bands, thresholds, done, 0)
  proved require (done + sheet.items()).size < 1 << 32
    and accesses_of(done + sheet.items()) < 1 << 32
  claim @holds(done + sheet.items(), 0) and are_banded(bands, thresholds, done + sheet.items(), 0)

  for i in 0..sheet.count {
    spec so_far = done + sheet.items()[..i]

    invariant @holds(so_far, 0) and are_banded(bands, thresholds, so_far, 0)

    spec (was, were) = (self, bands)
    @add(sheet.lengths[i], sheet.accesses[i], thresholds, edit bands)
    prove done + sheet.items()[..i + 1] == so_far + [sheet.item(i)]
    proof bands_one_more(were, bands, thresholds, so_far, sheet.item(i))
  }
}

inline fn Tally.add(
  edit self,
  length: u32,
  accesses: u32,
  thresholds: [Threshold],
  edit bands: [Band],
) {
  claim @has_added(old self, length, accesses)
  claim if thresholds.is_sorted() {
    have_added(
      bands,
      old bands,
      thresholds,
      length,
      Int(length >= tabled_lengths),
      if length >= tabled_lengths { accesses } else { 0 },
    )
  }

  if length < tabled_lengths {
    @by_length[length] += (u64(accesses) << 32) | 1
  } else {
    bands[thresholds.partition_point(threshold => threshold < length)].add(length, 1, accesses)
  }
}

fn Tally.empty_into(
  self,
  thresholds: [Threshold],
  edit bands: [Band],
  items: ProofOnly<List<Item>>,
) {
  spec is_right =
    thresholds.is_sorted() and @holds(items, 0) and are_banded(old bands, thresholds, items, 0)
  claim if is_right { are_banded(bands, thresholds, items, tabled_lengths) }

  var band = 0
  for length in 0..tabled_lengths {
    invariant 0 <= band <= thresholds.size and (band == 0 or thresholds[band - 1] < length)
    invariant if is_right { are_banded(bands, thresholds, items, length) }

    spec were = bands
    both = @by_length[length]
    if both != 0 {
      while band < thresholds.size and thresholds[band] < length { band += 1 }
      bands[band].add(u32(length), u32.wrap(both), u32(both >> 32))
    }

    prove if is_right { are_banded(bands, thresholds, items, length + 1) } by {
      bands_one_more_length(were, bands, thresholds, items, length)
    }
  }
}

// An empty body is counted as a page, which does no harm, since it's never stored separately.
fn Band.add(edit self, length: u32, count: u32, accesses: u32) {
  claim every measure: Measure {
    @total(measure) == (old self).total(measure) + amount(measure, length, count, accesses)
  }

  @count += count
  @lengths += Int(count) * Int(length)
  @squares += F64(count) * F64(length) * F64(length)
  @accesses += accesses
  last_byte = max(length, 1) - 1
  for size in 0..page_size_count {
    pages = Int(last_byte / u32(layout.page_room(512 << size))) + 1
    @pages[size] += pages * Int(count)
    @page_reads[size] += pages * Int(accesses)
  }
}

// Returns the room that one block's records take.
simd fn own_bytes(sheet: Sheet, thresholds: [Threshold]) -> Rest {
  claim result.is_within(sheet.items(), thresholds)

  simd512.enable()
  var key_bytes: u32 = 0
  for i in 0..sheet.count {
    invariant entry_header_bytes * i + key_bytes <= head_bytes(sheet.items()[..i])

    key_bytes +%= sheet.key_sizes[i]
  }

  var rest = Rest {
    heads: entry_header_bytes * sheet.count + Int(key_bytes),
    bodies: [0; max_thresholds],
  }

  for k, threshold in thresholds {
    invariant every j in 0..k { rest.bodies[j] <= body_bytes(sheet.items(), thresholds[j]) }

    limit = min(u32(threshold), max_counted)
    var bytes: u32 = 0
    for i in 0..sheet.count {
      invariant bytes <= body_bytes(sheet.items()[..i], threshold)

      bytes +%= if sheet.lengths[i] <= limit { sheet.lengths[i] } else { 0 }
    }

    rest.bodies[k] = bytes
  }

  rest
}

// What a page size and a threshold settle between them.
pub data Split {
  page_size: PageSize,
  threshold: Threshold,
  rank: Int,  // of the threshold, among the census's
  separate_records: Int = 0,
  separate_pages: Int = 0,
  common_reads: Int = 0,  // of each access's first page, and its separate ones
  bytes: Int,             // that are left in the groups
  grown_bytes: Int,
  squares: F64 = 0.0,        // of the lengths that are left in the groups
  forced_overflow: Int = 0,  // the pages that long entries take, even with a group to themselves
  forced_reads: Int = 0,     // and the reads of those
}

pub spec fn forced_overflow(items: [Item], page_size: PageSize, threshold: Int) -> Int {
  items.sum(item => if item.length > threshold { 0 } else { extra_pages(item.length, page_size) })
}

pub spec fn forced_reads(items: [Item], page_size: PageSize, threshold: Int) -> Int {
  items.sum(item => {
    if item.length > threshold { 0 } else { item.accesses * extra_pages(item.length, page_size) }
  })
}

pub spec fn Split.is_of(self, items: [Item]) -> Bool {
  @separate_pages == separate_pages(items, @page_size, @threshold)
    and @common_reads == common_reads(items, @page_size, @threshold)
    and @forced_overflow == forced_overflow(items, @page_size, @threshold)
    and @forced_reads == forced_reads(items, @page_size, @threshold)
}

pub spec fn Census.has_ranked(self, split: Split) -> Bool {
  @thresholds.get(split.rank) == split.threshold
}

pub fn Census.split(self, page_size: PageSize, threshold: Threshold) -> Split {
  claim result.page_size == page_size and result.threshold == threshold and @has_ranked(result)
  claim every source: Records {
    if @is_of(source) { result.is_of(source.items()) }
  }

  rank = @thresholds.find(threshold) else panic("the census was taken for this threshold")
  size = (page_size / 512).trailing_zeros()
  heads = @rests[0].heads
  var split = Split { page_size, threshold, rank, bytes: heads, grown_bytes: heads + @new_heads }
  for i, band in @bands {
    invariant split.page_size == page_size and split.threshold == threshold and split.rank == rank
    invariant every source: Records {
      if @is_of(source) { split.is_as_far_as(source.items(), @thresholds, i) }
    }

    spec was = split
    split.common_reads += band.accesses
    if i > rank {
      split.separate_records += band.count
      split.separate_pages += band.pages[size]
      split.common_reads += band.page_reads[size]
      split.bytes += link_bytes * band.count
      split.grown_bytes += link_bytes * (band.count + @new_bands[i].count)
    } else {
      split.bytes += band.lengths
      split.grown_bytes += band.lengths + @new_bands[i].lengths
      split.squares += band.squares
      split.forced_overflow += band.pages[size] - band.count
      split.forced_reads += band.page_reads[size] - band.accesses
    }

    prove every source: Records {
      if @is_of(source) { split.is_as_far_as(source.items(), @thresholds, i + 1) }
    } by {
      split_one_more_band(was, split, source.items(), @thresholds, @bands, i, size)
    }
  }

  prove every source: Records {
    if @is_of(source) { split.is_of(source.items()) }
  } by {
    split_all_bands(split, source.items(), @thresholds)
  }

  split
}

// Returns no more than the bytes that the records from this block on leave in the groups.
pub fn Census.least_bytes_from(self, block: Int, split: Split) -> Int {
  claim every source: Records {
    if @is_of(source) and @has_ranked(split) {
      result <= items_in(source.blocks[block..]).sum(item => entry_bytes(item, split.threshold))
    }
  }

  @rests[block].heads + @rests[block].bodies[split.rank]
}
