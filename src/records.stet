// The records of one hashed file, and how they're put in the order of their hashes.
import ./audit { accesses_of }
import ./block { Block, Sheet, max_block_size }
import ./record { Item, Key, Record, are_in_order, max_short_key }
import ./totals { Totals }

// These keep an entry's size and a page's number within 32 bits, and a day's page reads within 62.
pub const max_records = 100_000_000
pub const max_length = 1 << 30
pub const max_bytes = 256 << 30
pub const max_accesses = 4_000_000_000

// The records are in the order of their hashes and then of their keys, and no key comes twice.
pub type Records {
  pub readonly blocks: List<Block>,
  pub readonly long_keys: List<u8>,
  pub readonly count: Size,
  pub readonly accesses: Int,      // in a day
  pub readonly inline_bytes: Int,  // of the entries, when they hold the bodies
  pub readonly entry_sum: u64,     // the export's checksum, which a rebuilt copy has to have
}
  claim are_in_order(items_in(@blocks)) and every block in @blocks { block.count > 0 }
  claim items_in(@blocks).size == @count <= max_records
  claim accesses_of(items_in(@blocks)) == @accesses <= max_accesses

pub spec fn items_in(blocks: [Block]) -> [Item] {
  claim every item in result { not item.is_new }

  blocks.flat_map(block => block.items())
}

pub proof fn one_more_block(blocks: [Block], at: Int) {
  require 0 <= at < blocks.size
  claim items_in(blocks[..at + 1]) == items_in(blocks[..at]) + blocks[at].items()
  claim items_in(blocks[at..]) == blocks[at].items() + items_in(blocks[at + 1..])
  claim items_in(blocks) == items_in(blocks[..at]) + blocks[at].items() + items_in(blocks[at + 1..])
}

pub spec fn Records.items(self) -> [Item] { items_in(@blocks) }

// Unpacks all but the keys of one block. It's quickest to take the blocks in order.
pub fn Records.unpack_numbers(self, number: Int, edit sheet: Sheet) {
  claim sheet.count > 0 and sheet.items() == @blocks[number].items()
  claim are_in_order(sheet.items())

  @blocks[number].unpack_numbers(edit sheet)
  if @blocks.get(number + 1) is some(next) { next.prefetch_numbers() }
  proof one_more_block(@blocks, number)
}

// Records that are still to be sorted. They're dealt into buckets by the top bits of their hashes,
// so that each bucket can be sorted within the processor's cache.
pub type Sorter { buckets: List<List<Record>>, shift: Shift, long_keys: List<u8> = [] }

type Shift = Int where 32 - max_bucket_bits <= it <= 32

const bucket_size = 12_000
const max_bucket_bits = 10

// Takes about how many records there will be. A bad guess only costs time.
pub fn Sorter.new(expected: Size) -> Sorter {
  bits = min((expected / bucket_size).bit_width(), max_bucket_bits)
  share = min(expected, max_records) >> bits
  buckets = List.filled_by(1 << bits, _ => {
    var bucket = List<Record>()
    bucket.reserve_exact(share + share / 8)
    bucket
  })

  Sorter { buckets, shift: 32 - bits }
}

// Keeps a key if it's long, and returns what its record should hold.
pub fn Sorter.keep_key(edit self, key: [u8]) -> Key {
  claim if key.size <= max_short_key { result.is_padded(key) }

  if key.size <= max_short_key {
    return Key { low: key.load_le64_padded(), high: key[min(key.size, 8)..].load_le64_padded() }
  }

  @long_keys.extend(key)
  Key { low: u64(@long_keys.size - key.size) }
}

pub inline fn Sorter.add(edit self, record: Record) {
  edit bucket = @buckets[Int(record.hash) >> @shift]
  bucket.prefetch(bucket.size + 4)
  bucket.push(record)
}

pub data RepeatedKey { key: Text }

// Takes the totals of the records that were added.
pub fn Sorter.finish(take self, totals: Totals, block_size: Int = max_block_size) -> Records
    fails RepeatedKey {
  require 1 <= block_size <= max_block_size
  require totals.records <= max_records, totals.accesses <= max_accesses

  Sorter { buckets, shift, long_keys } = take self
  var parts = List<(List<Record>, List<Block>)>()
  for bucket in take buckets { parts.push((bucket, [])) }

  // Each bucket is dropped as soon as it's packed, so that the blocks can use its memory.
  parts.parallel_each((_, edit part) => {
    bucket = part.0.take()
    order = order_of(bucket, shift, (edit run) => sort_run(edit run, bucket, long_keys))
    pieces = order.size.ceil_div(block_size)
    var sheet = Sheet.new()
    part.1 = List.filled_by(pieces, i => {
      gather(bucket, order[i * order.size / pieces..(i + 1) * order.size / pieces], edit sheet)
      Block.pack(edit sheet)
    })
  })

  var blocks = List<Block>()
  for part in take parts { blocks.append(take part.1) }
  if not audit.agrees(blocks, totals) { panic("the packed records aren't those that were read") }
  Totals { records: count, accesses, inline_bytes, entry_sum, .. } = totals
  Records { blocks, long_keys, count, accesses, inline_bytes, entry_sum }
}

fn gather(records: [Record], order: [u64], edit sheet: Sheet) {
  sheet.count = order.size
  for i, entry in order { sheet.set(i, records[u32.wrap(entry)]) }
}

// Returns the records in the order of their hashes alone, without looking at their keys.
pub fn Sorter.by_hash(take self) -> List<Record> {
  @buckets.parallel_each((_, edit bucket) => {
    bucket =
      order_of(bucket, @shift, (edit run) => run.sort()).map(entry => bucket[u32.wrap(entry)])
  })

  var sorted = List<Record>()
  sorted.reserve_exact(@buckets.sum(bucket => bucket.size))
  for edit bucket in @buckets { sorted.append(bucket.take()) }
  sorted
}

const max_digit_bits = 11
const digit_mask = (1 << max_digit_bits) - 1

// Returns each record's hash above its position, in order. The hashes differ only below `shift`.
//
// Two passes of a radix sort take enough bits to part nearly all of the hashes. The few runs that
// are left are then passed to `sort`.
fn order_of<E>(records: [Record], shift: Shift, sort: fn(edit [u64]) fails E) -> List<u64> {
  bits = min(records.size.bit_width() / 2 + 4, max_digit_bits)
  (high_at, low_at) = (32 + shift - bits, 32 + shift - 2 * bits)
  mask = ((u64(1) << bits) - 1) & digit_mask

  var order = List.filled(records.size, u64(0))
  var lows = [u32(0); digit_mask + 1], highs = [u32(0); digit_mask + 1]
  for i, record in records {
    entry = (u64(record.hash) << 32) | u64(i)
    order[i] = entry
    lows[Int((entry >> low_at) & mask)] += 1
    highs[Int((entry >> high_at) & mask)] += 1
  }

  var spare = List.filled(records.size, u64(0))
  distribute(order, edit spare, edit lows, low_at, mask)
  distribute(spare, edit order, edit highs, high_at, mask)

  var end = 1
  while end < order.size {
    if order[end] >> 32 <= order[end - 1] >> 32 {
      top = order[end] >> low_at
      var start = end - 1
      while start > 0 and order[start - 1] >> low_at == top { start -= 1 }
      while end < order.size and order[end] >> low_at == top { end += 1 }
      sort(edit order[start..end])
    }

    end += 1
  }

  order
}

// One pass of the radix sort. `places` starts as the count of each digit.
inline fn distribute(
  from: [u64],
  edit to: [u64],
  edit places: [u32; digit_mask + 1],
  digit_at: Int,
  mask: u64,
) {
  var total = u32(0)
  for digit in 0..=Int(mask) { (places[digit], total) = (total, total + places[digit]) }
  for entry in from {
    edit place = places[Int((entry >> digit_at) & mask)]
    to[place] = entry
    place += 1
  }
}

// Equal hashes go in the order of their keys, so that nothing depends on the order of the export.
fn sort_run(edit run: [u64], records: [Record], long_keys: [u8]) fails RepeatedKey {
  run.sort_with((a, b) => {
    if a >> 32 != b >> 32 { return a < b }
    records[u32.wrap(a)].key_bytes(long_keys).less(records[u32.wrap(b)].key_bytes(long_keys))
  })

  for i in 1..run.size {
    if run[i] >> 32 != run[i - 1] >> 32 { continue }
    key = records[u32.wrap(run[i])].key_bytes(long_keys)
    if key == records[u32.wrap(run[i - 1])].key_bytes(long_keys) {
      fail RepeatedKey { key: key.utf8_lossy() }
    }
  }
}
