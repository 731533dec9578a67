// A series of entries without their bodies, as they're put into a copy and taken out of it.
import ./block { Sheet }
import ./layout { entry_header_bytes }
import ./record { Key, max_short_key }
import ./records { Records }
import ./totals { head_checksum, long_key_checksum }

// An entry's head is its header and, if that's short, its key. It's padded with zeros to this size,
// so that it can be moved as one vector.
pub const head_bytes = 32

// The long keys lie end to end, in the entries' order.
pub data Entries { heads: [u8], long_keys: [u8] }

pub inline fn hash_in(head: [u8]) -> u32 { head.load_le32(0) }

pub inline fn length_in(head: [u8]) -> u32 { head.load_le32(4) }

pub inline fn key_size_in(head: [u8]) -> u16 { head.load_le16(8) }

pub inline fn Entries.count(self) -> Size { @heads.size / head_bytes }

pub inline fn Entries.head(self, at: Int) -> [u8] { @heads[at * head_bytes..][..head_bytes] }

// Returns how many have lower hashes. They must be in the order of their hashes.
pub fn Entries.count_below(self, hash: Int) -> Size {
  var low = 0, high = @count()
  while low < high {
    middle = (low + high) / 2
    if hash_in(@head(middle)) < hash { low = middle + 1 } else { high = middle }
  }

  low
}

pub fn Entries.part(self, start: Size, end: Size) -> Entries {
  Entries {
    heads: @heads[start * head_bytes..end * head_bytes],
    long_keys: @long_keys[@long_bytes_before(start)..@long_bytes_before(end)],
  }
}

// Returns what `Totals.entry_sum` would be for an export of these entries.
pub fn Entries.checksum(self) -> u64 {
  var sum: u64 = 0, long_keys = @long_keys
  for i in 0..@count() {
    head = @head(i)
    (hash, key_size) = (hash_in(head), key_size_in(head))
    key = Key {
      low: head.load_le64(entry_header_bytes),
      high: head.load_le64(entry_header_bytes + 8),
    }

    sum +%= head_checksum(hash, length_in(head), key_size, key)
    if key_size > max_short_key {
      sum +%= long_key_checksum(hash, long_keys[..key_size])
      long_keys = long_keys[key_size..]
    }
  }

  sum
}

fn Entries.long_bytes_before(self, end: Size) -> Int {
  if @long_keys.is_empty() { return 0 }
  var bytes = 0
  for i in 0..end {
    size = key_size_in(@head(i))
    if size > max_short_key { bytes += size }
  }

  bytes
}

// Some of a file's records, as they were supplied.
pub type Supplied { heads: List<u8>, long_keys: List<u8>, pub readonly accesses: List<u32> }

pub fn Supplied.entries(self) -> Entries { Entries { heads: @heads, long_keys: @long_keys } }

// Returns the records whose hashes are at least `low`, and below `high`.
pub fn Supplied.between(source: Records, low: Int, high: Int) -> Supplied {
  first = source.blocks.partition_point(block => block.last_hash < low)
  blocks = source.blocks[
    first..max(source.blocks.partition_point(block => block.first.hash < high), first)
  ]
  most = blocks.sum(block => block.count)
  var made = Supplied { heads: List.filled(most * head_bytes, 0), long_keys: [], accesses: [] }
  made.accesses.reserve(most)

  var sheet = Sheet.new()
  for block in blocks {
    block.unpack_numbers(edit sheet)
    block.unpack_keys(edit sheet)
    hashes = sheet.hashes[..sheet.count]
    (start, end) =
      (hashes.partition_point(hash => hash < low), hashes.partition_point(hash => hash < high))
    for i in start..if source.long_keys.is_empty() { start } else { end } {
      if sheet.key_sizes[i] <= max_short_key { continue }
      made.long_keys.extend(sheet.get(i).long_key(source.long_keys))
      sheet.key_lows[i] = 0
    }

    write_heads(sheet, start, end, edit made.heads[made.accesses.size * head_bytes..])
    made.accesses.extend(sheet.accesses[start..end])
  }

  made.heads.truncate(made.accesses.size * head_bytes)
  made
}

fn write_heads(sheet: Sheet, start: Size, end: Size, edit heads: [u8]) {
  require start <= end <= sheet.count, (end - start) * head_bytes <= heads.size

  for i in start..end {
    edit head = heads[(i - start) * head_bytes..][..head_bytes]
    head.store_le32(0, sheet.hashes[i])
    head.store_le32(4, sheet.lengths[i])
    head.store_le16(8, u16(sheet.key_sizes[i]))
    head.store_le64(entry_header_bytes, sheet.key_lows[i])
    head.store_le64(entry_header_bytes + 8, sheet.key_highs[i])
  }
}
