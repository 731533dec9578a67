// What's known of one record.
import ./layout { entry_header_bytes }

// A longer key is kept in its file's list of long keys, and the record says where.
pub const max_short_key = 15

pub data Record {
  hash: u32,
  length: u32,
  accesses: u32,  // in a day
  key_size: u16,
  key: Key = Key {},
}

// A short key that's padded with zeros, as two little-endian numbers. For a long one, `low` is
// where it starts.
pub data Key { low: u64 = 0, high: u64 = 0 }

pub spec fn Key.is_padded(self, bytes: [u8]) -> Bool {
  every k in 0..8 {
    u8.wrap(@low >> (8 * k)) == (bytes.get(k) else 0)
      and u8.wrap(@high >> (8 * k)) == (bytes.get(8 + k) else 0)
  }
}

// All that a prediction needs to know of a record. `is_new` marks one that's only forecast.
pub data Item { hash: u32, length: u32, accesses: u32, key_size: u32, is_new: Bool = false }

// Whether an export could give its sizes.
pub spec fn Item.is_valid(self) -> Bool { @length <= 1 << 30 and @key_size <= 65_535 }

// A record that's only forecast has no accesses.
pub spec fn forecast_items(newcomers: [Record]) -> [Item] {
  claim result.size == newcomers.size
  claim every i, newcomer in newcomers { result[i] == newcomer.forecast_item() }

  newcomers.map(newcomer => newcomer.forecast_item())
}

pub spec fn Record.forecast_item(self) -> Item {
  Item { hash: @hash, length: @length, accesses: 0, key_size: @key_size, is_new: true }
}

// Whether the items are valid, and in the order of their hashes.
pub spec fn are_in_order(items: [Item]) -> Bool {
  (every item in items { item.is_valid() }) and every j in 0..items.size {
    every i in 0..j { items[i].hash <= items[j].hash }
  }
}

pub proof fn parts_are_in_order(first: [Item], middle: [Item], last: [Item]) {
  require are_in_order(first + middle + last)
  claim are_in_order(middle)
}

pub inline fn Record.long_key(self, long_keys: [u8]) -> [u8] {
  long_keys[Int(@key.low)..][..@key_size]
}

pub fn Record.key_bytes(self, long_keys: [u8]) -> List<u8> {
  if @key_size > max_short_key { return copy @long_key(long_keys) }
  var bytes = concat([@key.low.le_bytes(), @key.high.le_bytes()])
  bytes.truncate(@key_size)
  bytes
}

// Returns the size of the record's entry when it holds the body.
pub inline fn Record.inline_bytes(self) -> Int {
  entry_header_bytes + Int(@key_size) + Int(@length)
}
