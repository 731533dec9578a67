// What's known of one record, in 32 bytes that can be moved and packed as a single vector.
import ./layout { entry_header_bytes }

pub const record_bytes = 32

// A longer key is kept in its file's list of long keys, and the record says where.
pub const max_short_key = 15

// The hash, the length, the accesses in a day and the key's size take four bytes each. Then comes a
// short key that's padded with zeros, or the position of a long one.
pub data Record { bytes: [u8; record_bytes] }

// `key` is the last 16 bytes, as two little-endian numbers.
pub inline fn Record.new(
  hash: u32,
  length: u32,
  accesses: u32,
  key_size: u16,
  key: (u64, u64) = (0, 0),
) -> Record {
  var bytes = [u8(0); record_bytes]
  bytes.store_le32(0, hash)
  bytes.store_le32(4, length)
  bytes.store_le32(8, accesses)
  bytes.store_le32(12, key_size)
  bytes.store_le64(16, key.0)
  bytes.store_le64(24, key.1)
  Record { bytes }
}

pub inline fn Record.hash(self) -> u32 { @bytes.load_le32(0) }

pub inline fn Record.length(self) -> u32 { @bytes.load_le32(4) }

pub inline fn Record.accesses(self) -> u32 { @bytes.load_le32(8) }

pub inline fn Record.key_size(self) -> u16 { @bytes.load_le16(12) }

pub inline fn Record.key(self, long_keys: [u8]) -> [u8] {
  size = Int(@key_size())
  if size <= max_short_key { return @bytes[16..16 + size] }
  at = Int(@bytes.load_le64(16))
  long_keys[at..at + size]
}

// Returns the size of the record's entry when it holds the body.
pub inline fn Record.inline_bytes(self) -> Int {
  entry_header_bytes + Int(@key_size()) + Int(@length())
}
