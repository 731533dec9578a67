// What's known of one record, in 32 bytes that can be moved and packed as a single vector.
import ./layout { entry_header_bytes }

pub const record_bytes = 32

// A longer key is kept in its file's list of long keys, and the record says where.
pub const max_short_key = 15

// The hash, the length, the accesses in a day and the key's size take four bytes each. Then comes a
// short key that's padded with zeros, or the position of a long one.
pub data Record { bytes: [u8; record_bytes] }

// `key` is the last 16 bytes, as two little-endian numbers.
pub inline fn Record.new(
  hash: u32,
  length: u32,
  accesses: u32,
  key_size: u16,
  key: (u64, u64) = (0, 0),
) -> Record {
  var bytes = [u8(0); record_bytes]
  bytes.store_le32(0, hash)
  bytes.store_le32(4, length)
  bytes.store_le32(8, accesses)
  bytes.store_le32(12, key_size)
  bytes.store_le64(16, key.0)
  bytes.store_le64(24, key.1)
  Record { bytes }
}

pub inline fn Record.hash(self) -> u32 { @bytes.load_le32(0) }

pub inline fn Record.length(self) -> u32 { @bytes.load_le32(4) }

pub inline fn Record.accesses(self) -> u32 { @bytes.load_le32(8) }

pub inline fn Record.key_size(self) -> u16 { @bytes.load_le16(12) }

pub inline fn Record.short_key(self) -> (u64, u64) { (@bytes.load_le64(16), @bytes.load_le64(24)) }

pub inline fn Record.long_key(self, long_keys: [u8]) -> [u8] {
  at = Int(@bytes.load_le64(16))
  long_keys[at..at + Int(@key_size())]
}

pub fn Record.key(self, long_keys: [u8]) -> [u8] {
  size = Int(@key_size())
  if size <= max_short_key { @bytes[16..16 + size] } else { @long_key(long_keys) }
}

// Returns the short key of this size that some bytes start with, as a record holds it.
pub inline fn short_key_in(bytes: [u8], size: Int) -> (u64, u64) {
  require bytes.size >= 16, 0 <= size <= max_short_key

  mask = ones_then_zeros[16 - size..]
  (bytes.load_le64(0) & mask.load_le64(0), bytes.load_le64(8) & mask.load_le64(8))
}

const ones_then_zeros: List<u8> = List.filled_by(32, i => if i < 16 { 0xff } else { 0 })

// Returns the size of the record's entry when it holds the body.
pub inline fn Record.inline_bytes(self) -> Int {
  entry_header_bytes + Int(@key_size()) + Int(@length())
}
