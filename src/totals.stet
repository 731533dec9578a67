// What an export's records add up to, as they're read.
//
// Two of the totals are checksums, which don't depend on the records' order. The packed records
// have to give the first, and a rebuilt copy has to give the second. So a record that's lost, added
// or altered anywhere in between is noticed.
import xxh
import ./record { Key, Record, max_short_key }

pub data Totals {
  records: Int = 0,
  inline_bytes: Int = 0,  // of the entries, when they hold the bodies
  accesses: Int = 0,      // in a day
  number_sum: u64 = 0,    // of all that a prediction depends on
  entry_sum: u64 = 0,     // of all that a rebuild has to keep
}

pub fn Totals.of(record: Record, key: [u8]) -> Totals {
  Record { hash, length, accesses, key_size, .. } = record
  Totals {
    records: 1,
    inline_bytes: record.inline_bytes(),
    accesses,
    number_sum: number_checksum(hash, length, accesses, key_size),
    entry_sum: head_checksum(hash, length, key_size, record.key) +% long_key_checksum(hash, key),
  }
}

pub fn Totals.plus(self, other: Totals) -> Totals {
  Totals {
    records: @records + other.records,
    inline_bytes: @inline_bytes + other.inline_bytes,
    accesses: @accesses + other.accesses,
    number_sum: @number_sum +% other.number_sum,
    entry_sum: @entry_sum +% other.entry_sum,
  }
}

pub inline fn number_checksum(hash: u32, length: u32, accesses: u32, key_size: u32) -> u64 {
  mix(mix(pair(hash, length)) ^ pair(accesses, key_size))
}

// An entry's checksum is this one plus the next. A short key is in this, and a long one in that.
pub inline fn head_checksum(hash: u32, length: u32, key_size: u32, key: Key) -> u64 {
  short: u64 = if key_size <= max_short_key { u64.max_value() } else { 0 }
  mix(mix(mix(mix(pair(hash, length)) ^ u64(key_size)) ^ (key.low & short)) ^ (key.high & short))
}

pub fn long_key_checksum(hash: u32, key: [u8]) -> u64 {
  if key.size > max_short_key { xxh.xxh64(key, u64(hash)) } else { 0 }
}

inline fn pair(low: u32, high: u32) -> u64 { u64(low) | (u64(high) << 32) }

// No two numbers give the same result, so a change to one part of a record always shows.
inline fn mix(number: u64) -> u64 {
  product = number *% 0x9e37_79b9_7f4a_7c15
  product ^ (product >> 29)
}
