// A run of records, packed to take less memory.
//
// Records that are close in hash order have much in common: the top of the hash, the top of each
// number, and often a key's prefix and size. So a block keeps only the bytes that vary within it.
// Bytes that vary only in their low four bits, as digits do, are kept two to a byte.
import ./record { Record, record_bytes }

type Row = [u8; record_bytes]

pub type Block {
  pub readonly count: Size,
  packed: List<u8>,  // `stride` bytes for each record, and then enough to read a whole row
  stride: Stride,
  common: Row,   // each byte's bits that don't vary
  kept: Row,     // a mask of the bits that do
  source: Row,   // which packed byte has them
  is_high: Row,  // whether they're in its upper half
}

type Stride = Int where 0 <= it <= record_bytes

// Packs the records at the positions in the low 32 bits of `order`.
pub simd fn Block.pack(records: [Record], order: [u64]) -> Block {
  require order.size > 0

  first = records[u32.wrap(order[0])].bytes
  var varying = [u8(0); record_bytes]
  for at in order {
    row = records[u32.wrap(at)].bytes
    for k in 0..record_bytes { varying[k] |= row[k] ^ first[k] }
  }

  var block = Block.shaped(first, varying, order.size)

  // A packed byte is some bits of one of the record's bytes, below any four of another's.
  var low = [u8(0); record_bytes], low_mask = [u8(0); record_bytes], high = [u8(0); record_bytes]
  for k in 0..record_bytes {
    if block.is_high[k] != 0 {
      high[block.source[k]] = u8(k)
    } else if block.kept[k] != 0 {
      low[block.source[k]] = u8(k)
      low_mask[block.source[k]] = block.kept[k]
    }
  }

  shuffle_into(edit block.packed, block.stride, records, order, low, low_mask, high)
  block
}

// Returns a block of zeros that has a place for each bit that varies.
fn Block.shaped(first: Row, varying: Row, count: Size) -> Block {
  var common = first, kept = [u8(0); record_bytes]
  var source = [u8(0); record_bytes], is_high = [u8(0); record_bytes]
  var stride = 0, half_full: Int? = none
  for k in 0..record_bytes {
    if varying[k] == 0 { continue }
    kept[k] = if varying[k] < 16 { 0x0f } else { 0xff }
    common[k] &= ~kept[k]
    if varying[k] < 16 and half_full.take() is some(at) {
      source[k] = u8(at)
      is_high[k] = 1
      continue
    }

    if varying[k] < 16 { half_full = stride }
    source[k] = u8(stride)
    stride += 1
  }

  packed = List.filled(count * stride + record_bytes, u8(0))
  Block { count, packed, stride, common, kept, source, is_high }
}

simd fn shuffle_into(
  edit packed: [u8],
  stride: Stride,
  records: [Record],
  order: [u64],
  low: Row,
  low_mask: Row,
  high: Row,
) {
  var to = 0
  for at in order {
    var row = [u8(0); record_bytes], out = [u8(0); record_bytes]
    given = records[u32.wrap(at)].bytes
    for k in 0..record_bytes { row[k] = given[k] }
    for k in 0..record_bytes {
      out[k] = (row[low[k] & 31] & low_mask[k]) | ((row[high[k] & 31] <<% 4) & ~low_mask[k])
    }

    packed[to..to + record_bytes].copy_from(out)  // The next record overwrites what's spare.
    to += stride
  }
}

// Fills `out` with the records from position `first` on.
pub simd fn Block.unpack(self, first: Size, edit out: [Record]) {
  require first + out.size <= @count

  (packed, stride) = (@packed[..], @stride)
  var source = @source, is_high = @is_high, kept = @kept, common = @common
  var from = first * stride
  for edit record in out {
    var row = [u8(0); record_bytes], bytes = [u8(0); record_bytes]
    given = packed[from..from + record_bytes]
    for k in 0..record_bytes { row[k] = given[k] }
    for k in 0..record_bytes {
      byte = row[source[k] & 31]
      bytes[k] = ((if is_high[k] != 0 { byte >> 4 } else { byte }) & kept[k]) | common[k]
    }

    record = Record { bytes }
    from += stride
  }
}

pub fn Block.get(self, at: Size) -> Record {
  require at < @count

  var one = [Record { bytes: @common }]
  @unpack(at, edit one)
  one[0]
}
