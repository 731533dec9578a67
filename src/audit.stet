// Checks a file's packed records against what was read, so that nothing after this has to trust the
// sort or the packing.
import cpu/simd512
import ./block { Block, Sheet }
import ./layout
import ./record { Item, are_in_order }
import ./records { items_in, max_length }
import ./totals { Totals, number_checksum }

// Whether the blocks are in order, and add up to the totals.
pub fn agrees(blocks: [Block], totals: Totals) -> Bool {
  claim if result {
    are_in_order(items_in(blocks)) and every block in blocks { block.count > 0 }
  }

  claim if result {
    items_in(blocks).size == totals.records and accesses_of(items_in(blocks)) == totals.accesses
  }

  var found = Totals {}, sheet = Sheet.new(), last_hash: u32 = 0
  for number, block in blocks {
    spec done = items_in(blocks[..number])

    invariant are_in_order(done) and every item in done { item.hash <= last_hash }
    invariant done.size == found.records and accesses_of(done) == found.accesses

    block.unpack_numbers(edit sheet)
    if sheet.count == 0 or sheet.hashes[0] < last_hash or not is_in_order(sheet) { return false }
    last_hash = sheet.hashes[sheet.count - 1]
    found = found.plus(totals_of(sheet))
  }

  found == Totals { ..totals, entry_sum: 0 }
}

pub spec fn accesses_of(items: [Item]) -> Int { items.sum(item => Int(item.accesses)) }

simd fn is_in_order(sheet: Sheet) -> Bool {
  claim if result { are_in_order(sheet.items()) }

  simd512.enable()
  var faults: u32 = 0
  for i in 1..sheet.count {
    invariant if faults == 0 {
      every j in 1..i { sheet.hashes[j - 1] <= sheet.hashes[j] }
    }

    faults |= u32(sheet.hashes[i] < sheet.hashes[i - 1])
  }

  var longest: u32 = 0, longest_key: u32 = 0
  for i in 0..sheet.count {
    longest = max(longest, sheet.lengths[i])
    longest_key = max(longest_key, sheet.key_sizes[i])
  }

  faults == 0 and longest <= max_length and longest_key <= u16.max_value()
}

// This leaves out the keys, which the copies check.
simd fn totals_of(sheet: Sheet) -> Totals {
  claim result.records == sheet.count and result.accesses == accesses_of(sheet.items())

  simd512.enable()
  var bytes: u64 = 0, accesses: u64 = 0, number_sum: u64 = 0
  for i in 0..sheet.count {
    (length, key_size) = (sheet.lengths[i], sheet.key_sizes[i])
    bytes +%= u64(length) + u64(key_size)
    accesses +%= u64(sheet.accesses[i])
    number_sum +%= number_checksum(sheet.hashes[i], length, sheet.accesses[i], key_size)
  }

  Totals {
    records: sheet.count,
    inline_bytes: Int(bytes) + layout.entry_header_bytes * sheet.count,
    accesses: Int(accesses),
    number_sum,
  }
}
