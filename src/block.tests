import random

fn round_trip(records: [Record]) -> Block {
  block = Block.pack(records, List.filled_by(records.size, i => u64(i)))
  var found = List.filled(records.size, Record.new(0, 0, 0, 0))
  block.unpack(0, edit found)
  expect found == records
  for i, record in records { expect block.get(i) == record }
  block
}

test "any records come back as they were" (first: Record, others: List<Record>) {
  _ = round_trip([first].list() + others)
}

test "records come back whichever of their bits vary" (first: Record, seed: u16) {
  var rng = random.new(seed)
  masks = List.filled_by(record_bytes, _ => [u8(0), 0, 1, 0x0f, 0x0f, 0x10, 0xff][rng.below(7)])
  _ = round_trip(List.filled_by(1 + rng.below(9), _ => {
    var record = first
    for k, mask in masks { record.bytes[k] ^= u8.wrap(rng.next()) & mask }
    record
  }))
}

test "what doesn't vary takes no room, and a digit takes half a byte" {
  records =
    ["ORD*1234", "ORD*9876"].map(key => Record.new(7, 300, 1, 8, (key.bytes.load_le64(0), 0)))
  expect round_trip(records).stride == 2
}
