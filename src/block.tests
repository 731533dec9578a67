import random

fn round_trip(given: [Record]) -> Block {
  records = given.sorted_by(record => record.hash)
  var sheet = Sheet.new()
  sheet.count = records.size
  for i, record in records { sheet.set(i, record) }
  block = Block.pack(edit sheet)

  sheet = Sheet.new()
  block.unpack_numbers(edit sheet)
  block.unpack_keys(edit sheet)
  expect List.filled_by(sheet.count, i => sheet.get(i)) == records
  expect block.first == records[0] and block.last_hash == records[records.size - 1].hash
  block
}

test "any records come back as they were" (first: Record, others: List<Record>) {
  _ = round_trip([first].list() + others.first_items(max_block_size - 1).list())
}

test "records come back whichever of their bits vary" (first: Record, seed: u16) {
  var rng = random.new(seed)
  masks = List.filled_by(6, _ => (rng.next() | rng.next()) >> rng.below(64))
  _ = round_trip(
    List.filled_by([1 + rng.below(70), max_block_size][rng.below(20) / 19], _ => Record {
      hash: first.hash ^ u32.wrap(rng.next() & masks[0]),
      length: first.length ^ u32.wrap(rng.next() & masks[1]),
      accesses: first.accesses ^ u32.wrap(rng.next() & masks[2]),
      key_size: first.key_size ^ u16.wrap(rng.next() & masks[3]),
      key: Key {
        low: first.key.low ^ (rng.next() & masks[4]),
        high: first.key.high ^ (rng.next() & masks[5]),
      },
    })
  )
}

test "what doesn't vary takes no room, and a digit takes half a byte" {
  records = ["ORD*1234", "ORD*9898"].map(text => {
    Record {
      hash: 7,
      length: 300,
      accesses: 1,
      key_size: 8,
      key: Key { low: text.bytes.load_le64(0) },
    }
  })

  expect round_trip(records).first_bit(field_count) == 16
}
