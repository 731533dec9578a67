import random
import ./model

// Sorts records whose hashes are chosen by the test, and returns each one's hash and key.
fn sorted(given: [(u32, Text)], expected_count: Size) -> List<(u32, Text)> {
  var sorter = Sorter.new(expected_count), totals = Totals {}
  for (hash, text) in given {
    key = sorter.keep_key(text)
    record = Record { hash, length: 0, accesses: 0, key_size: u16(text.size), key }
    sorter.add(record)
    totals = totals.plus(Totals.of(record, text))
  }

  records = sorter.finish(totals)
  expect records.blocks.all(block => 0 < block.count <= max_block_size)
  model.items_of(records)
    .map(record => (record.hash, record.key_bytes(records.long_keys).utf8_lossy()))
}

test "records are sorted by hash and then by key, however their hashes bunch" (seed: u16) {
  var rng = random.new(seed)
  mask = [u32(0xffff_ffff), 0xff, 0xf000_000f, 0x00ff_f000, 0][rng.below(5)]
  given = List.filled_by(rng.below(200), i => {
    (u32.wrap(rng.next()) & mask, "{rng.below(10)}{"k".repeat(rng.below(20))}-{i}")
  })

  expect sorted(given, [0, 200, 30_000][rng.below(3)]) == given.sorted()
}

test "a bucket may fill several blocks" {
  var rng = random.new(1)
  given = List.filled_by(5000, i => (u32.wrap(rng.next()), "{i}"))
  expect sorted(given, each(0, 20_000)) == given.sorted()
}

test "of several repeated keys, the first in order is named" {
  long = "a key that's too long for a record"
  given: List<(u32, Text)> = [
    (0xffff_0000, "a"),
    (9, long),
    (0xffff_0000, "a"),
    (9, "b"),
    (9, long),
  ]
  expect sorted(given, each(5, 30_000)) fails RepeatedKey {
    key: "a key that's too long for a record",
  }
}
