fn checksums(records: [Record]) -> (u64, u64) {
  var sum = Totals {}
  for record in records { sum = sum.plus(Totals.of(record, record.key_bytes([]))) }
  (sum.number_sum, sum.entry_sum)
}

const first = Record {
  hash: 1,
  length: 300,
  accesses: 7,
  key_size: 9,
  key: Key { low: 5, high: 1 },
}

const second = Record { hash: 2, length: 40, accesses: 0, key_size: 3, key: Key { low: 6 } }

test "the checksums ignore the records' order, but not their number" {
  both = checksums([first, second])
  expect checksums([second, first]) == both
  other = checksums(each([first].list(), [first, first], [first, second, second]))
  expect other.0 != both.0 and other.1 != both.1
}

test "the checksums notice a part that has moved to another record" {
  (numbers, entries) = checksums([first, second])
  lengths = checksums([Record { ..first, length: 40 }, Record { ..second, length: 300 }])
  hashes = checksums([Record { ..first, hash: 2 }, Record { ..second, hash: 1 }])
  sizes = checksums([Record { ..first, key_size: 3 }, Record { ..second, key_size: 9 }])
  expect [lengths, hashes, sizes].all(moved => moved.0 != numbers and moved.1 != entries)
  expect checksums([Record { ..first, accesses: 0 }, Record { ..second, accesses: 7 }]).0 != numbers
  expect checksums([Record { ..first, key: second.key }, Record { ..second, key: first.key }]).1
    != entries
}
