import ./record { Record }

const given = [
  Record { hash: 1, length: 10, accesses: 3, key_size: 1 },
  Record { hash: 5, length: 20, accesses: 0, key_size: 2 },
  Record { hash: 9, length: 30, accesses: 4, key_size: 3 },
]

fn packed(records: [Record]) -> Block {
  var sheet = Sheet.new()
  sheet.count = records.size
  for i, record in records { sheet.set(i, record) }
  Block.pack(edit sheet)
}

fn agrees_with_given(blocks: [Block]) -> Bool {
  var totals = Totals {}
  for record in given { totals = totals.plus(Totals.of(record, "")) }
  agrees(blocks, totals)
}

test "records that are whole and in order pass, however they're divided" {
  expect agrees([], Totals {})
  expect agrees_with_given([packed(given)])
  expect agrees_with_given([packed(given[..1]), packed(given[1..])])
}

test "records that are lost, repeated or out of order don't" {
  expect not agrees_with_given([packed(given[1..])])
  expect not agrees_with_given([packed(given[..2]), packed(given[1..])])
  expect not agrees_with_given([packed(given[1..]), packed(given[..1])])
  expect not agrees_with_given([packed([given[0], given[2], given[1]])])
}

test "nor do records that are altered, even if their sums stay the same" {
  (a, b, c) = (given[0], given[1], given[2])
  altered = each(
    [Record { ..a, hash: 2 }, Record { ..b, hash: 4 }, c],
    [Record { ..a, length: 20 }, Record { ..b, length: 10 }, c],
    [Record { ..a, accesses: 0 }, Record { ..b, accesses: 3 }, c],
    [Record { ..a, key_size: 2 }, Record { ..b, key_size: 1 }, c],
  )
  expect not agrees_with_given([packed(altered)])
}
