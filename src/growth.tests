import ./layout { Layout }
import ./model
import ./plain_search

fn grow(items: [Record], added: Size) -> List<Record> {
  (items.list() + newcomers(model.file_of(items, 7), added)).sorted_by(record => record.hash)
}

test "growth compounds each month" {
  expect added_count(1000, 10, 2) == 210
  expect added_count(1000, 0.5, 1) == 5
  expect added_count(1000, 0, Int.max_value()) == 0
  expect added_count(1000, 10, 0) == 0
  expect added_count(0, 100, 5000) == 0
}

test "a forecast past the limits is refused" {
  expect added_count(50_000_000, 100, 1) == 50_000_000
  expect added_count(50_000_001, 100, 1) fails Outgrown {}
  expect added_count(1, 100, each(100, 5000, Int.max_value())) fails Outgrown {}

  huge = [Record { hash: 0, length: (1 << 30) - 11, accesses: 1, key_size: 1 }]
  expect grow(huge, 255).size == 256
  expect grow(huge, 256) fails Outgrown {}
}

test "a grown file keeps its records, their order and their accesses" {
  items = model.items_of(model.made_up(200, 1)).filter(record => record.accesses > 0)
  added = each(0, 1, 70, 1000)
  grown = grow(items, added)
  expect grown.size == items.size + added
  expect grown.filter(record => record.accesses > 0) == items
  expect grown == plain_search.grow(items, added)
  expect newcomers(model.file_of(items), added).is_sorted_by(record => record.hash)
}

test "a file that doubles has twice the bytes, and overflows as a real one of that size does" {
  items = model.items_of(model.made_up(4000, 1))
  grown = grow(items, 4000)
  expect grown.sum(record => record.inline_bytes())
    == 2 * items.sum(record => record.inline_bytes())

  crowded = Layout { groups: 1000, page_size: 512, threshold: 300 }
  forecast = Int(model.counts(grown, crowded).overflow)
  real = Int(model.counts(model.items_of(model.made_up(8000, 2)), crowded).overflow)
  expect (forecast - real).abs() < real / 20
}
