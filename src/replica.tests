import ./record { Record }
import ./model { Row, Shape }
import ./records { Sorter }
import ./totals { Totals }

const small = Layout { groups: 3, page_size: 512, threshold: 300 }

fn parse(rows: Str) -> Records { model.parse("key,length,accesses\n{rows}") }

fn all_of(shape: Layout) -> Span { Span { start: 0, end: shape.groups } }

fn supplied_of(source: Records) -> Supplied { Supplied.between(source, 0, 1 << 32) }

fn copy_of(source: Records, shape: Layout) -> Replica {
  supplied = supplied_of(source)
  build(supplied.entries(), shape, all_of(shape))
}

fn Replica.scanned(self, most: Size) -> Scan {
  var scan = Scan.new(most)
  _ = @read_groups(@groups, edit scan)
  scan
}

fn Replica.found_for(self, source: Records) -> Found {
  supplied = supplied_of(source)
  var scan = Scan.new(source.count)
  @measure(supplied.entries(), supplied.accesses, 0, edit scan)
}

fn Replica.counts_for(self, source: Records) -> Counts { @found_for(source).counts }

test "every record survives any series of rebuilds" (
  rows: List<Row>,
  a: Shape,
  b: Shape,
  c: Shape,
) {
  var scan = copy_of(model.records_of(rows), a.layout()).scanned(rows.size)
  for shape in [b.layout(), c.layout()] {
    scan = build(scan.entries(), shape, all_of(shape)).scanned(rows.size)
  }

  var found = List<(Text, Int)>()
  for i in 0..scan.count {
    entry = scan.entries().part(i, i + 1)
    size = key_size_in(entry.heads)
    key = if size > max_short_key { entry.long_keys } else { entry.heads[10..10 + size] }
    found.push((key.utf8_lossy(), Int(length_in(entry.heads))))
  }

  var supplied = List<(Text, Int)>()
  for i, row in rows {
    supplied.push(("{i}{"x".repeat(row.key_padding)}", row.length))
  }

  expect found.sorted() == supplied.sorted()
}

test "a rebuilt copy has the predicted pages and reads" (rows: List<Row>, a: Shape, b: Shape) {
  source = model.records_of(rows)
  measured = rebuild(source, a.layout(), b.layout()).after
  expect measured == model.predicted(source, b.layout())
  expect measured == model.counts(model.items_of(source), b.layout())
}

test "the copies have the same counts in any number of parts" (
  rows: List<Row>,
  a: Shape,
  b: Shape,
) {
  items = model.items_of(model.records_of(rows))
  expected = Measured {
    before: model.counts(items, a.layout()),
    after: model.counts(items, b.layout()),
  }

  source = model.file_of(items, 3)
  for count in 1..=b.groups {
    expect rebuild_in_parts(source, a.layout(), b.layout(), count) == expected
  }
}

test "a record at either end of a group is in just one part" {
  hashes = [
    u32(0),
    0x3fff_ffff,
    0x4000_0000,
    0x5555_5555,
    0x5555_5556,
    0x7fff_ffff,
    0x8000_0000,
    0xffff_ffff,
  ]
  items = hashes.map(hash => Record { hash, length: 280, accesses: 1, key_size: 1 })
  (before, after) =
    (Layout { ..small, groups: each(2, 3, 4) }, Layout { ..small, groups: each(3, 4) })
  expect rebuild_in_parts(model.file_of(items, 2), before, after, after.groups)
    == Measured { before: model.counts(items, before), after: model.counts(items, after) }
}

test "parts that don't add up to the file are noticed" {
  source = parse("abc,10,1\na,700,1\n")
  part = copy_of(source, small).found_for(source)
  expect total_of([], source) fails :lost_record
  expect total_of([part, part], source) fails :extra_record
}

test "a page may end at any byte of an entry" {
  second_length = each(0, 504, 600, 1008)
  for length in 470..510 {
    source = parse("abc,{length},1\na,{second_length},100\n")
    shape = Layout { groups: 1, page_size: 512, threshold: 550 }
    expect copy_of(source, shape).counts_for(source) == model.predicted(source, shape)
  }
}

test "measuring notices a record that's lost, added or changed" {
  file = copy_of(parse("abc,10,1\na,700,1\n"), small)
  expect file.counts_for(parse("abc,10,1\n")) fails :extra_record
  expect file.counts_for(parse("abc,10,1\na,701,1\n")) fails :altered_record
  expect copy_of(parse("abc,10,1\n"), small)
    .counts_for(parse("abc,10,1\na,700,1\n")) fails :lost_record

  // These two keys have the same hash.
  expect copy_of(parse("order-59478,1,1\n"), small)
    .counts_for(parse("order-109356,1,1\n")) fails :altered_record

  // So do these, since the test chooses their hashes. They're too long for a Record.
  long = supplied_of(model.file_of([Record { hash: 7, length: 1, accesses: 1, key_size: 20 }]))
  altered = Entries { heads: long.entries().heads, long_keys: "a key of twenty byte" }
  var scan = Scan.new(1)
  expect build(altered, small, all_of(small))
    .measure(long.entries(), long.accesses, 0, edit scan) fails :altered_record
}

test "measuring notices damage to the pages" {
  source = parse("a,10,1\n")
  var file = copy_of(source, small)
  _ = file.disk.allocate()
  expect file.counts_for(source) fails :stray_page

  // The record's group is written again, with one more byte.
  file = copy_of(source, small)
  supplied = supplied_of(source)
  var tail = file.disk.begin(0)
  tail = write_entry(edit file.disk, tail, supplied.entries().heads, [], small.threshold)
  file.disk.write(edit tail, "x")
  file.disk.end(tail)
  expect file.counts_for(source) fails :broken_chain
}

test "measuring notices a record in a group where no access would look" {
  source = parse("a,10,1\n")
  var file = copy_of(source, Layout { ..small, groups: 30 })
  file.layout.groups = 20
  expect file.counts_for(source) fails :wrong_group
}

// Returns a file of one record, whose key changed after it had been read.
fn with_changed_key(exported: Str, kept: Str) -> Records {
  var sorter = Sorter.new(1)
  key = sorter.keep_key(exported)
  record = Record { hash: 7, length: 1, accesses: 1, key_size: u16(exported.size), key }
  sorter.add(Record { ..record, key: sorter.keep_key(kept) })
  sorter.finish(Totals.of(record, exported))
}

test "a copy that matches the packed records still has to match the export" {
  key = "k".repeat(each(1, 8, 9, 15, 16, 40))
  expect rebuild(with_changed_key(key, key), small, small) succeeds
  for at in 0..key.size {
    changed = "{key[..at]}j{key[at + 1..]}"
    expect rebuild(with_changed_key(key, changed), small, small) fails :not_as_exported
  }
}
