import ./model { Row, Shape }
import ./export

const small = Layout { groups: 3, page_size: 512, threshold: 300 }

fn parse(rows: Str) -> Records { export.parse("key,length,accesses\n{rows}") }

fn all_of(shape: Layout) -> Span { Span { start: 0, end: shape.groups } }

fn copy_of(source: Records, shape: Layout) -> Replica {
  build(model.items_of(source), source.long_keys, shape, all_of(shape))
}

fn Replica.rebuilt(self, shape: Layout) -> Replica {
  var built = Replica.new(shape, all_of(shape), 0)
  _ = @scan((entry, _, _) => built.append(entry))
  built
}

fn Replica.counts_for(self, source: Records) -> Counts {
  @measure(model.items_of(source), source.long_keys, _ => {}).counts
}

fn Entry.key_text(self) -> Text {
  if @key_size > max_short_key { return @long_key.utf8_lossy() }
  concat([@short_key.low.le_bytes(), @short_key.high.le_bytes()])[..@key_size].utf8_lossy()
}

test "every record survives any series of rebuilds" (
  rows: List<Row>,
  a: Shape,
  b: Shape,
  c: Shape,
) {
  file = copy_of(model.records_of(rows), a.layout()).rebuilt(b.layout()).rebuilt(c.layout())
  var found = List<(Text, Int)>()
  _ = file.scan((entry, _, _) => found.push((entry.key_text(), Int(entry.length))))

  var supplied = List<(Text, Int)>()
  for i, row in rows {
    supplied.push(("{i}{"x".repeat(row.key_padding)}", row.length))
  }

  expect found.sorted() == supplied.sorted()
}

test "a rebuilt copy has the predicted pages and reads" (rows: List<Row>, a: Shape, b: Shape) {
  source = model.records_of(rows)
  measured = rebuild(source, a.layout(), b.layout()).after
  expect measured == model.predicted(source, b.layout())
  expect measured == model.counts(model.items_of(source), b.layout())
}

test "the copies have the same counts in any number of parts" (
  rows: List<Row>,
  a: Shape,
  b: Shape,
) {
  items = model.items_of(model.records_of(rows))
  expected = Measured {
    before: model.counts(items, a.layout()),
    after: model.counts(items, b.layout()),
  }

  source = model.file_of(items, 3)
  for count in 1..=b.groups {
    expect rebuild_in_parts(source, a.layout(), b.layout(), count) == expected
  }
}

test "a record at either end of a group is in just one part" {
  hashes = [
    u32(0),
    0x3fff_ffff,
    0x4000_0000,
    0x5555_5555,
    0x5555_5556,
    0x7fff_ffff,
    0x8000_0000,
    0xffff_ffff,
  ]
  items = hashes.map(hash => Record { hash, length: 280, accesses: 1, key_size: 1 })
  (before, after) =
    (Layout { ..small, groups: each(2, 3, 4) }, Layout { ..small, groups: each(3, 4) })
  expect rebuild_in_parts(model.file_of(items, 2), before, after, after.groups)
    == Measured { before: model.counts(items, before), after: model.counts(items, after) }
}

test "parts that don't add up to the file are noticed" {
  source = parse("abc,10,1\na,700,1\n")
  part = copy_of(source, small).measure(model.items_of(source), source.long_keys, _ => {})
  expect total_of([], source) fails :lost_record
  expect total_of([part, part], source) fails :extra_record
}

test "a page may end at any byte of an entry" {
  second_length = each(0, 504, 600, 1008)
  for length in 470..510 {
    source = parse("abc,{length},1\na,{second_length},100\n")
    shape = Layout { groups: 1, page_size: 512, threshold: 550 }
    expect copy_of(source, shape).counts_for(source) == model.predicted(source, shape)
  }
}

test "measuring notices a record that's lost, added or changed" {
  file = copy_of(parse("abc,10,1\na,700,1\n"), small)
  expect file.counts_for(parse("abc,10,1\n")) fails :extra_record
  expect file.counts_for(parse("abc,10,1\na,701,1\n")) fails :altered_record
  expect copy_of(parse("abc,10,1\n"), small)
    .counts_for(parse("abc,10,1\na,700,1\n")) fails :lost_record

  // These two keys have the same hash.
  expect copy_of(parse("order-59478,1,1\n"), small)
    .counts_for(parse("order-109356,1,1\n")) fails :altered_record

  // So do these, since the test chooses their hashes. They're too long for a Record.
  long = [Record { hash: 7, length: 1, accesses: 1, key_size: 20 }]
  expect build(long, "a key of twenty byte", small, all_of(small))
    .measure(long, "a key of twenty bits", _ => {}) fails :altered_record
}

test "measuring notices damage to the pages" {
  source = parse("a,10,1\n")
  var file = copy_of(source, small)
  _ = file.disk.allocate()
  expect file.counts_for(source) fails :stray_page

  file = copy_of(source, small)
  file.disk.write(edit file.last_page, "x")
  expect file.counts_for(source) fails :broken_chain
}

test "measuring notices a record in a group where no access would look" {
  source = parse("a,10,1\n")
  var file = copy_of(source, Layout { ..small, groups: 30 })
  file.layout.groups = 20
  expect file.counts_for(source) fails :wrong_group
}
