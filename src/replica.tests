import ./model { Row, Shape }
import ./export

const small = Layout { groups: 3, page_size: 512, threshold: 300 }

fn parse(rows: Str) -> Records { export.parse("key,length,accesses\n{rows}") }

test "every record survives any series of rebuilds" (
  rows: List<Row>,
  a: Shape,
  b: Shape,
  c: Shape,
) {
  file = build(model.records_of(rows), a.layout()).rebuilt(b.layout()).rebuilt(c.layout())
  var found = List<(Text, Int)>()
  _ = file.scan(entry => found.push((entry.key.utf8_lossy(), Int(entry.length))))

  var supplied = List<(Text, Int)>()
  for i, row in rows {
    supplied.push(("{i}{"x".repeat(row.key_padding)}", row.length))
  }

  expect found.sorted() == supplied.sorted()
}

test "a rebuilt copy has the predicted pages and reads" (rows: List<Row>, a: Shape, b: Shape) {
  source = model.records_of(rows)
  measured = build(source, a.layout()).rebuilt(b.layout()).measure(source)
  expect measured == model.predicted(source, b.layout())
  expect measured == model.counts(source.items(), b.layout())
}

test "a page may end at any byte of an entry" {
  second_length = each(0, 504, 600, 1008)
  for length in 470..510 {
    source = parse("abc,{length},1\na,{second_length},100\n")
    shape = Layout { groups: 1, page_size: 512, threshold: 550 }
    expect build(source, shape).measure(source) == model.predicted(source, shape)
  }
}

test "measuring notices a record that's lost, added or changed" {
  file = build(parse("abc,10,1\na,700,1\n"), small)
  expect file.measure(parse("abc,10,1\n")) fails :extra_record
  expect file.measure(parse("abc,10,1\na,701,1\n")) fails :altered_record
  expect build(parse("abc,10,1\n"), small).measure(parse("abc,10,1\na,700,1\n")) fails :lost_record

  // These two keys have the same hash.
  expect build(parse("order-59478,1,1\n"), small)
    .measure(parse("order-109356,1,1\n")) fails :altered_record
}

test "measuring notices damage to the pages" {
  source = parse("a,10,1\n")
  var file = build(source, small)
  _ = file.disk.allocate()
  expect file.measure(source) fails :stray_page

  file = build(source, small)
  file.disk.write(edit file.last_page, "x")
  expect file.measure(source) fails :broken_chain
}

test "measuring notices a record in a group where no access would look" {
  source = parse("a,10,1\n")
  var file = build(source, Layout { ..small, groups: 30 })
  file.layout.groups = 20
  expect file.measure(source) fails :wrong_group
}
