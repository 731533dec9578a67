import ./model

const header = "key,length,accesses\n"

fn rows_of(text: Str) -> List<(Text, u32, u32)> {
  records = parse(text)
  model.items_of(records)
    .map(record => (record.key(records.long_keys).utf8_lossy(), record.length(), record.accesses()))
}

test "records are hashed by xxHash32, and put in the order of their hashes" {
  text = "{header}a,10,1\nabc,0,7\n"
  expect model.items_of(parse(text)).map(record => record.hash()) == [0x32d1_53ff, 0x550d_7456]
  expect rows_of(text) == [("abc", 0, 7), ("a", 10, 1)]
  expect parse(text).accesses == 8
}

test "an export may have quotes, CR LF and other columns" {
  expect rows_of("accesses,note,key,length\r\n3,x,\"a,\"\"b\",20\r\n") == [("a,\"b", 20, 3)]
}

test "a file may have no records" { expect rows_of(header).is_empty() }

// Returns two different keys that have the same hash.
fn colliding_keys() -> (Text, Text) { ("order-59478", "order-109356") }

test "keys with the same hash are both kept, in the same order however they came" {
  (a, b) = colliding_keys()
  expect xxh.xxh32(a) == xxh.xxh32(b)
  expect rows_of("{header}{a},1,1\n{b},2,2\n") == rows_of("{header}{b},2,2\n{a},1,1\n")
  expect parse("{header}{a},1,1\n{b},2,2\n{a},3,3\n") fails Invalid.repeated_key(_)
}

test "a mistake is refused, with its line" {
  expect parse(each("", "key,length\n")) fails Invalid.line(1, :missing_column)
  expect parse("{header}a,1,1\n,1,1\n") fails Invalid.line(3, :bad_key)
  expect parse("{header}a,{each("", "-1", "1.5", "1073741825")},1\n") fails Invalid.line(
    2,
    :bad_length,
  )
  expect parse("{header}a,1,{each("x", "4000000001")}\n") fails Invalid.line(2, :bad_accesses)
  expect parse("{header}a,1\n") fails csv.ParseError { line: 2, kind: :wrong_cell_count }
  expect parse("{header}a,1,1\nb,1,1\na,2,2\n") fails Invalid.repeated_key("a")
}

test "each limit can be reached, and not passed" {
  expect model.items_of(parse("{header}{"k".repeat(65_535)},1073741824,4000000000\n")).size == 1
  expect parse("{header}{"k".repeat(65_536)},1,1\n") fails Invalid.line(2, :bad_key)
  expect parse("{header}a,1,4000000000\nb,1,1\n") fails Invalid.line(3, :too_many_accesses)

  var full = copy header
  for i in 100..356 { full.add("{i},{(1 << 30) - 13},0\n") }
  expect model.items_of(parse(full)).size == 256
  expect parse("{full}a,0,0\n") fails Invalid.line(258, :too_many_bytes)
}
