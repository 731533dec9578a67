import random
import ./model { parse }
import ./plain_export

const header = "key,length,accesses\n"

fn rows_of(text: Str) -> List<(Text, u32, u32)> {
  records = parse(text)
  model.items_of(records).map(
    record => (record.key_bytes(records.long_keys).utf8_lossy(), record.length, record.accesses)
  )
}

test "records are hashed by xxHash32, and put in the order of their hashes" {
  text = "{header}a,10,1\nabc,0,7\n"
  expect model.items_of(parse(text)).map(record => record.hash) == [0x32d1_53ff, 0x550d_7456]
  expect rows_of(text) == [("abc", 0, 7), ("a", 10, 1)]
  expect parse(text).accesses == 8
}

test "an export may have quotes, CR LF and other columns" {
  expect rows_of("accesses,note,key,length\r\n3,x,\"a,\"\"b\",20\r\n") == [("a,\"b", 20, 3)]
}

test "other columns may share a name" {
  key = each("a", "\"a\"")
  expect rows_of("FILLER,key,length,FILLER,accesses\nx,{key},20,y,3\n") == [("a", 20, 3)]
}

test "other columns change nothing, whatever they're called and wherever they are" (seed: u32) {
  var rng = random.new(seed)
  text = model.made_up_csv(5, seed)
  expect rows_of(model.with_other_columns(text, edit rng)) == rows_of(text)
}

test "a column that's needed can't come twice" {
  expect parse("{each("key", "length", "accesses")},{header}1,a,1,1\n") fails csv.ParseError {
    line: 1,
    kind: :duplicate_column,
  }
}

test "a file may have no records" { expect rows_of(header).is_empty() }

// Returns two different keys that have the same hash.
fn colliding_keys() -> (Text, Text) { ("order-59478", "order-109356") }

test "keys with the same hash are both kept, in the same order however they came" {
  (a, b) = colliding_keys()
  expect xxh.xxh32(a) == xxh.xxh32(b)
  expect rows_of("{header}{a},1,1\n{b},2,2\n") == rows_of("{header}{b},2,2\n{a},1,1\n")
  expect parse("{header}{a},1,1\n{b},2,2\n{a},3,3\n") fails Invalid.repeated_key(_)
}

test "a mistake is refused, with its line" {
  expect parse(each("", "key,length\n")) fails Invalid.line(1, :missing_column)
  expect parse("{header}a,1,1\n,1,1\n") fails Invalid.line(3, :bad_key)
  expect parse("{header}a,{each("", "-1", "1.5", "1073741825")},1\n") fails Invalid.line(
    2,
    :bad_length,
  )
  expect parse("{header}a,1,{each("x", "4000000001")}\n") fails Invalid.line(2, :bad_accesses)
  expect parse("{header}a,1\n") fails csv.ParseError { line: 2, kind: :wrong_cell_count }
  expect parse("{header}a,1,1\nb,1,1\na,2,2\n") fails Invalid.repeated_key("a")
}

test "each limit can be reached, and not passed" {
  expect model.items_of(parse("{header}{"k".repeat(65_535)},1073741824,4000000000\n")).size == 1
  expect parse("{header}{"k".repeat(65_536)},1,1\n") fails Invalid.line(2, :bad_key)
  expect parse("{header}a,1,4000000000\nb,1,1\n") fails Invalid.line(3, :too_many_accesses)

  var full = copy header
  for i in 100..356 { full.add("{i},{(1 << 30) - 13},0\n") }
  expect model.items_of(parse(full)).size == 256
  expect parse("{full}a,0,0\n") fails Invalid.line(258, :too_many_bytes)
}

// Returns what was read, or else the mistake.
fn outcome(text: Str, piece_bytes: Size) -> Text {
  source = parse(text, piece_bytes) catch e { return "{e}" }
  items = model.items_of(source)
  if source.accesses != items.sum(record => Int(record.accesses))
      or source.inline_bytes != items.sum(record => record.inline_bytes()) {
    return "the totals are wrong"
  }

  rows = items.map(record => plain_export.Row {
    hash: record.hash,
    key: record.key_bytes(source.long_keys).utf8_lossy(),
    length: Int(record.length),
    accesses: Int(record.accesses),
  })

  "{rows}"
}

fn plain_outcome(text: Str) -> Text {
  rows = plain_export.rows_of(text) catch e { return "{e}" }
  "{rows}"
}

// Returns an export that's valid, unless a few slips that are made in it spoil it.
fn any_export(edit rng: random.Rng) -> Text {
  var names: List<Text> = ["key", "length", "accesses"]
  for i in 0..rng.below(3) { names.push("note{i}") }
  rng.shuffle(edit names)
  ending = ["\n", "\r\n"][rng.below(2)]

  var text = "{["", "\u{feff}"][rng.below(2)]}{names.join(",")}{ending}"
  for i in 0..rng.below([4, 40, 400][rng.below(3)]) {
    cells = names.map(name => {
      if name == "key" {
        return "{i}{["-", "é", "\u{0}"][rng.below(3)].repeat(rng.below(18))}"
      }

      if name.starts_with("note") { return "n".repeat(rng.below(3)) }
      digits = if rng.below(30) == 0 { 1 + rng.below(9) } else { 1 + rng.below(4) }
      rng.below(10.pow(digits)).zero_pad(if rng.below(20) == 0 { rng.below(12) } else { 1 })
    })

    text.add(cells.join(",") + ending)
  }

  var chars = text.char_list()
  for _ in 0..rng.below(3) {
    at = chars.size - 1 - if rng.below(4) == 0 { 0 } else { rng.below(chars.size) }
    slip = [',', '\n', '\r', '"', ' ', '/', ':', '7', 'é'][rng.below(9)]
    match rng.below(3) {
      0 => _ = chars.remove(at)
      1 => chars.insert(at, slip)
      else => chars[at] = slip
    }
  }

  var slipped = ""
  for char in chars { slipped.push_char(char) }
  slipped
}

test "any export is read as the plain reader reads it, in pieces of any size" (seed: u32) {
  var rng = random.new(seed)
  text = any_export(edit rng)
  expect outcome(text, [1 + rng.below(200), 5000, 100_000][rng.below(3)]) == plain_outcome(text)
}

test "an export that's cut inside a line is refused, in pieces of any size" (seed: u32) {
  var rng = random.new(seed)
  text = any_export(edit rng)
  left = text.bytes[..rng.below(text.size + 1)].trim_chars("\n")
  expect parse(left, [1 + rng.below(200), 5000, 100_000][rng.below(3)]) fails _
}

test "the general reader takes over wherever a line is unusual" {
  unusual = each("\"a,\nb\",1,1\n", "\n", "a,1,1\r\n", "{"k".repeat(5000)},1,1\n", "a,1\n", "a,1,1")
  text = model.made_up_csv(300, 1) + unusual + each("", "z,1,1\nlast,x,1\n")
  expect outcome(text, each(300, 100_000)) == plain_outcome(text)
}

test "bytes that aren't UTF-8 are refused, even after another mistake" {
  start = each("", "b,x,1\n")
  expect parse(concat([header, start, [u8(0xff)], ",1,1\n"]), 100) fails NotUtf8 {}
}
