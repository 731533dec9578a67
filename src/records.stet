// Reads the records of one hashed file. This is the only place where a key is hashed.
import csv
import parallel
import xxh
import ./layout { entry_header_bytes }

// These keep an entry's size and a page's number within 32 bits, and a day's page reads within 62.
pub const max_records = 100_000_000
pub const max_length = 1 << 30
pub const max_bytes = 256 << 30
pub const max_accesses = 4_000_000_000

pub data Record {
  key_at: Size,  // where the key starts in its file's keys
  key_size: u16,
  hash: u32,
  length: u32,
  accesses: u32,  // in a day
}

// Returns the size of the record's entry when it holds the body.
pub fn Record.inline_bytes(self) -> Int { entry_header_bytes + Int(@key_size) + Int(@length) }

// The records are in the order of their hashes and then of their keys, and no key comes twice.
pub type Records { pub readonly items: List<Record>, pub readonly accesses: Int, keys: List<u8> }

pub fn Records.key(self, record: Record) -> [u8] { key_in(@keys, record) }

fn key_in(keys: [u8], record: Record) -> [u8] {
  keys[record.key_at..record.key_at + record.key_size]
}

pub table Fault     | message: Str {
  missing_column    | "the header needs the columns key, length and accesses"
  bad_key           | "a key has to have from 1 to 65,535 bytes"
  bad_length        | "length has to be a whole number from 0 to 1,073,741,824"
  bad_accesses      | "accesses has to be a whole number from 0 to 4,000,000,000"
  too_many_records  | "a file can't have more than 100,000,000 records"
  too_many_bytes    | "a file's records can't take more than 256 GiB"
  too_many_accesses | "a file can't have more than 4,000,000,000 accesses in a day"
}

pub type Invalid = line(number: Int, Fault) | repeated_key(Text)

pub Invalid is Shown {
  fn text(self) -> Text {
    match self {
      :line(number, fault) => "line {number}: {fault.message}"
      :repeated_key(key) => "the key \"{key}\" appears more than once"
    }
  }
}

// Reads CSV with the columns key, length and accesses, in any order. Other columns are ignored.
pub fn parse(text: Str) -> Records fails Invalid | csv.ParseError {
  var reader = csv.named_reader(text, ',')
  key_column = column(reader.names, "key")
  length_column = column(reader.names, "length")
  accesses_column = column(reader.names, "accesses")

  var items = List<Record>(), keys = List<u8>(), total_bytes = 0, total_accesses = 0
  while reader.next() {
    line = reader.line
    key = reader.row[key_column].bytes
    if not (1 <= key.size <= 0xffff) { fail Invalid.line(line, :bad_key) }
    length = reader.row[length_column].bytes.parse_digits_max(10, max_length)
      else fail Invalid.line(line, :bad_length)
    accesses = reader.row[accesses_column].bytes.parse_digits_max(10, max_accesses)
      else fail Invalid.line(line, :bad_accesses)

    record = Record {
      key_at: keys.size,
      key_size: u16(key.size),
      hash: xxh.xxh32(key),
      length: u32(length),
      accesses: u32(accesses),
    }

    items.push(record)
    keys.extend(key)

    total_bytes += record.inline_bytes()
    total_accesses += accesses
    if items.size > max_records { fail Invalid.line(line, :too_many_records) }
    if total_bytes > max_bytes { fail Invalid.line(line, :too_many_bytes) }
    if total_accesses > max_accesses { fail Invalid.line(line, :too_many_accesses) }
  }

  parallel.sort_by_int(edit items, record => Int(record.hash))
  order_equal_hashes(edit items, keys)
  ordered_keys = gather_keys(edit items, keys)
  Records { items, accesses: total_accesses, keys: ordered_keys }
}

// Lays the keys out in the records' order. The copies go through them three times, and would
// otherwise miss the cache at each one.
fn gather_keys(edit items: [Record], keys: [u8]) -> List<u8> {
  var gathered = List<u8>()
  gathered.reserve(keys.size)
  for i in 0..items.size {
    if items.get(i + 16) is some(ahead) { keys.prefetch(ahead.key_at) }
    key = key_in(keys, items[i])
    items[i].key_at = gathered.size
    gathered.extend(key)
  }

  gathered
}

fn column(names: [Text], wanted: Str) -> Int {
  names.find_where(name => name == wanted) else fail Invalid.line(1, :missing_column)
}

// Sorts each run of equal hashes by key, so that nothing depends on the order of the export.
fn order_equal_hashes(edit items: [Record], keys: [u8]) {
  var start = 0
  while start < items.size {
    var end = start + 1
    while end < items.size and items[end].hash == items[start].hash { end += 1 }
    if end - start > 1 {
      items[start..end].sort_with((a, b) => key_in(keys, a).less(key_in(keys, b)))
    }

    for i in start + 1..end {
      key = key_in(keys, items[i])
      if key == key_in(keys, items[i - 1]) { fail Invalid.repeated_key(key.utf8_lossy()) }
    }

    start = end
  }
}
