// Reads a file's exported records. This is the only place where a key is hashed.
import csv
import xxh
import ./record { Record }
import ./records { Records, Sorter, max_accesses, max_bytes, max_length, max_records }

pub table Fault     | message: Str {
  missing_column    | "the header needs the columns key, length and accesses"
  bad_key           | "a key has to have from 1 to 65,535 bytes"
  bad_length        | "length has to be a whole number from 0 to 1,073,741,824"
  bad_accesses      | "accesses has to be a whole number from 0 to 4,000,000,000"
  too_many_records  | "a file can't have more than 100,000,000 records"
  too_many_bytes    | "a file's records can't take more than 256 GiB"
  too_many_accesses | "a file can't have more than 4,000,000,000 accesses in a day"
}

pub type Invalid = line(number: Int, Fault) | repeated_key(Text)

pub Invalid is Shown {
  fn text(self) -> Text {
    match self {
      :line(number, fault) => "line {number}: {fault.message}"
      :repeated_key(key) => "the key \"{key}\" appears more than once"
    }
  }
}

// Reads CSV with the columns key, length and accesses, in any order. Other columns are ignored.
pub fn parse(text: Str) -> Records fails Invalid | csv.ParseError {
  var reader = csv.named_reader(text, ',')
  key_column = column(reader.names, "key")
  length_column = column(reader.names, "length")
  accesses_column = column(reader.names, "accesses")

  var sorter = Sorter.new(text.bytes.count(byte => byte == '\n'))
  var count = 0, total_bytes = 0, total_accesses = 0
  while reader.next() {
    line = reader.line
    key = reader.row[key_column].bytes
    if not (1 <= key.size <= 0xffff) { fail Invalid.line(line, :bad_key) }
    length = reader.row[length_column].bytes.parse_digits_max(10, max_length)
      else fail Invalid.line(line, :bad_length)
    accesses = reader.row[accesses_column].bytes.parse_digits_max(10, max_accesses)
      else fail Invalid.line(line, :bad_accesses)

    hash = xxh.xxh32(key)
    record = Record.new(hash, u32(length), u32(accesses), u16(key.size), sorter.keep_key(key))
    sorter.add(record)

    count += 1
    total_bytes += record.inline_bytes()
    total_accesses += accesses
    if count > max_records { fail Invalid.line(line, :too_many_records) }
    if total_bytes > max_bytes { fail Invalid.line(line, :too_many_bytes) }
    if total_accesses > max_accesses { fail Invalid.line(line, :too_many_accesses) }
  }

  sorter.finish(total_accesses, total_bytes) catch e { fail Invalid.repeated_key(e.key) }
}

fn column(names: [Text], wanted: Str) -> Int {
  names.find_where(name => name == wanted) else fail Invalid.line(1, :missing_column)
}
