// Reads a file's exported records. Each key is hashed once, here or in lines.stet.
import csv
import xxh
import ./column_names
import ./line_break
import ./lines { Columns, Lines, margin }
import ./record { Record }
import ./records { Records, Sorter, max_accesses, max_bytes, max_length, max_records }
import ./totals { Totals }

pub table Fault     | message: Str {
  missing_column    | "the header needs the columns key, length and accesses"
  bad_key           | "a key has to have from 1 to 65,535 bytes"
  bad_length        | "length has to be a whole number from 0 to 1,073,741,824"
  bad_accesses      | "accesses has to be a whole number from 0 to 4,000,000,000"
  too_many_records  | "a file can't have more than 100,000,000 records"
  too_many_bytes    | "a file's records can't take more than 256 GiB"
  too_many_accesses | "a file can't have more than 4,000,000,000 accesses in a day"
}

pub type Invalid = line(number: Int, Fault) | repeated_key(Text)

pub Invalid is Shown {
  fn text(self) -> Text {
    match self {
      :line(number, fault) => "line {number}: {fault.message}"
      :repeated_key(key) => "the key \"{key}\" appears more than once"
    }
  }
}

pub type NotUtf8 {}

pub NotUtf8 is Shown {
  fn text(self) -> LogLine { "it isn't UTF-8" }
}

pub const default_piece_bytes = 128 << 10

// Reads about `size` bytes of CSV with the columns key, length and accesses, in any order. Other
// columns are ignored. `read_at` fills a buffer from some position, and returns how many bytes it
// gave, which is fewer only at the end.
pub inline fn read_from<E>(
  size: Size,
  read_at: fn(Int, edit [u8]) -> Int fails E,
  piece_bytes: Size = default_piece_bytes,
) -> Records {
  room = min(piece_bytes, size + 1)
  var buffer = List.filled(room + lines.frame_bytes, u8(0))
  var filled = read_at(0, edit buffer[margin..margin + room])
  first_piece = buffer[margin..margin + filled]
  var reading = Reading.new(first_piece, size), at = 0

  // Each piece starts with the line that the one before cut short.
  if header_of(first_piece) is some((header, columns)) {
    var scratch = Lines.new(), start = header.size
    reading.header = header
    loop {
      end = reading.add_lines(buffer, start, filled, columns, edit scratch)
      at += end
      if end == 0 or filled < room or filled - end > lines.max_text_bytes { break }
      filled = read_at(at, edit buffer[margin..margin + room])
      start = 0
    }
  }

  var rest = copy reading.header
  loop {
    filled = read_at(at, edit buffer[..room])
    rest.extend(buffer[..filled])
    at += filled
    if filled < room { break }
  }

  reading.add_rows(rest.utf8() else fail NotUtf8 {})

  // The header and the lines that aren't in `rest` were whole. A repeated key is reported first.
  is_whole = rest.ends_with("\n")
  source = reading.finish()
  if not is_whole { fail line_break.Missing {} }
  source
}

// Returns an export's first line and its columns, if that line is a whole and valid header.
fn header_of(bytes: [u8]) -> (List<u8>, Columns)? {
  line = bytes[..(try bytes.find('\n')) + 1]
  var reader = csv.reader(try line.utf8(), ',')
  names = column_names.read(edit reader, needed_columns) catch _ { return none }
  (copy line, try columns_of(names, line.ends_with("\r\n")))
}

const needed_columns: List<Text> = ["key", "length", "accesses"]

fn columns_of(names: [Text], has_returns: Bool) -> Columns? {
  Columns {
    key: try names.find_where(name => name == "key"),
    length: try names.find_where(name => name == "length"),
    accesses: try names.find_where(name => name == "accesses"),
    cells: names.size,
    has_returns,
  }
}

type Reading { sorter: Sorter, totals: Totals = Totals {}, header: List<u8> = [] }

fn Reading.new(first_piece: [u8], size: Size) -> Reading {
  sample = first_piece.last_items(16 << 10)
  shortest_line = F64("a,0,0\n".size)
  line_bytes = max(F64(sample.size) / F64(sample.count(byte => byte == '\n') + 1), shortest_line)
  Reading { sorter: Sorter.new((F64(size) / line_bytes).to_int_clamped(0, max_records)) }
}

// Adds the buffer's lines from `start` on, as long as they're whole and usual, and returns where it
// stopped. Positions are counted from the end of the buffer's margin.
fn Reading.add_lines(
  edit self,
  buffer: [u8],
  start: Int,
  end: Int,
  columns: Columns,
  edit scratch: Lines,
) -> Int {
  require 0 <= start <= end, margin + end <= buffer.size

  // It counts a record for each line that it passes, and never stops inside one.
  claim start <= result <= end and (result == start or buffer[margin + result - 1] == '\n')
  claim @totals.records
    == old @totals.records + buffer[margin + start..margin + result].count(byte => byte == '\n')

  var at = start
  while buffer[margin + at..margin + min(at + lines.max_text_bytes, end)].find_last('\n')
      is some(last) {
    added = scratch.read(
      buffer[at..at + lines.frame_bytes],
      last + 1,
      columns,
      (key, length, accesses) => {
        record_of(key, length, accesses, edit @sorter) catch _ { return none }
      },
    ) else break

    totals = @totals.plus(added)
    if passed_limit(totals) is not none { break }
    @totals = totals
    scratch.add_to(edit @sorter)
    at += last + 1
  }

  at
}

// Adds the rest of the export, which is given with its header, whatever form it has.
fn Reading.add_rows(edit self, text: Str) fails Invalid | csv.ParseError {
  lines_done = @totals.records
  {
    var reader = csv.reader(text, ',')
    names = column_names.read(edit reader, needed_columns)
    columns = columns_of(names, false) else fail Invalid.line(1, :missing_column)
    while reader.next() {
      row = reader.row
      if row.size != columns.cells {
        fail csv.ParseError { line: reader.line, kind: :wrong_cell_count }
      }

      record = record_of(
        row[columns.key],
        row[columns.length],
        row[columns.accesses],
        edit @sorter,
      ) catch fault {
        fail Invalid.line(lines_done + reader.line, fault)
      }

      @sorter.add(record)
      @totals = @totals.plus(Totals.of(record, row[columns.key]))
      if passed_limit(@totals) is some(fault) { fail Invalid.line(lines_done + reader.line, fault) }
    }
  } catch csv.ParseError(e) {
    fail csv.ParseError { line: lines_done + e.line, kind: e.kind }
  }
}

fn Reading.finish(take self) -> Records fails Invalid {
  Reading { sorter, totals, .. } = take self
  sorter.finish(totals) catch e { fail Invalid.repeated_key(e.key) }
}

inline fn record_of(key: [u8], length: [u8], accesses: [u8], edit sorter: Sorter) -> Record
    fails Fault {
  if not (1 <= key.size <= 0xffff) { fail Fault.bad_key }
  Record {
    hash: xxh.xxh32(key),
    length: u32(length.parse_digits_max(10, max_length) else fail Fault.bad_length),
    accesses: u32(accesses.parse_digits_max(10, max_accesses) else fail Fault.bad_accesses),
    key_size: u16(key.size),
    key: sorter.keep_key(key),
  }
}

fn passed_limit(totals: Totals) -> Fault? {
  if totals.records > max_records { return :too_many_records }
  if totals.inline_bytes > max_bytes { return :too_many_bytes }
  if totals.accesses > max_accesses { return :too_many_accesses }
  none
}
