// The plain way to read an export, which export.stet has to agree with, mistakes and all.
import csv
import xxh
import ./export { Invalid }
import ./line_break

pub data Row { hash: u32, key: Text, length: Int, accesses: Int }

pub fn rows_of(text: Str) -> List<Row> {
  var reader = csv.reader(text, ',')
  if not reader.next() { fail Invalid.line(1, :missing_column) }
  names = copy reader.row
  used = names.filter(name => name is "key" | "length" | "accesses")
  if Set.of(used).size < used.size {
    fail csv.ParseError { line: reader.line, kind: :duplicate_column }
  }

  columns = ["key", "length", "accesses"].map(wanted => {
    names.find_where(name => name == wanted) else fail Invalid.line(1, :missing_column)
  })

  var rows = List<Row>(), total_bytes = 0, total_accesses = 0
  while reader.next() {
    line = reader.line
    if reader.row.size != names.size { fail csv.ParseError { line, kind: :wrong_cell_count } }
    key = reader.row[columns[0]]
    if not (1 <= key.size <= 65_535) { fail Invalid.line(line, :bad_key) }
    length = reader.row[columns[1]].bytes.parse_digits_max(10, 1 << 30)
      else fail Invalid.line(line, :bad_length)
    accesses = reader.row[columns[2]].bytes.parse_digits_max(10, 4_000_000_000)
      else fail Invalid.line(line, :bad_accesses)
    rows.push(Row { hash: xxh.xxh32(key), key, length, accesses })

    total_bytes += 10 + key.size + length
    total_accesses += accesses
    if total_bytes > 256 << 30 { fail Invalid.line(line, :too_many_bytes) }
    if total_accesses > 4_000_000_000 { fail Invalid.line(line, :too_many_accesses) }
  }

  rows.sort_by(row => (row.hash, row.key[..]))
  for i in 1..rows.size {
    if rows[i].key == rows[i - 1].key { fail Invalid.repeated_key(rows[i].key) }
  }

  if not text.ends_with("\n") { fail line_break.Missing {} }
  rows
}
