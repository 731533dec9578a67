// Reads the header of a catalog or an export.
import csv

// Returns the names in a new reader's first row. Only the needed ones have to differ, since the
// other columns are ignored.
pub fn read(edit reader: csv.Reader, needed: [Text]) -> List<Text> fails csv.ParseError {
  if not reader.next() { return [] }
  if needed.any(wanted => reader.row.count(name => name == wanted) > 1) {
    fail csv.ParseError { line: reader.line, kind: :duplicate_column }
  }

  reader.row
}
