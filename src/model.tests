// Made-up files for the tests, and a slow, plain model of the format. The model is written from the
// format's description, and shares nothing with the predictor or the simulated copies.
import random
import ./catalog { Listing }
import ./growth { Percent }
import ./study { Study }
import ./layout { Counts, Layout }
import ./record { Record }
import ./records { Records, Sorter }
import ./export
import ./block { Sheet }
import ./totals { Totals }

pub data Row { length: Length, accesses: u8, key_padding: Padding }
pub data Shape { groups: FewGroups, page_doublings: Doublings, threshold: Length }

type Length = Int where 0 <= it <= 2100
type Padding = Int where 0 <= it <= 600  // A key may be longer than a page.
type FewGroups = Int where 1 <= it <= 9
type Doublings = Int where 0 <= it <= 5

pub fn Shape.layout(self) -> Layout {
  Layout { groups: @groups, page_size: 512 << @page_doublings, threshold: @threshold }
}

// Reads an export that's in memory, as the program reads one from a file.
pub fn parse(bytes: [u8], piece_bytes: Size = export.default_piece_bytes) -> Records {
  export.read_from(bytes.size, (at, edit into) => {
    size = min(into.size, bytes.size - at)
    into[..size].copy_from(bytes[at..at + size])
    size
  }, piece_bytes)
}

pub fn records_of(rows: [Row]) -> Records {
  var text = "key,length,accesses\n"
  for i, row in rows {
    text.add("{i}{"x".repeat(row.key_padding)},{row.length},{row.accesses}\n")
  }

  parse(text) catch e { panic("the rows are valid: {e}") }
}

// Returns the CSV of a file of mostly short records, with a few long ones.
pub fn made_up_csv(count: Int, seed: Int) -> Text {
  var rng = random.new(seed), text = "key,length,accesses\n"
  for i in 0..count {
    length = rng.below(if rng.below(10) == 0 { 20_000 } else { 300 })
    text.add("k{seed}-{i},{length},{rng.below(100)}\n")
  }

  text
}

// Returns a CSV that has no quotes, with some columns that the program doesn't use put into it.
pub fn with_other_columns(text: Str, edit rng: random.Rng) -> Text {
  var rows = text.lines().map(line => line.split(',').map(cell => "{cell}"))
  for _ in 0..rng.below(6) {
    at = rng.below(rows[0].size + 1)
    cell = ["", "note", "Key", "7", "\"note\"", "\"two\nlines, and a comma\""][rng.below(6)]
    for edit row in rows { row.insert(at, cell) }
  }

  rows.map(row => "{row.join(",")}\n").join("")
}

pub fn made_up(count: Int, seed: Int) -> Records {
  parse(made_up_csv(count, seed)) catch e { panic("the rows are valid: {e}") }
}

pub fn items_of(source: Records) -> List<Record> {
  var items = List<Record>(), sheet = Sheet.new()
  for packed in source.blocks {
    packed.unpack_numbers(edit sheet)
    packed.unpack_keys(edit sheet)
    for i in 0..sheet.count { items.push(sheet.get(i)) }
  }

  items
}

// Returns a file of these records, whose hashes the test has chosen, in blocks of this size.
pub fn file_of(items: [Record], block_size: Int = block.max_block_size) -> Records {
  var sorter = Sorter.new(items.size), totals = Totals {}
  for i, item in items {
    key = "{i}".pad_start(item.key_size, '0').bytes.last_items(item.key_size)
    record = Record { ..item, key: sorter.keep_key(key) }
    sorter.add(record)
    totals = totals.plus(Totals.of(record, key))
  }

  sorter.finish(totals, block_size) catch _ { panic("the keys differ") }
}

pub fn study_of(take source: Records, present: Layout, growth: Percent = 0) -> Study {
  Layout { groups, page_size, threshold } = present
  Study.new(Listing { name: "F", groups, page_size, threshold, growth }, source, 3) catch e {
    panic("it's small enough: {e}")
  }
}

// What the program predicts.
pub fn predicted(source: Records, tried: Layout) -> Counts {
  study_of(source, tried).compare(tried).1.counts
}

pub fn counts(items: [Record], tried: Layout) -> Counts {
  room = tried.page_size - 8
  var filled = Map<Int, Int>(), separate = 0, reads = 0
  for record in items {
    group = Int(record.hash) * tried.groups / 4_294_967_296
    is_large = record.length > tried.threshold
    own_pages = if is_large { Int(record.length).ceil_div(room) } else { 0 }

    edit bytes = filled.get_or_insert(group, 0)
    bytes += 4 + 4 + 2 + Int(record.key_size) + if is_large { 4 } else { Int(record.length) }
    separate += own_pages
    reads += Int(record.accesses) * (bytes.ceil_div(room) + own_pages)
  }

  overflow = filled.values().sum(bytes => bytes.ceil_div(room) - 1)
  Counts { primary: u32(tried.groups), overflow: u32(overflow), separate: u32(separate), reads }
}
