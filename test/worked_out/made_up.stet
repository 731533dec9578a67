// Makes up hashed files, and writes their exports and catalog as text.
import random
import xxh

const largest_file = 100_000

pub data Row { hash: Int, key: Text, length: Int, accesses: Int }
pub data Layout { groups: Int, page_size: Int, threshold: Int }

pub data Rules {
  page_sizes: List<Int> = [],
  max_size: Int? = none,
  max_micros: Int? = none,
  rebuild: Text = "",
}

// All that the program is told of one file. The rows are the export's, in the format's order.
pub data Source {
  rank: Int,
  name: Text,
  export: Text,
  rows: List<Row>,
  present: Layout,
  percent: Int,
  rules: Rules = Rules {},
}

// A file's size falls with its rank. Some have long keys, very long or very busy records, fast
// growth, CR LF or quotes.
pub fn draw(rank: Int) -> Source {
  var rng = random.new(rank), rows = List<Row>()
  ending = if rank % 4 == 2 { "\r\n" } else { "\n" }
  usual = 40 + rng.below(900)
  var export = "key,length,accesses{ending}"
  for i in 0..largest_file / rank {
    key = "{i}*{"k".repeat(rng.below(if rank % 3 == 0 { 40 } else { 9 }))}"
    var length = rng.below(2 * usual) * if rng.below(50) == 0 { 40 } else { 1 }
    var accesses = 20_000 / (1 + rng.below(5000))
    if rank % 7 == 0 and rng.below(500) == 0 { length = rng.below(5_000_000) }
    if rank % 9 == 0 and rng.below(500) == 0 { accesses = rng.below(30_000_000) }
    quote = if rank % 5 == 0 and i == 2000 { "\"" } else { "" }
    export.add("{quote}{key}{quote},{length},{accesses}{ending}")
    rows.push(Row { hash: xxh.xxh32(key), key, length, accesses })
  }

  rows.sort_by(row => (row.hash, row.key[..]))
  page_size = 512 << rng.below(5)
  groups = 1 + rows.size * usual / page_size / (1 + rng.below(8))
  present = Layout { groups, page_size, threshold: rng.below(2 * page_size) }
  percent = if rank % 11 == 0 { 100 } else { rng.below(6) }
  Source { rank, name: "FILE{rank}", export, rows, present, percent }
}

// It has the columns for rules only if some file has one.
pub fn catalog_of(sources: [Source]) -> Text {
  has_rules = sources.any(source => source.rules != Rules {})
  var catalog = "name,groups,page_size,threshold,growth"
  if has_rules { catalog.add(",page_sizes,max_size,max_time,rebuild") }
  for source in sources {
    Layout { groups, page_size, threshold } = source.present
    catalog.add("\n{source.name},{groups},{page_size},{threshold},{source.percent}")
    if has_rules { catalog.add(source.rules.cells()) }
  }

  catalog + "\n"
}

fn Rules.cells(self) -> Text {
  sizes = @page_sizes.map(size => "{size}").join(" ")
  max_size = @max_size.map(most => "{most}") else ""
  max_time = @max_micros.map(most => "{most}us") else ""
  ",{sizes},{max_size},{max_time},{@rebuild}"
}
