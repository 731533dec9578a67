// Works out in the plainest way what the reports should say.
import parallel
import random
import ./made_up { Layout, Row, Rules, Source }

// The program's defaults.
const months = 3
const seek_micros = 8000
const bytes_per_second = 4 << 20

pub data Counts { overflow: Int = 0, separate: Int = 0, reads: Int = 0 }
pub data Trial { layout: Layout, today: Counts, grown_reads: Int }
pub data Cost { micros: Int = 0, bytes: Int = 0, saving: Int = 0 }
pub data Rebuild { after: Trial, cost: Cost }

// A file's counts in every layout that's tested. They're the slow part, and depend on neither its
// rules nor the changeover.
pub data Study { source: Source, trials: List<Trial> }

// `best` is what `layouts` should list.
pub data File { name: Text, present: Trial, best: List<Rebuild>, rules: Rules }

pub data Site { files: List<File>, changeover_micros: Int }

pub fn Study.new(source: Source) -> Study {
  grown = grow(source.rows, source.percent)
  trials = parallel.map(layouts_for(source.rows, grown, source.present), layout => {
    Trial { layout, today: count(source.rows, layout), grown_reads: count(grown, layout).reads }
  })

  Study { source, trials }
}

pub fn Site.new(studies: [Study], changeover_micros: Int) -> Site {
  Site { files: studies.map(study => File.new(study, changeover_micros)), changeover_micros }
}

fn File.new(study: Study, changeover_micros: Int) -> File {
  Source { name, present, rules, .. } = study.source
  before =
    study.trials.first_where(trial => trial.layout == present) else panic("it's always tested")
  var better = List<Rebuild>(), best = List<Rebuild>()
  for after in study.trials {
    saving = before.today.reads + before.grown_reads - after.today.reads - after.grown_reads
    micros = before.pass_micros() + after.pass_micros() + changeover_micros
    cost = Cost { micros, bytes: after.bytes(), saving }
    if saving > 0 and after.is_no_slower_than(before) and is_within(rules, after.layout, cost) {
      better.push(Rebuild { after, cost })
    }
  }

  for next in better.sorted_by(each => (-each.cost.saving, each.cost.micros, each.cost.bytes)) {
    if not best.any(kept => kept.cost.is_no_worse_than(next.cost)) { best.push(next) }
  }

  File { name, present: before, best, rules }
}

fn is_within(rules: Rules, layout: Layout, cost: Cost) -> Bool {
  (rules.page_sizes.is_empty() or rules.page_sizes.has(layout.page_size))
    and cost.bytes <= (rules.max_size else cost.bytes)
    and cost.micros <= (rules.max_micros else cost.micros)
}

pub fn File.is_must(self) -> Bool { @rules.rebuild == "must" }

// Returns the rebuilds that a plan may give it.
pub fn File.possible(self) -> List<Rebuild> {
  if @rules.rebuild == "never" { return [] }
  reads = @present.today.reads + @present.grown_reads
  @best.filter(best => @is_must() or best.cost.saving >= reads.ceil_div(20))
}

// Returns the most that can be saved by adding a rebuild of some of the files to `chosen`. It's 0
// if those that must be rebuilt don't fit.
pub fn most_saved(files: [File], chosen: Cost, limit: Cost) -> Int {
  if chosen.micros > limit.micros or chosen.bytes > limit.bytes { return 0 }
  file = files.first() else return chosen.saving
  var most = if file.is_must() { 0 } else { most_saved(files[1..], chosen, limit) }
  for best in file.possible() {
    most = max(most, most_saved(files[1..], chosen.plus(best.cost), limit))
  }

  most
}

// Returns why a plan should leave it alone, without the commas.
pub fn reason_left(file: File, limit: Cost, musts: Cost) -> Text {
  has_limits = Rules { ..file.rules, rebuild: "" } != Rules {}
  layout = if has_limits { "tested layout within its limits" } else { "tested layout" }
  if file.rules.rebuild == "never" { return "the catalog says never" }
  if file.best.is_empty() { return "no {layout} saves reads without being slower" }
  if not file.best.any(best => best.cost.is_no_worse_than(limit)) {
    return "no better {layout} fits the time and disk even by itself"
  }

  if not file.possible().any(best => best.cost.is_no_worse_than(limit)) {
    return "no better {layout} that fits saves 5% of its reads"
  }

  if file.possible().any(best => best.cost.plus(musts).is_no_worse_than(limit)) {
    "the time and disk are better spent on other files"
  } else {
    "the files that must be rebuilt leave no room for it"
  }
}

fn count(rows: [Row], layout: Layout) -> Counts {
  room = layout.page_size - 8
  var counts = Counts {}, group = -1, fill = 0, pages = 1
  for row in rows {
    if (row.hash * layout.groups) >> 32 != group {
      (group, fill, pages) = ((row.hash * layout.groups) >> 32, 0, 1)
    }

    fill += entry_bytes(row, layout.threshold)
    while pages * room < fill {
      pages += 1
      counts.overflow += 1
    }

    own_pages = if row.length > layout.threshold { row.length.ceil_div(room) } else { 0 }
    counts.separate += own_pages
    counts.reads += row.accesses * (pages + own_pages)
  }

  counts
}

fn entry_bytes(row: Row, threshold: Int) -> Int {
  10 + row.key.size + if row.length > threshold { 4 } else { row.length }
}

fn grow(rows: [Row], percent: Int) -> List<Row> {
  total = F64(rows.size) * (1.0 + F64(percent) / 100.0).pow(F64(months))
  added = total.round().to_int_clamped() - rows.size
  var grown = rows.list(), rng = random.new(0)
  for i in 0..added {
    sample = rows[(2 * i + 1) * rows.size / (2 * added)]
    grown.push(Row { ..sample, hash: u32.wrap(rng.next()), accesses: 0 })
  }

  grown.sorted_by(row => row.hash)
}

// Returns the layouts that NOTES.md says are tested.
fn layouts_for(rows: [Row], grown: [Row], present: Layout) -> List<Layout> {
  var layouts = List<Layout>()
  for page_size in [512, 1024, 2048, 4096, 8192, 16384] {
    usual = [16, 8, 32, 4, 64, 2, 1].map(sixteenths => page_size * sixteenths / 16)
    var seen = Set<Int>()
    for threshold in [present.threshold].list() + usual + [1 << 30] {
      if not seen.add(rows.count(row => row.length > threshold)) { continue }
      room = F64(page_size - 8)
      fewest = max(F64(rows.sum(row => entry_bytes(row, threshold))) / room / 4.0, 1.0)
      most = max(F64(grown.sum(row => entry_bytes(row, threshold))) / room / 0.15, 1.0)
      layouts.push(Layout { groups: present.groups, page_size, threshold })
      for step in 0..=30 {
        groups = (fewest * (most / fewest).pow(F64(step) / 30.0)).ceil().to_int_clamped()
        layouts.push_unique(Layout { groups, page_size, threshold })
      }

      var crowded = fewest.ceil().to_int_clamped()
      while crowded > 1 {
        crowded = 2 * crowded / 3
        layouts.push_unique(Layout { groups: crowded, page_size, threshold })
      }
    }
  }

  layouts
}

fn Trial.bytes(self) -> Int {
  (@layout.groups + @today.overflow + @today.separate) * @layout.page_size
}

fn Trial.pass_micros(self) -> Int {
  (@today.overflow + @today.separate) * seek_micros
    + (@bytes() * 1_000_000).ceil_div(bytes_per_second)
}

fn Trial.is_no_slower_than(self, other: Trial) -> Bool {
  own = i128(seek_micros * bytes_per_second + @layout.page_size * 1_000_000)
  others = i128(seek_micros * bytes_per_second + other.layout.page_size * 1_000_000)
  [(@today.reads, other.today.reads), (@grown_reads, other.grown_reads)].all(
    ((reads, was)) => reads <= was and own * reads <= others * was
  )
}

pub fn Cost.is_no_worse_than(self, other: Cost) -> Bool {
  @micros <= other.micros and @bytes <= other.bytes and @saving >= other.saving
}

pub fn Cost.plus(self, other: Cost) -> Cost {
  Cost {
    micros: @micros + other.micros,
    bytes: @bytes + other.bytes,
    saving: @saving + other.saving,
  }
}
