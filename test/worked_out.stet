// Makes up a site, works out in the plainest way what the reports should say, and compares the
// built program's with that. It imports nothing from src/, and reads only the reports' numbers and
// names, and why files are left alone. The site is large enough for the vector code, the buckets,
// the parts and the threads.
import exec { any_argument }
import io
import parallel
import random
import system
import xxh

const file_count = 40
const largest_file = 100_000
const catalog_header = "name,groups,page_size,threshold,growth\n"

// The program's defaults.
const months = 3
const seek_micros = 8000
const bytes_per_second = 4 << 20

data Row { hash: Int, key: Text, length: Int, accesses: Int }
data Layout { groups: Int, page_size: Int, threshold: Int }
data Counts { overflow: Int = 0, separate: Int = 0, reads: Int = 0 }
data Trial { layout: Layout, today: Counts, grown_reads: Int }
data Cost { micros: Int = 0, bytes: Int = 0, saving: Int = 0 }
data Rebuild { after: Trial, cost: Cost }
data File { name: Text, present: Trial, best: List<Rebuild>, rules: Rules }

data Rules {
  page_sizes: List<Int> = [],
  max_size: Int? = none,
  max_micros: Int? = none,
  rebuild: Text = "",
}

fn Rules.cells(self) -> Text {
  sizes = @page_sizes.map(size => "{size}").join(" ")
  ",{sizes},{@max_size.map(most => "{most}") else ""},{@max_micros.map(most => "{most}us") else ""},{@rebuild}"
}

fn Rules.allow(self, layout: Layout, cost: Cost) -> Bool {
  (@page_sizes.is_empty() or @page_sizes.has(layout.page_size))
    and cost.bytes <= (@max_size else cost.bytes)
    and cost.micros <= (@max_micros else cost.micros)
}

fn count(rows: [Row], layout: Layout) -> Counts {
  room = layout.page_size - 8
  var counts = Counts {}, group = -1, fill = 0, pages = 1
  for row in rows {
    if (row.hash * layout.groups) >> 32 != group {
      (group, fill, pages) = ((row.hash * layout.groups) >> 32, 0, 1)
    }

    fill += entry_bytes(row, layout.threshold)
    while pages * room < fill {
      pages += 1
      counts.overflow += 1
    }

    own_pages = if row.length > layout.threshold { row.length.ceil_div(room) } else { 0 }
    counts.separate += own_pages
    counts.reads += row.accesses * (pages + own_pages)
  }

  counts
}

fn entry_bytes(row: Row, threshold: Int) -> Int {
  10 + row.key.size + if row.length > threshold { 4 } else { row.length }
}

fn grow(rows: [Row], percent: Int) -> List<Row> {
  total = F64(rows.size) * (1.0 + F64(percent) / 100.0).pow(F64(months))
  added = total.round().to_int_clamped() - rows.size
  var grown = rows.list(), rng = random.new(0)
  for i in 0..added {
    sample = rows[(2 * i + 1) * rows.size / (2 * added)]
    grown.push(Row { ..sample, hash: u32.wrap(rng.next()), accesses: 0 })
  }

  grown.sorted_by(row => row.hash)
}

// Returns the layouts that NOTES.md says are tested.
fn layouts_for(rows: [Row], grown: [Row], present: Layout) -> List<Layout> {
  var layouts = List<Layout>()
  for page_size in [512, 1024, 2048, 4096, 8192, 16384] {
    usual = [16, 8, 32, 4, 64, 2, 1].map(sixteenths => page_size * sixteenths / 16)
    var seen = Set<Int>()
    for threshold in [present.threshold].list() + usual + [1 << 30] {
      if not seen.add(rows.count(row => row.length > threshold)) { continue }
      room = F64(page_size - 8)
      fewest = max(F64(rows.sum(row => entry_bytes(row, threshold))) / room / 4.0, 1.0)
      most = max(F64(grown.sum(row => entry_bytes(row, threshold))) / room / 0.15, 1.0)
      layouts.push(Layout { groups: present.groups, page_size, threshold })
      for step in 0..=30 {
        groups = (fewest * (most / fewest).pow(F64(step) / 30.0)).ceil().to_int_clamped()
        layouts.push_unique(Layout { groups, page_size, threshold })
      }

      var crowded = fewest.ceil().to_int_clamped()
      while crowded > 1 {
        crowded = 2 * crowded / 3
        layouts.push_unique(Layout { groups: crowded, page_size, threshold })
      }
    }
  }

  layouts
}

fn Trial.bytes(self) -> Int {
  (@layout.groups + @today.overflow + @today.separate) * @layout.page_size
}

fn Trial.pass_micros(self) -> Int {
  (@today.overflow + @today.separate) * seek_micros
    + (@bytes() * 1_000_000).ceil_div(bytes_per_second)
}

fn Trial.is_no_slower_than(self, other: Trial) -> Bool {
  own = i128(seek_micros * bytes_per_second + @layout.page_size * 1_000_000)
  others = i128(seek_micros * bytes_per_second + other.layout.page_size * 1_000_000)
  [(@today.reads, other.today.reads), (@grown_reads, other.grown_reads)].all(
    ((reads, was)) => reads <= was and own * reads <= others * was
  )
}

fn Cost.is_no_worse_than(self, other: Cost) -> Bool {
  @micros <= other.micros and @bytes <= other.bytes and @saving >= other.saving
}

fn Cost.plus(self, other: Cost, times: Int = 1) -> Cost {
  Cost {
    micros: @micros + times * other.micros,
    bytes: @bytes + times * other.bytes,
    saving: @saving + times * other.saving,
  }
}

fn work_out(
  name: Str,
  rows: [Row],
  present: Layout,
  percent: Int,
  rules: Rules,
  changeover_micros: Int,
) -> File {
  grown = grow(rows, percent)
  trials = parallel.map(layouts_for(rows, grown, present), layout => {
    Trial { layout, today: count(rows, layout), grown_reads: count(grown, layout).reads }
  })

  before = trials.first_where(trial => trial.layout == present) else panic("it's always tested")
  var better = List<Rebuild>(), best = List<Rebuild>()
  for after in trials {
    saving = before.today.reads + before.grown_reads - after.today.reads - after.grown_reads
    micros = before.pass_micros() + after.pass_micros() + changeover_micros
    cost = Cost { micros, bytes: after.bytes(), saving }
    if saving > 0 and after.is_no_slower_than(before) and rules.allow(after.layout, cost) {
      better.push(Rebuild { after, cost })
    }
  }

  for next in better.sorted_by(each => (-each.cost.saving, each.cost.micros, each.cost.bytes)) {
    if not best.any(kept => kept.cost.is_no_worse_than(next.cost)) { best.push(next) }
  }

  File { name, present: before, best, rules }
}

fn File.is_must(self) -> Bool { @rules.rebuild == "must" }

// Returns the rebuilds that a plan may give it.
fn File.possible(self) -> List<Rebuild> {
  if @rules.rebuild == "never" { return [] }
  reads = @present.today.reads + @present.grown_reads
  @best.filter(best => @is_must() or best.cost.saving >= reads.ceil_div(20))
}

// Some files have long keys, very long or very busy records, fast growth, CR LF or quotes.
fn make_file(
  rank: Int,
  edit catalog: Text,
  most_groups: Int = 100_000_000,
  rules: Rules? = none,
  changeover_micros: Int = 0,
  rebuilt_as: Layout? = none,
) -> File {
  var rng = random.new(rank), rows = List<Row>()
  (name, ending) = ("FILE{rank}", if rank % 4 == 2 { "\r\n" } else { "\n" })
  usual = 40 + rng.below(900)
  var text = "key,length,accesses{ending}"
  for i in 0..largest_file / rank {
    key = "{i}*{"k".repeat(rng.below(if rank % 3 == 0 { 40 } else { 9 }))}"
    var length = rng.below(2 * usual) * if rng.below(50) == 0 { 40 } else { 1 }
    var accesses = 20_000 / (1 + rng.below(5000))
    if rank % 7 == 0 and rng.below(500) == 0 { length = rng.below(5_000_000) }
    if rank % 9 == 0 and rng.below(500) == 0 { accesses = rng.below(30_000_000) }
    quote = if rank % 5 == 0 and i == 2000 { "\"" } else { "" }
    text.add("{quote}{key}{quote},{length},{accesses}{ending}")
    rows.push(Row { hash: xxh.xxh32(key), key, length, accesses })
  }

  page_size = 512 << rng.below(5)
  groups = min(1 + rows.size * usual / page_size / (1 + rng.below(8)), most_groups)
  first = Layout { groups, page_size, threshold: rng.below(2 * page_size) }
  present = rebuilt_as else first
  percent = if rank % 11 == 0 { 100 } else { rng.below(6) }
  catalog.add(
    "{name},{present.groups},{present.page_size},{present.threshold},{percent}{rules?.cells() else ""}\n"
  )
  io.save("site/records/{name}.csv", text, durable: false)
  work_out(
    name,
    rows.sorted_by(row => (row.hash, row.key[..])),
    present,
    percent,
    rules else Rules {},
    changeover_micros,
  )
}

// Returns the words of each line that the program prints, without their commas.
fn run(cores: Int, arguments: Str) -> List<List<Text>> {
  program = Env.get("PROGRAM") else panic("PROGRAM isn't set")
  words = ["STET_CORES={cores}", "{program}"].list() + arguments.words().map(word => "{word}")
  output = exec.output("env -- {any_argument(words)}", timeout: 120s)
  output.replace(",", "").lines().map(line => line.words().map(word => "{word}"))
}

fn numbers_in(words: [Text]) -> List<Int> { words.filter_map(word => word.to_int()) }

// A row of a table has these, and a size and a time, which are rounded.
fn Trial.numbers(self) -> List<Int> {
  [@layout.groups, @layout.page_size, @layout.threshold, @today.reads, @grown_reads]
}

fn trial_numbers(words: [Text]) -> List<Int>? {
  unit = try words.find_where(word => word.ends_with("iB") or word == "B")
  if unit < 4 or numbers_in(words[unit - 4..unit - 1]).size < 3 { return none }
  numbers_in(words[unit - 4..unit - 1]) + numbers_in(words[unit + 1..])
}

// Rounds up to a millisecond, or to a second if there's one or more.
fn time_word(micros: Int) -> Text {
  if micros < 1_000_000 { return "{micros.ceil_div(1000)}ms" }
  seconds = micros.ceil_div(1_000_000)
  word = "{seconds / 3600}h{(seconds % 3600 / 60).zero_pad(2)}m{(seconds % 60).zero_pad(2)}s"
  word.trim_prefix("0h").trim_prefix("00m").trim_prefix("0")
}

// With no changeover, the option is left out.
fn changeover_option(micros: Int) -> Text {
  if micros == 0 { "" } else { "--changeover {micros}us" }
}

// A built program's panic doesn't show its values, so they're printed first.
fn wrong(what: Str) -> never {
  io.print_error("{what}\n")
  panic("a report is wrong")
}

fn check_that(is_right: Bool, what: Str) {
  if not is_right { wrong(what) }
}

fn check_time(line: [Text], cost: Cost) {
  check_that(line.last() == time_word(cost.micros), "{line} should take {cost.micros}us")
}

fn check_layouts(file: File, changeover_micros: Int = 0) {
  lines = run(4, "layouts site {file.name} {changeover_option(changeover_micros)}")
  printed = lines.filter_map(line => trial_numbers(line))
  expected = [file.present.numbers()].list() + file.best.map(best => best.after.numbers())
  check_that(printed == expected, "{file.name}'s layouts are {printed}, and not {expected}")
  for i, line in lines.filter(line => trial_numbers(line) is not none)[1..] {
    check_time(line, file.best[i].cost)
  }
}

// Returns the most that can be saved by adding a rebuild of some of the files to `chosen`. It's 0
// if those that must be rebuilt don't fit.
fn most_saved(files: [File], chosen: Cost, limit: Cost) -> Int {
  if chosen.micros > limit.micros or chosen.bytes > limit.bytes { return 0 }
  file = files.first() else return chosen.saving
  var most = if file.is_must() { 0 } else { most_saved(files[1..], chosen, limit) }
  for best in file.possible() {
    most = max(most, most_saved(files[1..], chosen.plus(best.cost), limit))
  }

  most
}

fn reason_left(file: File, limit: Cost, musts: Cost) -> Text {
  has_limits = Rules { ..file.rules, rebuild: "" } != Rules {}
  layout = if has_limits { "tested layout within its limits" } else { "tested layout" }
  if file.rules.rebuild == "never" { return "the catalog says never" }
  if file.best.is_empty() { return "no {layout} saves reads without being slower" }
  if not file.best.any(best => best.cost.is_no_worse_than(limit)) {
    return "no better {layout} fits the time and disk even by itself"
  }

  if not file.possible().any(best => best.cost.is_no_worse_than(limit)) {
    return "no better {layout} that fits saves 5% of its reads"
  }

  if file.possible().any(best => best.cost.plus(musts).is_no_worse_than(limit)) {
    "the time and disk are better spent on other files"
  } else {
    "the files that must be rebuilt leave no room for it"
  }
}

// With more than `at_once` files, it tries every way to change that many neighbors in the plan.
fn check_plan(
  files: [File],
  minutes: Int,
  megabytes: Int,
  at_once: Int,
  changeover_micros: Int = 0,
) {
  arguments =
    "plan site --window {minutes}m --disk {megabytes}M {changeover_option(changeover_micros)}"
  lines = run(4, arguments)
  check_that(run(1, arguments) == lines, "the plan depends on the number of cores")

  var costs = List<Cost>(), total = Cost {}, musts = Cost {}, reads = [0, 0], grown_reads = [0, 0]
  for file in files {
    var chosen = Rebuild { after: file.present, cost: Cost {} }
    own_lines = List.filled_by(lines.size, i => i).filter(i => lines[i].has(file.name))
    if own_lines is [layouts_at, copies_at] {
      check_that(trial_numbers(lines[layouts_at]) == file.present.numbers(), "{lines[layouts_at]}")
      rebuilt = lines[layouts_at + 1]
      chosen = file.possible().first_where(best => trial_numbers(rebuilt) == best.after.numbers())
        else wrong("{rebuilt} isn't one of {file.name}'s possible rebuilds")
      check_time(rebuilt, chosen.cost)

      Counts { overflow, separate, reads: own_reads } = chosen.after.today
      for line in lines[copies_at..copies_at + 2] {
        expected: List<Int> = [chosen.after.layout.groups, overflow, separate, own_reads]
        check_that(numbers_in(line) == expected, "{line} should have {expected}")
      }
    }

    check_that(chosen.cost.saving > 0 or not file.is_must(), "{file.name} is left alone")
    costs.push(chosen.cost)
    total = total.plus(chosen.cost)
    if file.is_must() { musts = musts.plus(chosen.cost) }
    for i, trial in [file.present, chosen.after] {
      reads[i] += trial.today.reads
      grown_reads[i] += trial.grown_reads
    }
  }

  limit = Cost { micros: minutes * 60_000_000, bytes: megabytes << 20 }
  check_that(total.saving > 0 and total.is_no_worse_than(limit), "{total} isn't within {limit}")
  for i, file in files {
    if costs[i].saving > 0 { continue }
    reason = "{file.name} {reason_left(file, limit, musts)}"
    check_that(lines.any(line => line.join(" ") == reason), "no line says {reason}")
  }

  var times = "time {time_word(total.micros)} of {time_word(limit.micros)}"
  if changeover_micros > 0 {
    times.add(
      " ({time_word(costs.count(cost => cost.saving > 0) * changeover_micros)} in changeovers)"
    )
  }

  check_that(lines.any(line => line.join(" ") == times), "no line says {times}")
  for both in [reads, grown_reads] {
    check_that(lines.any(line => numbers_in(line).last_items(2) == both), "no total of {both}")
  }

  // The verdict has the number of layouts, after any reads a day that it may have missed.
  verdict = lines.first_where(line => line.has("search")) else wrong("there's no verdict")
  missed = if numbers_in(verdict) is [daily, _] { 2 * daily } else { 0 }
  for start in 0..=files.size - at_once {
    var others = total
    for cost in costs[start..start + at_once] { others = others.plus(cost, -1) }
    most = most_saved(files[start..start + at_once], others, limit)
    check_that(most <= total.saving + missed, "{most} can be saved, and {total} with {verdict}")
  }
}

// So few groups are too full for the vector code. On a tight disk, only crowded layouts fit.
fn check_overflowed_site() {
  var catalog: Text = catalog_header, files = List<File>()
  for rank in 1..=2 {
    files.push(make_file(rank, edit catalog, most_groups: rank))
    io.save("site/catalog.csv", catalog, durable: false)
    check_layouts(files[rank - 1])
    least = files.sum(file => file.best.map(best => best.cost.bytes).min() else panic("it's slow"))
    check_plan(files, 600, least.ceil_div(1 << 20), rank)
  }
}

// Each file has a limit, and the night has little more than the files that must be rebuilt need.
fn check_ruled_site(changeover_micros: Int) {
  var catalog = "{catalog_header.trim_end()},page_sizes,max_size,max_time,rebuild\n"
  var files = List<File>(), unused = ""
  for rank in 29..=40 {
    free = make_file(rank, edit unused, changeover_micros: changeover_micros).best
    (middle, quickest) =
      (free[free.size / 2], free.min_by(best => best.cost.micros) else panic("it's slow"))
    var rules = Rules { rebuild: ["", "must", "", "never", "must"][rank % 5] }
    match rank % 3 {
      0 => rules.page_sizes = [4096, 2048]
      1 => rules.max_size = middle.cost.bytes
      else => rules.max_micros = (quickest.cost.micros + free[0].cost.micros) / 2
    }

    files.push(make_file(rank, edit catalog, rules: rules, changeover_micros: changeover_micros))
    io.save("site/catalog.csv", catalog, durable: false)
    check_layouts(files[files.size - 1], changeover_micros)
  }

  musts = files.filter(file => file.is_must())
  micros = musts.sum(file => file.best.map(best => best.cost.micros).max() else panic("it's slow"))
  bytes = musts.sum(file => file.best.map(best => best.cost.bytes).min() else panic("it's slow"))
  for spare in [0, 2, 10] {
    check_plan(
      files,
      micros.ceil_div(60_000_000),
      bytes.ceil_div(1 << 20) + spare,
      3,
      changeover_micros,
    )
  }
}

// Each file has been given one of its better layouts already, so some have little left to save.
fn check_rebuilt_site() {
  var catalog: Text = catalog_header, files = List<File>(), unused = ""
  for rank in 29..=40 {
    best = make_file(rank, edit unused).best
    files.push(
      make_file(rank, edit catalog, rebuilt_as: best[best.size * (rank % 4) / 8].after.layout)
    )
  }

  io.save("site/catalog.csv", catalog, durable: false)
  for megabytes in [6, 600] { check_plan(files, 60, megabytes, 3) }
}

fn main() {
  io.make_folders("site/records", durable: false)
  var catalog: Text = catalog_header, files = List<File>()
  for rank in 1..=file_count {
    files.push(make_file(rank, edit catalog))
    io.save("site/catalog.csv", catalog, durable: false)
    check_layouts(files[rank - 1])
    if rank == 4 {
      for minutes in [5, 10, 20] { check_plan(files, minutes, 150, 4) }
    }
  }

  check_plan(files, 15, 150, 3)
  check_plan(files, 40, 600, 3)
  check_overflowed_site()
  check_rebuilt_site()
  for changeover_micros in [0, 45_300_001] { check_ruled_site(changeover_micros) }
}
