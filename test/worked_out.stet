// Makes up a site, works out in the plainest way what the reports should say, and compares the
// built program's with that. It imports nothing from src/, and reads only the reports' numbers and
// names, and why files are left alone. The site is large enough for the vector code, the buckets,
// the parts and the threads.
import exec { any_argument }
import io
import system
import ./worked_out/answers {
  Cost, Counts, File, Rebuild, Site, Study, Trial, most_saved, reason_left,
}
import ./worked_out/made_up { Rules }

// Saves the files for the program to read, and returns what it should find in them.
fn set_up(studies: [Study], changeover_micros: Int = 0) -> Site {
  sources = studies.map(study => study.source)
  io.make_folders("site/records", durable: false)
  io.save("site/catalog.csv", made_up.catalog_of(sources), durable: false)
  for source in sources {
    io.save("site/records/{source.name}.csv", source.export, durable: false)
  }

  Site.new(studies, changeover_micros)
}

// Returns the words of each line that the program prints, without their commas.
fn run(cores: Int, arguments: Str) -> List<List<Text>> {
  program = Env.get("PROGRAM") else panic("PROGRAM isn't set")
  words = ["STET_CORES={cores}", "{program}"].list() + arguments.words().map(word => "{word}")
  output = exec.output("env -- {any_argument(words)}", timeout: 120s)
  output.replace(",", "").lines().map(line => line.words().map(word => "{word}"))
}

fn numbers_in(words: [Text]) -> List<Int> { words.filter_map(word => word.to_int()) }

// A row of a table has these, and a size and a time, which are rounded.
fn numbers_of(trial: Trial) -> List<Int> {
  layout = trial.layout
  [layout.groups, layout.page_size, layout.threshold, trial.today.reads, trial.grown_reads]
}

fn trial_numbers(words: [Text]) -> List<Int>? {
  unit = try words.find_where(word => word.ends_with("iB") or word == "B")
  if unit < 4 or numbers_in(words[unit - 4..unit - 1]).size < 3 { return none }
  numbers_in(words[unit - 4..unit - 1]) + numbers_in(words[unit + 1..])
}

// Rounds up to a millisecond, or to a second if there's one or more.
fn time_word(micros: Int) -> Text {
  if micros < 1_000_000 { return "{micros.ceil_div(1000)}ms" }
  seconds = micros.ceil_div(1_000_000)
  word = "{seconds / 3600}h{(seconds % 3600 / 60).zero_pad(2)}m{(seconds % 60).zero_pad(2)}s"
  word.trim_prefix("0h").trim_prefix("00m").trim_prefix("0")
}

// With no changeover, the option is left out.
fn options_for(site: Site) -> Text {
  if site.changeover_micros == 0 { "" } else { "--changeover {site.changeover_micros}us" }
}

// A built program's panic doesn't show its values, so they're printed first.
fn wrong(what: Str) -> never {
  io.print_error("{what}\n")
  panic("a report is wrong")
}

fn check_that(is_right: Bool, what: Str) {
  if not is_right { wrong(what) }
}

fn check_time(line: [Text], cost: Cost) {
  check_that(line.last() == time_word(cost.micros), "{line} should take {cost.micros}us")
}

fn check_layouts(site: Site) {
  for file in site.files {
    check_list(file, run(4, "layouts site {file.name} {options_for(site)}"))
  }
}

fn check_list(file: File, lines: [List<Text>]) {
  printed = lines.filter_map(line => trial_numbers(line))
  expected = [numbers_of(file.present)].list() + file.best.map(best => numbers_of(best.after))
  check_that(printed == expected, "{file.name}'s layouts are {printed}, and not {expected}")
  for i, line in lines.filter(line => trial_numbers(line) is not none)[1..] {
    check_time(line, file.best[i].cost)
  }
}

// With more than `at_once` files, it tries every way to change that many neighbors in the plan.
fn check_plan(site: Site, minutes: Int, megabytes: Int, at_once: Int) {
  Site { files, changeover_micros } = site
  arguments = "plan site --window {minutes}m --disk {megabytes}M {options_for(site)}"
  lines = run(4, arguments)
  check_that(run(1, arguments) == lines, "the plan depends on the number of cores")

  var costs = List<Cost>(), total = Cost {}, musts = Cost {}, reads = [0, 0], grown_reads = [0, 0]
  for file in files {
    var chosen = Rebuild { after: file.present, cost: Cost {} }
    own_lines = List.filled_by(lines.size, i => i).filter(i => lines[i].has(file.name))
    if own_lines is [layouts_at, copies_at] {
      check_that(
        trial_numbers(lines[layouts_at]) == numbers_of(file.present),
        "{lines[layouts_at]}",
      )
      rebuilt = lines[layouts_at + 1]
      chosen = file.possible().first_where(best => trial_numbers(rebuilt) == numbers_of(best.after))
        else wrong("{rebuilt} isn't one of {file.name}'s possible rebuilds")
      check_time(rebuilt, chosen.cost)

      Counts { overflow, separate, reads: own_reads } = chosen.after.today
      for line in lines[copies_at..copies_at + 2] {
        expected: List<Int> = [chosen.after.layout.groups, overflow, separate, own_reads]
        check_that(numbers_in(line) == expected, "{line} should have {expected}")
      }
    }

    check_that(chosen.cost.saving > 0 or not file.is_must(), "{file.name} is left alone")
    costs.push(chosen.cost)
    total = total.plus(chosen.cost)
    if file.is_must() { musts = musts.plus(chosen.cost) }
    for i, trial in [file.present, chosen.after] {
      reads[i] += trial.today.reads
      grown_reads[i] += trial.grown_reads
    }
  }

  limit = Cost { micros: minutes * 60_000_000, bytes: megabytes << 20 }
  check_that(total.saving > 0 and total.is_no_worse_than(limit), "{total} isn't within {limit}")
  for i, file in files {
    if costs[i].saving > 0 { continue }
    reason = "{file.name} {reason_left(file, limit, musts)}"
    check_that(lines.any(line => line.join(" ") == reason), "no line says {reason}")
  }

  var times = "time {time_word(total.micros)} of {time_word(limit.micros)}"
  if changeover_micros > 0 {
    times.add(
      " ({time_word(costs.count(cost => cost.saving > 0) * changeover_micros)} in changeovers)"
    )
  }

  check_that(lines.any(line => line.join(" ") == times), "no line says {times}")
  for both in [reads, grown_reads] {
    check_that(lines.any(line => numbers_in(line).last_items(2) == both), "no total of {both}")
  }

  // The verdict has the number of layouts, after any reads a day that it may have missed.
  verdict = lines.first_where(line => line.has("search")) else wrong("there's no verdict")
  missed = if numbers_in(verdict) is [daily, _] { 2 * daily } else { 0 }
  for start in 0..=files.size - at_once {
    var others = total
    for cost in costs[start..start + at_once] { others = others.plus(cost, -1) }
    most = most_saved(files[start..start + at_once], others, limit)
    check_that(most <= total.saving + missed, "{most} can be saved, and {total} with {verdict}")
  }
}

fn least_bytes(files: [File]) -> Int {
  files.sum(file => file.best.map(best => best.cost.bytes).min() else panic("it's slow"))
}

fn check_plain_site(studies: [Study]) {
  first_four = set_up(studies[..4])
  for minutes in [5, 10, 20] { check_plan(first_four, minutes, 150, 4) }

  site = set_up(studies)
  check_layouts(site)
  check_plan(site, 15, 150, 3)
  check_plan(site, 40, 600, 3)
}

// So few groups are too full for the vector code. On a tight disk, only crowded layouts fit.
fn check_overflowed_site() {
  var studies = List<Study>()
  for rank in 1..=2 {
    var source = made_up.draw(rank)
    source.present.groups = rank
    studies.push(Study.new(source))

    site = set_up(studies)
    check_layouts(site)
    check_plan(site, 600, least_bytes(site.files).ceil_div(1 << 20), rank)
  }
}

// Each file has been given one of its better layouts already, so some have little left to save.
fn check_rebuilt_site(studies: [Study]) {
  var rebuilt = List<Study>()
  for i, file in Site.new(studies, 0).files {
    var source = copy studies[i].source
    source.present = file.best[file.best.size * (source.rank % 4) / 8].after.layout
    rebuilt.push(Study.new(source))
  }

  site = set_up(rebuilt)
  for megabytes in [6, 600] { check_plan(site, 60, megabytes, 3) }
}

// Each file has a limit, and the night has little more than the files that must be rebuilt need.
fn check_ruled_site(take studies: List<Study>, changeover_micros: Int) {
  for i, free in Site.new(studies, changeover_micros).files {
    studies[i].source.rules = rules_for(studies[i].source.rank, free.best)
  }

  site = set_up(studies, changeover_micros)
  check_layouts(site)

  musts = site.files.filter(file => file.is_must())
  micros = musts.sum(file => file.best.map(best => best.cost.micros).max() else panic("it's slow"))
  for spare in [0, 2, 10] {
    check_plan(site, micros.ceil_div(60_000_000), least_bytes(musts).ceil_div(1 << 20) + spare, 3)
  }
}

// `free` has the file's best rebuilds when it has no rules. Its limit is meant to rule some out.
fn rules_for(rank: Int, free: [Rebuild]) -> Rules {
  quickest = free.min_by(best => best.cost.micros) else panic("it's slow")
  var rules = Rules { rebuild: ["", "must", "", "never", "must"][rank % 5] }
  match rank % 3 {
    0 => rules.page_sizes = [4096, 2048]
    1 => rules.max_size = free[free.size / 2].cost.bytes
    else => rules.max_micros = (quickest.cost.micros + free[0].cost.micros) / 2
  }

  rules
}

fn main() {
  studies = List.filled_by(40, i => Study.new(made_up.draw(i + 1)))
  check_plain_site(studies)
  check_overflowed_site()

  smallest = studies.last_items(12)
  check_rebuilt_site(smallest)
  for changeover_micros in [0, 45_300_001] { check_ruled_site(smallest.list(), changeover_micros) }
}
