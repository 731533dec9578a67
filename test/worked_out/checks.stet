// Compares what was read from the reports with what was worked out, a rule at a time.
import io
import ./answers { Cost, File, Rebuild, Site, Trial, most_saved, reason_left }
import ./reports { CopyRows, LayoutRow, PlanReport }

// A built program's panic doesn't show its values, so they're printed first.
fn wrong(what: Str) -> never {
  io.print_error("{what}\n")
  panic("a report is wrong")
}

pub fn check_that(is_right: Bool, what: Str) {
  if not is_right { wrong(what) }
}

pub fn check_list(file: File, rows: [LayoutRow]) {
  printed = rows.map(row => row.numbers)
  expected = [numbers_of(file.present)].list() + file.best.map(best => numbers_of(best.after))
  check_that(printed == expected, "{file.name}'s layouts are {printed}, and not {expected}")
  for i, best in file.best { check_time(rows[i + 1], best.cost) }
}

// A plan that was printed, with the rebuild that was worked out for each of its files. One that's
// left alone keeps its present layout, at no cost.
pub type Plan { site: read Site, limit: Cost, report: PlanReport, chosen: List<Rebuild> }

// Checks that each rebuild is one that its file may have, and is shown with the right numbers.
pub fn Plan.new(site: Site, limit: Cost, take report: PlanReport) -> Plan {
  chosen = site.files.map(file => {
    rows = report.rebuilds.first_where(rows => rows.name == file.name)
      else return Rebuild { after: file.present, cost: Cost {} }
    check_that(rows.present.numbers == numbers_of(file.present), "{rows} has the wrong present")
    found = file.possible().first_where(best => rows.rebuilt.numbers == numbers_of(best.after))
      else wrong("{rows} isn't one of {file.name}'s possible rebuilds")
    check_time(rows.rebuilt, found.cost)
    found
  })

  Plan { site, limit, report, chosen }
}

// With more than `at_once` files, it tries every way to change that many neighbors in the plan.
pub fn Plan.check(self, at_once: Int) {
  @check_copies()
  @check_musts()
  @check_allowances()
  @check_reasons()
  @check_total_time()
  @check_total_reads()
  @check_best(at_once)
}

fn Plan.is_rebuilt(self, i: Int) -> Bool { @chosen[i].cost.saving > 0 }

fn Plan.cost_of(self, is_counted: fn(Int) -> Bool) -> Cost {
  var total = Cost {}
  for i, rebuild in @chosen {
    if is_counted(i) { total = total.plus(rebuild.cost) }
  }

  total
}

fn Plan.total(self) -> Cost { @cost_of(_ => true) }

fn Plan.check_copies(self) {
  var expected = List<CopyRows>()
  for i, file in @site.files {
    if not @is_rebuilt(i) { continue }
    Trial { layout, today, .. } = @chosen[i].after
    counts: List<Int> = [layout.groups, today.overflow, today.separate, today.reads]
    expected.push(CopyRows { name: file.name, predicted: counts, measured: counts })
  }

  check_that(@report.copies == expected, "the copies are {@report.copies}, and not {expected}")
  check_that(@report.rebuilds.size == expected.size, "a rebuild is repeated, or is no file's")
}

fn Plan.check_musts(self) {
  for i, file in @site.files {
    check_that(@is_rebuilt(i) or not file.is_must(), "{file.name} is left alone")
  }
}

fn Plan.check_allowances(self) {
  total = @total()
  check_that(total.saving > 0 and total.is_no_worse_than(@limit), "{total} isn't within {@limit}")
}

fn Plan.check_reasons(self) {
  musts = @cost_of(i => @site.files[i].is_must())
  var expected = List<Text>()
  for i, file in @site.files {
    if not @is_rebuilt(i) {
      expected.push("{file.name} {reason_left(file, @limit, musts)}")
    }
  }

  check_that(@report.left_alone == expected, "it says {@report.left_alone}, and not {expected}")
}

fn Plan.check_total_time(self) {
  var expected = "time {time_word(@total().micros)} of {time_word(@limit.micros)}"
  if @site.changeover_micros > 0 {
    expected.add(" ({time_word(@report.rebuilds.size * @site.changeover_micros)} in changeovers)")
  }

  check_that(@report.time == expected, "it says {@report.time}, and not {expected}")
}

fn Plan.check_total_reads(self) {
  both = [@site.files.map(file => file.present), @chosen.map(rebuild => rebuild.after)].list()
  reads = both.map(trials => trials.sum(trial => trial.today.reads))
  grown_reads = both.map(trials => trials.sum(trial => trial.grown_reads))
  check_that(@report.reads == reads, "no total of {reads}")
  check_that(@report.grown_reads == grown_reads, "no total of {grown_reads}")
}

fn Plan.check_best(self, at_once: Int) {
  // A saving is over two days.
  promised = @total().saving + 2 * @report.daily_missed
  for start in 0..=@site.files.size - at_once {
    end = start + at_once
    most = most_saved(@site.files[start..end], @cost_of(i => i < start or i >= end), @limit)
    check_that(most <= promised, "{most} can be saved, and it says that at most {promised} can")
  }
}

fn check_time(row: LayoutRow, cost: Cost) {
  check_that(row.time == time_word(cost.micros), "{row} should take {cost.micros}us")
}

fn numbers_of(trial: Trial) -> List<Int> {
  layout = trial.layout
  [layout.groups, layout.page_size, layout.threshold, trial.today.reads, trial.grown_reads]
}

// Rounds up to a millisecond, or to a second if there's one or more.
fn time_word(micros: Int) -> Text {
  if micros < 1_000_000 { return "{micros.ceil_div(1000)}ms" }
  seconds = micros.ceil_div(1_000_000)
  word = "{seconds / 3600}h{(seconds % 3600 / 60).zero_pad(2)}m{(seconds % 60).zero_pad(2)}s"
  word.trim_prefix("0h").trim_prefix("00m").trim_prefix("0")
}
