// Words the results for the operator.
import printf
import unicode { Align }
import ./eligibility { is_allowed, least_percent }
import ./examined { Examined, Confirmed }
import ./findings { Findings }
import ./floats
import ./growth { Months }
import ./knapsack/feasibility { NoWay }
import ./layout { Counts }
import ./plan { Allowance, Plan }
import ./planner
import ./reasons { Reason }
import ./replica { Measured }
import ./study { Study, Trial }

// The first columns hold words, and the rest hold numbers.
fn table_text(rows: [List<Text>], word_columns: Int) -> Text {
  alignments =
    List<Align>.filled_by(rows[0].size, i => if i < word_columns { :left } else { :right })
  unicode.format_table(rows, alignments)
}

fn size_text(bytes: Int) -> Text { printf.format_size(bytes, :binary) }

// Rounds up, so that a rebuild never looks quicker than it is.
fn time_text(time: Duration) -> Text {
  if time < 1s { return "{time.micros().ceil_div(1000)}ms" }
  seconds = time.micros().ceil_div(1_000_000)
  (hours, minutes) = (seconds / 3600, seconds / 60 % 60)
  if hours > 0 {
    return "{hours}h{minutes.zero_pad(2)}m{(seconds % 60).zero_pad(2)}s"
  }

  if minutes > 0 { "{minutes}m{(seconds % 60).zero_pad(2)}s" } else { "{seconds}s" }
}

fn numbers(values: [Int]) -> List<Text> { values.map(value => value.with_commas()) }

fn months_text(months: Int) -> Text { months.with_noun("month", "months") }

fn trial_headings(months: Int, take cells: List<Text>) -> List<Text> {
  cells.extend(["groups", "page", "threshold", "size", "reads/day", "in {months_text(months)}"])
  cells
}

fn trial_cells(trial: Trial, take cells: List<Text>) -> List<Text> {
  cells.append(numbers([trial.layout.groups, trial.layout.page_size, trial.layout.threshold]))
  cells.push(size_text(trial.bytes()))
  cells + numbers([trial.counts.reads, trial.grown_reads])
}

fn count_headings(first: Str) -> List<Text> {
  [first, "counts", "primary", "overflow", "separate", "reads/day"]
}

fn count_cells(counts: Counts, take cells: List<Text>) -> List<Text> {
  cells + numbers([Int(counts.primary), Int(counts.overflow), Int(counts.separate), counts.reads])
}

fn heading(file: Study) -> Text {
  records = file.records.count.with_noun("record", "records")
  accesses = file.records.accesses.with_noun("access", "accesses")
  grown =
    "about {(file.records.count + file.newcomers.size).with_commas()} in {months_text(file.months)}"
  "{file.name}: {records} ({grown}), {accesses} a day\n"
}

pub fn simulation(file: Study, present: Trial, trial: Trial, measured: Measured) -> Text {
  proved require present.layout == file.present
    and study.are_copies(measured, file.records, present, trial)
  proved require if floats.are_exact() { file.gives(present) and file.gives(trial) }

  layouts = [
    trial_headings(file.months, ["layout"]),
    trial_cells(present, ["present"]),
    trial_cells(trial, ["rebuilt"]),
  ]
  counts: List<List<Text>> = [
    count_headings("layout"),
    count_cells(present.counts, ["present", "predicted"]),
    count_cells(measured.before, ["", "measured"]),
    count_cells(trial.counts, ["rebuilt", "predicted"]),
    count_cells(measured.after, ["", "measured"]),
  ]

  "{heading(file)}\n{table_text(layouts, 1)}\n{table_text(counts, 2)}\n{confirmed}"
}

const confirmed = "The copies match the predictions, and every record survived.\n"

fn within_limits(findings: Findings) -> Str {
  if findings.rules.has_limits() { " within its limits" } else { "" }
}

pub fn layouts(file: Study, findings: Findings) -> Text {
  proved require findings.present.layout == file.present
  proved require every found in findings.rebuilds { is_allowed(found, file.rules.limits_alone()) }

  proved require if floats.are_exact() { findings.are_true_of(file) }

  var rows: List<List<Text>> = [
    trial_headings(file.months, ["layout"]) + ["time"],
    trial_cells(findings.present, ["present"]),
  ]
  for i, rebuild in findings.rebuilds {
    rows.push(trial_cells(rebuild.after, ["{i + 1}"]) + [time_text(rebuild.time())])
  }

  tested = "Tested {findings.tested.with_noun("layout", "layouts")}."
  verdict = if findings.rebuilds.is_empty() {
    "None{within_limits(findings)} saves reads without being slower."
  } else {
    "Each one listed saves the most reads for its time and size."
  }

  "{heading(file)}\n{table_text(rows, 1)}\n{tested} {verdict}\n"
}

pub fn night(files: [Examined], months: Months, tonight: Confirmed) -> Text {
  proved require tonight.is_for(files)
    and planner.owns_up(tonight.plan, files.map(file => file.findings))
  proved require planner.wastes_nothing(tonight.plan, files.map(file => file.findings))

  plan = tonight.plan
  count = plan.rebuilds.count(slot => slot is not none)
  var sections: List<Text> = [
    "Rebuild {count.with_commas()} of {files.size.with_noun("file", "files")} tonight.\n",
  ]
  if count > 0 { sections.push(rebuild_table(files, months, plan)) }
  if count < files.size { sections.push(files_left(files, plan)) }
  if count > 0 {
    sections.push(totals(files, months, plan))
    sections.push(copy_table(files, plan, tonight.measured))
    sections.push(confirmed)
  }

  sections.join("\n")
}

fn rebuild_table(files: [Examined], months: Months, plan: Plan) -> Text {
  var rows: List<List<Text>> = [trial_headings(months, ["file", "layout"]) + ["time"]]
  for i, slot in plan.rebuilds {
    rebuild = slot else continue
    rows.push(trial_cells(rebuild.before, [files[i].name, "present"]))
    rows.push(trial_cells(rebuild.after, ["", "rebuilt"]) + [time_text(rebuild.time())])
  }

  table_text(rows, 2)
}

fn files_left(files: [Examined], plan: Plan) -> Text {
  proved require plan.rebuilds.size == files.size

  var rows: List<List<Text>> = [["left alone", "because"]]
  left_by_musts = plan.left_by_musts(files.map(file => file.findings))
  for i, slot in plan.rebuilds {
    if slot is none {
      reason = reasons.in_plan(files[i].findings, plan.allowance, left_by_musts)
      rows.push([files[i].name, reason_text(reason, files[i].findings)])
    }
  }

  table_text(rows, 2)
}

fn reason_text(reason: Reason, findings: Findings) -> Text {
  tested = "tested layout{within_limits(findings)}"
  match reason {
    :forbidden => "the catalog says never"
    :none_better => "no {tested} saves reads without being slower"
    :none_fits => "no better {tested} fits the time and disk, even by itself"
    :saves_too_little => "no better {tested} that fits saves {least_percent}% of its reads"
    :crowded_out => "the files that must be rebuilt leave no room for it"
    :outdone => "the time and disk are better spent on other files"
  }
}

pub fn unfit(file: Examined, allowance: Allowance) -> Text {
  reason = reasons.by_itself(file.findings, allowance) else panic("it's unfit")
  "{file.name} must be rebuilt, but {reason_text(reason, file.findings)}"
}

pub table no_way(reason: NoWay) -> Str {
  :too_costly       => "the files that must be rebuilt don't fit the time and disk together"
  :too_many_choices => "found no way to fit the files that must be rebuilt, though there may be one"
}

fn totals(files: [Examined], months: Months, plan: Plan) -> Text {
  before = files.map(file => file.findings.present)
  after = List.filled_by(files.size, i => plan.rebuilds[i]?.after else before[i])
  today = reads_change(before, after, trial => trial.counts.reads)
  later = reads_change(before, after, trial => trial.grown_reads)
  table_text(
    [
      ["time", time_used(plan)],
      ["disk", "{size_text(plan.bytes())} of {size_text(plan.allowance.disk_bytes)}"],
      ["reads/day", today],
      ["in {months_text(months)}", later],
      ["search", search_verdict(files.sum(file => file.findings.tested), plan.most_missed)],
    ],
    2,
  )
}

fn time_used(plan: Plan) -> Text {
  used = "{time_text(plan.time())} of {time_text(plan.allowance.window)}"
  changeovers = plan.changeovers()
  if changeovers == 0s { used } else { "{used} ({time_text(changeovers)} in changeovers)" }
}

fn reads_change(before: [Trial], after: [Trial], reads: fn(Trial) -> Int) -> Text {
  old_total = before.sum(trial => i128(reads(trial)))
  new_total = after.sum(trial => i128(reads(trial)))
  percent = 100.0 * F64(old_total - new_total) / F64(old_total)
  "from {"{old_total}".with_commas()} to {"{new_total}".with_commas()} ({percent.to_fixed(1)}% fewer)"
}

fn search_verdict(tested: Int, most_missed: F64) -> Text {
  among = "among {tested.with_noun("layout", "layouts")}"
  if most_missed == 0.0 { return "the best choice {among}" }

  // A saving is over two days.
  daily = (most_missed / 2.0).ceil().to_fixed(0).with_commas()
  "within {daily} reads/day of the best choice {among}"
}

fn copy_table(files: [Examined], plan: Plan, measured: [Measured?]) -> Text {
  var rows = [count_headings("rebuilt copy")].list()
  for i, slot in plan.rebuilds {
    rebuild = slot else continue
    counted = measured[i] else panic("every rebuild is confirmed")
    rows.push(count_cells(rebuild.after.counts, [files[i].name, "predicted"]))
    rows.push(count_cells(counted.after, ["", "measured"]))
  }

  table_text(rows, 2)
}

expect [0s, 1us, 1s, 61.5s, 25h + 5s].map(time => time_text(time))
  == ["0ms", "1ms", "1s", "1m02s", "25h00m05s"]

expect search_verdict(900, 2001.0) == "within 1,001 reads/day of the best choice among 900 layouts"
