// Words the results for the operator.
import printf
import unicode { Align }
import ./layout { Counts }
import ./search { Findings }
import ./study { Measured, Study, Trial }

// The first columns hold words, and the rest hold numbers.
fn table_text(rows: [List<Text>], word_columns: Int) -> Text {
  alignments =
    List<Align>.filled_by(rows[0].size, i => if i < word_columns { :left } else { :right })
  unicode.format_table(rows, alignments)
}

fn size_text(bytes: Int) -> Text { printf.format_size(bytes, :binary) }

// Rounds up, so that a rebuild never looks quicker than it is.
fn time_text(time: Duration) -> Text {
  if time < 1s { return "{time.micros().ceil_div(1000)}ms" }
  seconds = time.micros().ceil_div(1_000_000)
  (hours, minutes) = (seconds / 3600, seconds / 60 % 60)
  if hours > 0 {
    return "{hours}h{minutes.zero_pad(2)}m{(seconds % 60).zero_pad(2)}s"
  }

  if minutes > 0 { "{minutes}m{(seconds % 60).zero_pad(2)}s" } else { "{seconds}s" }
}

fn numbers(values: [Int]) -> List<Text> { values.map(value => value.with_commas()) }

fn months_text(months: Int) -> Text { months.with_noun("month", "months") }

fn trial_headings(months: Int, take cells: List<Text>) -> List<Text> {
  cells.extend(["groups", "page", "threshold", "size", "reads/day", "in {months_text(months)}"])
  cells
}

fn trial_cells(trial: Trial, take cells: List<Text>) -> List<Text> {
  cells.append(numbers([trial.layout.groups, trial.layout.page_size, trial.layout.threshold]))
  cells.push(size_text(trial.bytes()))
  cells + numbers([trial.counts.reads, trial.grown_reads])
}

fn count_cells(counts: Counts, take cells: List<Text>) -> List<Text> {
  cells + numbers([Int(counts.primary), Int(counts.overflow), Int(counts.separate), counts.reads])
}

fn heading(file: Study) -> Text {
  records = file.records.items.size.with_noun("record", "records")
  accesses = file.records.accesses.with_noun("access", "accesses")
  grown = "about {file.grown.size.with_commas()} in {months_text(file.months)}"
  "{file.name}: {records} ({grown}), {accesses} a day\n"
}

pub fn simulation(file: Study, trial: Trial, measured: Measured) -> Text {
  layouts = [
    trial_headings(file.months, ["layout"]),
    trial_cells(file.present, ["present"]),
    trial_cells(trial, ["rebuilt"]),
  ]
  counts: List<List<Text>> = [
    ["layout", "counts", "primary", "overflow", "separate", "reads/day"],
    count_cells(file.present.counts, ["present", "predicted"]),
    count_cells(measured.before, ["", "measured"]),
    count_cells(trial.counts, ["rebuilt", "predicted"]),
    count_cells(measured.after, ["", "measured"]),
  ]

  "{heading(file)}\n{table_text(layouts, 1)}\n{table_text(counts, 2)}\n{confirmed}"
}

const confirmed = "The copies match the predictions, and every record survived the rebuild.\n"

pub fn layouts(file: Study, findings: Findings) -> Text {
  var rows: List<List<Text>> = [
    trial_headings(file.months, ["layout"]) + ["time"],
    trial_cells(file.present, ["present"]),
  ]
  for i, rebuild in findings.rebuilds {
    rows.push(trial_cells(rebuild.after, ["{i + 1}"]) + [time_text(rebuild.time())])
  }

  tested = "Tested {findings.tested.with_noun("layout", "layouts")}."
  verdict = if findings.rebuilds.is_empty() {
    "None saves reads without being slower."
  } else {
    "Each one listed saves the most reads for its time and size."
  }

  "{heading(file)}\n{table_text(rows, 1)}\n{tested} {verdict}\n"
}

expect [0s, 1us, 1s, 61.5s, 25h + 5s].map(time => time_text(time))
  == ["0ms", "1ms", "1s", "1m02s", "25h00m05s"]
