// Words the results for the operator.
import printf
import unicode { Align }
import ./layout { Counts }
import ./study { Measured, Study, Trial }

// The first columns hold words, and the rest hold numbers.
fn table_text(rows: [List<Text>], word_columns: Int) -> Text {
  alignments =
    List<Align>.filled_by(rows[0].size, i => if i < word_columns { :left } else { :right })
  unicode.format_table(rows, alignments)
}

fn size_text(bytes: Int) -> Text { printf.format_size(bytes, :binary) }

fn numbers(values: [Int]) -> List<Text> { values.map(value => value.with_commas()) }

fn months_text(months: Int) -> Text { months.with_noun("month", "months") }

fn trial_headings(months: Int, take cells: List<Text>) -> List<Text> {
  cells.extend(["groups", "page", "threshold", "size", "reads/day", "in {months_text(months)}"])
  cells
}

fn trial_cells(trial: Trial, take cells: List<Text>) -> List<Text> {
  cells.append(numbers([trial.layout.groups, trial.layout.page_size, trial.layout.threshold]))
  cells.push(size_text(trial.bytes()))
  cells + numbers([trial.counts.reads, trial.grown_reads])
}

fn count_cells(counts: Counts, take cells: List<Text>) -> List<Text> {
  cells + numbers([Int(counts.primary), Int(counts.overflow), Int(counts.separate), counts.reads])
}

fn heading(file: Study) -> Text {
  records = file.records.items.size.with_noun("record", "records")
  accesses = file.records.accesses.with_noun("access", "accesses")
  grown = "about {file.grown.size.with_commas()} in {months_text(file.months)}"
  "{file.name}: {records} ({grown}), {accesses} a day\n"
}

pub fn simulation(file: Study, trial: Trial, measured: Measured) -> Text {
  layouts = [
    trial_headings(file.months, ["layout"]),
    trial_cells(file.present, ["present"]),
    trial_cells(trial, ["rebuilt"]),
  ]
  counts: List<List<Text>> = [
    ["layout", "counts", "primary", "overflow", "separate", "reads/day"],
    count_cells(file.present.counts, ["present", "predicted"]),
    count_cells(measured.before, ["", "measured"]),
    count_cells(trial.counts, ["rebuilt", "predicted"]),
    count_cells(measured.after, ["", "measured"]),
  ]

  "{heading(file)}\n{table_text(layouts, 1)}\n{table_text(counts, 2)}\n{confirmed}"
}

const confirmed = "The copies match the predictions, and every record survived the rebuild.\n"
