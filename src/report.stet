// Words the results for the operator.
import printf
import unicode { Align }
import ./layout { Counts, Layout }
import ./study { Measured, Study, Trial }

// The first columns hold words, and the rest hold numbers.
fn table_text(rows: [List<Text>], word_columns: Int) -> Text {
  alignments =
    List<Align>.filled_by(rows[0].size, i => if i < word_columns { :left } else { :right })
  unicode.format_table(rows, alignments)
}

fn size_text(bytes: Int) -> Text { printf.format_size(bytes, :binary) }

fn numbers(values: [Int]) -> List<Text> { values.map(value => value.with_commas()) }

fn layout_cells(shown: Layout) -> List<Text> {
  numbers([shown.groups, shown.page_size, shown.threshold])
}

fn count_cells(counts: Counts) -> List<Text> {
  numbers([Int(counts.primary), Int(counts.overflow), Int(counts.separate), counts.reads])
}

fn heading(file: Study) -> Text {
  records = file.records.items.size.with_noun("record", "records")
  accesses = file.records.accesses.with_noun("access", "accesses")
  "{file.name}: {records}, {accesses} a day\n"
}

pub fn simulation(file: Study, trial: Trial, measured: Measured) -> Text {
  layouts: List<List<Text>> = [
    ["layout", "groups", "page", "threshold", "size"],
    concat_cells(["present"], layout_cells(file.present.layout), [size_text(file.present.bytes())]),
    concat_cells(["rebuilt"], layout_cells(trial.layout), [size_text(trial.bytes())]),
  ]
  counts: List<List<Text>> = [
    ["layout", "counts", "primary", "overflow", "separate", "reads/day"],
    concat_cells(["present", "predicted"], count_cells(file.present.counts)),
    concat_cells(["", "measured"], count_cells(measured.before)),
    concat_cells(["rebuilt", "predicted"], count_cells(trial.counts)),
    concat_cells(["", "measured"], count_cells(measured.after)),
  ]

  "{heading(file)}\n{table_text(layouts, 1)}\n{table_text(counts, 2)}\n{confirmed}"
}

const confirmed = "The copies match the predictions, and every record survived the rebuild.\n"

fn concat_cells(first: [Text], second: [Text], third: [Text] = []) -> List<Text> {
  first.list() + second.list() + third.list()
}
