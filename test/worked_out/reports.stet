// Reads the numbers, names and reasons in the program's reports, and judges none of them. Commas
// are dropped, and so are the spaces that line the tables up.

type Line = List<Text>

// A layout's groups, page size, threshold, reads and forecast reads. Its size is rounded, and isn't
// read. `time` is the row's last word, which is only a time if the layout is a new one.
pub data LayoutRow { numbers: List<Int>, time: Text }

pub data RebuildRows { name: Text, present: LayoutRow, rebuilt: LayoutRow }

// Each list has the primary, overflow and separate pages, and the reads.
pub data CopyRows { name: Text, predicted: List<Int>, measured: List<Int> }

pub data PlanReport {
  rebuilds: List<RebuildRows>,
  left_alone: List<Text>,  // each file's name, and then the reason
  time: Text,              // the whole line
  reads: List<Int>,        // a day's, before and after
  grown_reads: List<Int>,
  daily_missed: Int,  // the most reads a day that it may have missed
  copies: List<CopyRows>,
}

// Returns the present layout's row, and then the others.
pub fn read_layouts(report: Str) -> List<LayoutRow> {
  rows_under(report, "layout").map(line => layout_row(line))
}

pub fn read_plan(report: Str) -> PlanReport {
  [time, _, reads, grown_reads, verdict] = section(report, "time") else panic("it has no totals")
  PlanReport {
    rebuilds: rows_under(report, "file").chunks(2).map(pair => RebuildRows {
      name: pair[0][0],
      present: layout_row(pair[0]),
      rebuilt: layout_row(pair[1]),
    }),
    left_alone: rows_under(report, "left").map(line => line.join(" ")),
    time: time.join(" "),
    reads: numbers_in(reads),
    grown_reads: numbers_in(grown_reads)[1..].list(),  // The first is the months.
    // The verdict has the number of layouts, after any reads a day that it may have missed.
    daily_missed: if numbers_in(verdict) is [daily, _] { daily } else { 0 },
    copies: rows_under(report, "rebuilt").chunks(2).map(pair => CopyRows {
      name: pair[0][0],
      predicted: numbers_in(pair[0]),
      measured: numbers_in(pair[1]),
    }),
  }
}

// Returns the lines of the paragraph that starts with this word, if there is one.
fn section(report: Str, first_word: Str) -> List<Line> {
  for paragraph in report.replace(",", "").split_text("\n\n") {
    if paragraph.words().first() == first_word {
      return paragraph.lines().map(line => line.words().map(word => "{word}"))
    }
  }

  []
}

fn rows_under(report: Str, first_heading: Str) -> List<Line> {
  lines = section(report, first_heading)
  if lines.is_empty() { [] } else { lines[1..].list() }
}

fn layout_row(line: Line) -> LayoutRow {
  unit = line.find_where(word => word.ends_with("iB") or word == "B") else panic("it has no size")
  LayoutRow {
    numbers: numbers_in(line[unit - 4..unit - 1]) + numbers_in(line[unit + 1..]),
    time: line[line.size - 1],
  }
}

fn numbers_in(words: [Text]) -> List<Int> { words.filter_map(word => word.to_int()) }
