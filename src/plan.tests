import ./layout { Counts, Layout }
import ./rules { Rules }
import ./study { Trial }

// This drive passes a page of 1,024 bytes in a second.
const slow = Drive { seek: 0s, bytes_per_second: 1024 }

fn trial(groups: Int, reads: Int) -> Trial {
  Trial {
    layout: Layout { groups, page_size: 1024, threshold: 0 },
    counts: Counts { primary: u32(groups), overflow: 0, separate: 0, reads },
    grown_reads: reads,
  }
}

// A file has 10 pages and takes 1,000 reads. Each choice is its new pages and reads.
fn findings(choices: [(Int, Int)]) -> Findings {
  rebuilds = choices.filter_map(((pages, reads)) => {
    Rebuild.of(slow, trial(10, 1000), trial(pages, reads))
  })

  Findings { rules: Rules {}, present: trial(10, 1000), tested: choices.size, rebuilds }
}

// Returns each file's new number of pages.
fn planned(window: Window, disk_bytes: Int) -> List<Int?> {
  files = [findings([(40, 100), (20, 300)]), findings([]), findings([(20, 500)])]
  allowance = Allowance { window, disk_bytes }
  Plan.new(files, allowance, draft(files, allowance).final_choice()).rebuilds
    .map(slot => slot?.after.layout.groups)
}

test "a plan may use all of its window, and not a microsecond more" {
  expect planned(80s, 1 << 30) == [40, none, 20]
  expect planned(80s - 1us, 1 << 30) == [20, none, 20]
  expect planned(60s - 1us, 1 << 30) == [40, none, none]
  expect planned(0s, 1 << 30) == [none, none, none]
}

test "a plan may use all of its disk, and not a byte more" {
  expect planned(1h, 60 * 1024) == [40, none, 20]
  expect planned(1h, 60 * 1024 - 1) == [20, none, 20]
  expect planned(1h, 40 * 1024 - 1) == [20, none, none]
  expect planned(1h, 0) == [none, none, none]
}
