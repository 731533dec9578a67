import ./drive { Drive }
import ./layout { Counts, Layout }
import ./plan { Window }
import ./reasons { Reason }
import ./rules { Rules }
import ./study { Trial }
import ./timing { Timing }

// This drive passes a page of 1,024 bytes in a second.
const slow = Timing { drive: Drive { seek: 0s, bytes_per_second: 1024 }, changeover: 0s }

fn trial(groups: Int, reads: Int) -> Trial {
  Trial {
    layout: Layout { groups, page_size: 1024, threshold: 0 },
    counts: Counts { primary: u32(groups), overflow: 0, separate: 0, reads },
    grown_reads: reads,
  }
}

// A file has 10 pages and takes 1,000 reads. Each choice is its new pages and reads.
fn findings(choices: [(Int, Int)]) -> Findings {
  rebuilds = choices.filter_map(((pages, reads)) => {
    Rebuild.of(slow, trial(10, 1000), trial(pages, reads))
  })

  Findings { rules: Rules {}, present: trial(10, 1000), tested: choices.size, rebuilds }
}

// Returns each file's new number of pages.
fn planned(window: Window, disk_bytes: Int) -> List<Int?> {
  files = [findings([(40, 100), (20, 300)]), findings([]), findings([(20, 500)])]
  allowance = Allowance { window, disk_bytes }
  plan_of(files, allowance, draft(files, allowance).final_choice()).rebuilds
    .map(slot => slot?.after.layout.groups)
}

test "a plan may use all of its window, and not a microsecond more" {
  expect planned(80s, 1 << 30) == [40, none, 20]
  expect planned(80s - 1us, 1 << 30) == [20, none, 20]
  expect planned(60s - 1us, 1 << 30) == [40, none, none]
  expect planned(0s, 1 << 30) == [none, none, none]
}

test "a plan may use all of its disk, and not a byte more" {
  expect planned(1h, 60 * 1024) == [40, none, 20]
  expect planned(1h, 60 * 1024 - 1) == [20, none, 20]
  expect planned(1h, 40 * 1024 - 1) == [20, none, none]
  expect planned(1h, 0) == [none, none, none]
}

// Whether a file is rebuilt, if that takes its reads on the two days from these to those.
fn is_rebuilt(from: (Int, Int), to: (Int, Int)) -> Bool {
  present = Trial { ..trial(10, from.0), grown_reads: from.1 }
  rebuild = Rebuild.of(slow, present, Trial { ..trial(20, to.0), grown_reads: to.1 })
    else panic("it's better")
  files = [Findings { rules: Rules {}, present, tested: 2, rebuilds: [rebuild] }]
  allowance = Allowance { window: 1h, disk_bytes: 1 << 30 }
  plan_of(files, allowance, draft(files, allowance).final_choice()).rebuilds[0] is not none
}

test "the 5% is of both days together, whichever has the saving" {
  expect is_rebuilt((1000, 3000), each((1000, 2800), (800, 3000), (900, 2900)))
  expect not is_rebuilt((1000, 3000), each((1000, 2801), (801, 3000), (901, 2900)))
  expect not is_rebuilt((1000, 3001), (900, 2901))
}

test "the 5% is exact for the most reads too" {
  reads = 4_000_000_000_000_000_000
  expect is_rebuilt((reads, reads), (reads, reads / 10 * 9))
  expect not is_rebuilt((reads, reads), (reads, reads / 10 * 9 + 1))
}

// The must file takes 30 s and 20 pages, unless there's room for its better rebuild. The busy one
// takes as much, and the last has one rebuild that takes a little more and one that saves only 1%.
fn reason_for_last(window: Window, pages: Int) -> Reason {
  must = Findings { ..findings([(40, 100), (20, 900)]), rules: Rules { rebuild: :required } }
  files = [must, findings([(20, 100)]), findings([(21, 500), (1, 990)])]
  allowance = Allowance { window, disk_bytes: pages * 1024 }
  tonight = plan_of(files, allowance, draft(files, allowance).final_choice())
  expect tonight.rebuilds[2] is none
  reasons.in_plan(files[2], allowance, tonight.left_by_musts(files))
}

test "a file is crowded out if no rebuild that it may have fits beside the must files' own" {
  expect reason_for_last(61s, 41) == :outdone
  expect reason_for_last(61s - 1us, 41) == :crowded_out
  expect reason_for_last(61s, 40) == :crowded_out
  expect reason_for_last(80s, 60) == :crowded_out
  expect reason_for_last(31s - 1us, 41) == :saves_too_little
}
