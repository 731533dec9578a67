// Chooses the layouts to test for a file, and finds those that are worth a rebuild.
import parallel
import ./drive { Drive }
import ./layout { Groups, Layout, PageSize, Threshold, max_groups }
import ./offer { Offer }
import ./predict { lanes, predict_each }
import ./rebuild { Rebuild }
import ./records { max_length }
import ./study { Study, Trial }

const page_sizes: List<PageSize> = [512, 1024, 2048, 4096, 8192, 16384]

// The thresholds to try, in sixteenths of a page. The usual ones come first, and so win a tie.
const threshold_sixteenths = [16, 8, 32, 4, 64, 2, 1]

// The group counts run from enough to overfill the primary pages today, to enough to leave them
// mostly empty once the file has grown. More than that would buy very few reads with much disk.
const ladder_size = 2 * lanes
const highest_load = 4.0
const lowest_load = 0.15

// `rebuilds` go from the greatest saving down, and leave out any that another beats on all counts.
pub data Findings { tested: Int, rebuilds: List<Rebuild> }

pub fn search(file: Study, drive: Drive) -> Findings {
  // Each rebuild was judged against this file's present layout, on this drive.
  claim every found in result.rebuilds { found.before == file.present and found.drive == drive }

  trials = test_layouts(file)
  better = trials.filter_map(trial => Rebuild.of(drive, file.present, trial))
  Findings { tested: trials.size, rebuilds: offer.unbeaten(better, offer_of) }
}

pub fn offer_of(rebuild: Rebuild) -> Offer {
  Offer { time: rebuild.time().micros(), bytes: rebuild.bytes(), saving: rebuild.saving() }
}

// How a threshold divides a file: the records that it stores separately, and the bytes that are
// left in the groups, today and once the file has grown.
type Split { threshold: Threshold, separate: Int, bytes: Int, grown_bytes: Int }

fn test_layouts(file: Study) -> List<Trial> {
  present = file.present.layout
  var thresholds = Set<Threshold>()
  for page_size in page_sizes { thresholds.extend(thresholds_for(page_size, present)) }
  splits = parallel.map(thresholds.keys(), threshold => split_at(file, threshold))

  var jobs = List<(PageSize, Split)>()
  for page_size in page_sizes {
    // Thresholds that store the same records separately would give the same counts.
    var seen = List<Int>()
    for threshold in thresholds_for(page_size, present) {
      split = splits.first_where(split => split.threshold == threshold) else panic("all were split")
      if seen.has(split.separate) { continue }
      seen.push(split.separate)
      jobs.push((page_size, split))
    }
  }

  parallel.map(jobs, ((page_size, split)) => test_group_counts(file, page_size, split)).flatten()
}

fn thresholds_for(page_size: PageSize, present: Layout) -> List<Threshold> {
  var thresholds: List<Threshold> = [present.threshold]
  for sixteenths in threshold_sixteenths { thresholds.push(page_size * sixteenths / 16) }
  thresholds.push(max_length)  // This stores nothing separately.
  thresholds
}

fn split_at(file: Study, threshold: Threshold) -> Split {
  Split {
    threshold,
    separate: file.items.count(record => layout.is_separate(record.length(), threshold)),
    bytes: file.items.sum(record => Int(predict.entry_bytes(record, threshold))),
    grown_bytes: file.grown.sum(record => Int(predict.entry_bytes(record, threshold))),
  }
}

fn test_group_counts(file: Study, page_size: PageSize, split: Split) -> List<Trial> {
  threshold = split.threshold
  var trials = List<Trial>()
  for batch in group_ladder(page_size, split, file.present.layout.groups).chunks(lanes) {
    var group_counts: [Groups; lanes] = [1; lanes]
    group_counts[..batch.size].copy_from(batch)

    today = predict_each(file.items, group_counts, page_size, threshold)
    later = if file.grown.size == file.items.size {
      copy today
    } else {
      predict_each(file.grown, group_counts, page_size, threshold)
    }

    for k, groups in batch {
      trials.push(Trial {
        layout: Layout { groups, page_size, threshold },
        counts: today[k],
        grown_reads: later[k].reads,
      })
    }
  }

  trials
}

// Returns the present number of groups, and others that are each a fixed ratio above the last.
fn group_ladder(page_size: PageSize, split: Split, present: Groups) -> List<Groups> {
  room = F64(layout.page_room(page_size))
  fewest = max(F64(split.bytes) / room / highest_load, 1.0)
  most = max(F64(split.grown_bytes) / room / lowest_load, 1.0)

  var ladder: List<Groups> = [present]
  steps = ladder_size - 2
  for step in 0..=steps {
    groups = fewest * (most / fewest).pow(F64(step) / F64(steps))
    ladder.push_unique(groups.ceil().to_int_clamped(1, max_groups))  // The format allows no more.
  }

  ladder
}
