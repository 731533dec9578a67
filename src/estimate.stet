// Guesses a layout's counts from the file's averages, without a pass over its records.
//
// The search uses a guess only to choose which layouts to try first. A bad one costs time, and
// can't change an answer.
import ./census { Split }
import ./layout { Counts, Groups, Layout }
import ./study { Study, Trial }

pub const lanes = 32

// Returns a guess for each number of groups.
pub simd fn guesses(file: Study, split: Split, group_counts: [Groups]) -> List<Trial> {
  require group_counts.size <= lanes
  claim result.size == group_counts.size
  claim every guess in result {
    guess.layout.page_size == split.page_size and guess.layout.threshold == split.threshold
  }

  // These are in pages. `usual` is the entry that a byte is likely to be in.
  room = F64(layout.page_room(split.page_size))
  bytes = F64(max(split.bytes, 1))
  mean = F32(bytes / F64(max(file.records.count, 1)) / room)
  usual = max(F32(split.squares / bytes / room), mean)
  growth = F32(F64(max(split.grown_bytes, 1)) / bytes)

  var load = [F32(1); lanes], grown_load = [F32(0); lanes]
  for k, groups in group_counts { load[k] = F32(bytes / room / F64(groups)) }
  for k in 0..lanes { grown_load[k] = load[k] * growth }
  (overflow, depth) = spill(load, mean, usual)
  (_, grown_depth) = spill(grown_load, mean, usual)

  accesses = F64(file.records.accesses)
  most_pages = split.bytes / 504  // No file overflows more, so no access reads more.
  List.filled_by(group_counts.size, k => {
    groups = group_counts[k]
    Trial {
      layout: Layout { groups, page_size: split.page_size, threshold: split.threshold },
      counts: Counts {
        primary: u32(groups),
        overflow: u32((F64(overflow[k]) * F64(groups)).to_int_clamped(0, most_pages)),
        separate: u32(split.separate_pages),
        reads: reads_of(split, accesses * F64(depth[k])),
      },
      grown_reads: reads_of(split, accesses * F64(grown_depth[k])),
    }
  })
}

inline fn reads_of(split: Split, overflow_reads: F64) -> Int {
  split.common_reads + overflow_reads.to_int_clamped(0, 1 << 60)
}

// Returns the overflow pages of an average group, and those that an average access reads. A group's
// bytes are taken to have a logistic distribution about its load.
inline fn spill(load: [F32; lanes], mean: F32, usual: F32) -> ([F32; lanes], [F32; lanes]) {
  var overflow = [F32(0); lanes], depth = [F32(0); lanes], spread = [F32(0); lanes]
  for k in 0..lanes { spread[k] = 0.55 * (load[k] * usual).sqrt() }
  for page in 1..=6 {
    for k in 0..lanes {
      past = (load[k] - F32(page)) / spread[k]
      tail = falling(past.abs())
      overflow[k] += (if past > 0.0 { 1.0 } else { tail }) / (1.0 + tail)

      own_past = past + mean / spread[k]  // An accessed record adds its own entry to its group.
      own_tail = falling(own_past.abs())
      beyond = (if own_past > 0.0 { own_past } else { 0.0 }) + own_tail * (1.0 - 0.307 * own_tail)
      depth[k] += spread[k] * beyond / (load[k] + mean)
    }
  }

  // A very full group has more pages than were added up.
  for k in 0..lanes {
    overflow[k] = if load[k] > 5.0 { load[k] - 0.5 } else { overflow[k] }
    depth[k] = if load[k] > 5.0 { (load[k] + mean) / 2.0 - 0.5 } else { depth[k] }
  }

  (overflow, depth)
}

// Returns about e to the power of -x.
inline fn falling(x: F32) -> F32 {
  var power = 1.0 - (if x < 30.0 { x } else { 30.0 }) / 256.0
  for _ in 0..8 { power *= power }
  power
}
