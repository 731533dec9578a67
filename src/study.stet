// A hashed file that's being studied, and what's predicted for the layouts that are tried on it.
import ./block { Sheet }
import ./catalog { Listing }
import ./census { Census, Split }
import ./growth { Months }
import ./layout { Counts, Layout, Reads }
import ./predict { Pass, depth_of }
import ./record { Record, are_in_order, forecast_items }
import ./records { Records }
import ./replica { Measured }
import ./stretch { Stretch }

// `counts` are exact for the supplied records, and `grown_reads` is a forecast of a day's reads.
pub data Trial { layout: Layout, counts: Counts, grown_reads: Reads }

pub fn Trial.bytes(self) -> Int { @counts.pages() * @layout.page_size }

pub type Study {
  pub readonly name: Text,
  pub readonly present: Layout,
  pub readonly records: Records,
  pub readonly months: Months,
  pub readonly newcomers: List<Record>,  // what the file is forecast to gain in those months
}
  claim are_in_order(forecast_items(@newcomers))

pub fn Study.new(listing: Listing, take source: Records, months: Months) -> Study {
  newcomers = growth.newcomers(source, growth.added_count(source.count, listing.growth, months))
  Study { name: listing.name, present: listing.layout(), records: source, months, newcomers }
}

pub fn Study.into_records(take self) -> Records { take @records }

// Predicts the present layout, and another.
pub fn Study.compare(self, tried: Layout) -> (Trial, Trial) {
  counted = Census.new(@records, @newcomers, [@present.threshold, tried.threshold])
  passes = @sweep([Pass { layout: @present }, Pass { layout: tried }], (_, _) => true)
  trials = passes.map(pass => {
    split = counted.split(pass.layout.page_size, pass.layout.threshold)
    least(counted, split, pass, @end())
  })

  (trials[0], trials[1])
}

// How far some passes have come: through this many blocks, whose last record has this hash.
pub data Progress { blocks: Int = 0, hash: u32 = 0 }

pub fn Study.end(self) -> Progress {
  Progress { blocks: @records.blocks.size, hash: u32.max_value() }
}

// The passes are looked at this often, or more often if a stretch would outgrow the cache.
const stretch_count = 32
const max_stretch_blocks = 8

// Takes the passes through the file, and returns those that came to its end. One is given up as
// soon as `is_wanted` returns false for it.
pub fn Study.sweep(
  self,
  take passes: List<Pass>,
  is_wanted: fn(Pass, Progress) -> Bool,
) -> List<Pass> {
  var stretch = Stretch.new(), sheet = Sheet.new(), progress = Progress {}, joined = 0
  stretch_blocks = (@records.blocks.size / stretch_count).clamp(1, max_stretch_blocks)
  for first in 0..@records.blocks.size by stretch_blocks {
    invariant stretch.is_ready()

    passes.retain(pass => is_wanted(pass, progress))
    if passes.is_empty() { break }

    stretch.clear()
    end = min(first + stretch_blocks, @records.blocks.size)
    for block in first..end {
      invariant stretch.is_ready()

      @records.unpack_numbers(block, edit sheet)
      prove forecast_items(@newcomers[joined..]) == forecast_items(@newcomers)[joined..]
      joined += stretch.add(sheet, @newcomers[joined..])
    }

    predict.advance(stretch, edit passes)
    progress = Progress { blocks: end, hash: stretch.last_hash() }
  }

  passes
}

// Returns the least that each of a layout's counts can come to. At the file's end, they're exact.
pub fn least(counted: Census, split: Split, pass: Pass, progress: Progress) -> Trial {
  claim result.layout == pass.layout

  // What's left has to go in the current group and those after it, however it falls among them.
  tried = pass.layout
  bytes_left = pass.fill + counted.least_bytes_from(progress.blocks, split)
  later_groups = tried.groups - 1 - layout.group_of(progress.hash, tried.groups)
  overflow_left = max(depth_of(pass.fill, tried), depth_of(bytes_left, tried) - later_groups)

  Trial {
    layout: tried,
    counts: Counts {
      primary: u32(tried.groups),
      overflow: u32(max(pass.overflow + overflow_left, split.forced_overflow)),
      separate: u32(split.separate_pages),
      reads: split.common_reads + max(pass.reads, split.forced_reads),
    },
    grown_reads: split.common_reads + max(pass.grown_reads, split.forced_reads),
  }
}

// Builds a copy in the present layout, rebuilds it in the trial's, and measures both. It panics if
// a record is harmed or a count isn't as predicted, since no input should be able to cause that.
pub fn confirm(name: Str, source: Records, present: Trial, trial: Trial) -> Measured {
  claim result.before == present.counts and result.after == trial.counts

  measured = replica.rebuild(source, present.layout, trial.layout) catch damage {
    panic("a copy of {name} is damaged: {damage}")
  }

  if measured.before != present.counts or measured.after != trial.counts {
    panic("the copies of {name} aren't as predicted: {measured}")
  }

  measured
}
