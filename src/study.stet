// A hashed file that's being studied, and what's predicted for the layouts that are tried on it.
part proofs/study

import ./block { Sheet }
import ./catalog { Listing }
import ./census { Census, Split }
import ./counting { are_counts, extra_pages, group_at, merged, overflow_pages, overflow_reads }
import ./floats
import ./growth { Months }
import ./layout { Counts, Layout, Reads }
import ./predict { Pass, depth_of }
import ./record { Item, Record, are_in_order, forecast_items }
import ./records { Records, items_in }
import ./replica { Measured }
import ./rules { Rules }
import ./stretch { Stretch }
import ./walk { are_grown, bytes_of, today_of, walked }

// `counts` are exact for the supplied records, and `grown_reads` is a forecast of a day's reads.
pub data Trial { layout: Layout, counts: Counts, grown_reads: Reads }

pub fn Trial.bytes(self) -> Int { @counts.pages() * @layout.page_size }

pub type Study {
  pub readonly name: Text,
  pub readonly present: Layout,
  pub readonly rules: Rules,
  pub readonly records: Records,
  pub readonly months: Months,
  pub readonly newcomers: List<Record>,  // what the file is forecast to gain in those months
}
  claim are_in_order(forecast_items(@newcomers))

pub spec fn Study.grown(self) -> [Item] { merged(@records.items(), forecast_items(@newcomers)) }

// Whether a trial has just the counts that its layout has for this file.
pub spec fn Study.gives(self, trial: Trial) -> Bool {
  are_counts(trial.counts, @records.items(), trial.layout)
    and trial.grown_reads == counting.reads(@grown(), trial.layout)
}

// Whether none of a trial's counts is above what its layout has for this file.
pub spec fn Study.gives_at_least(self, bound: Trial) -> Bool {
  (items, tried) = (@records.items(), bound.layout)
  bound.counts.primary == tried.groups
    and bound.counts.overflow <= overflow_pages(items, tried)
    and bound.counts.separate == counting.separate_pages(items, tried.page_size, tried.threshold)
    and bound.counts.reads <= counting.reads(items, tried)
    and bound.grown_reads <= counting.reads(@grown(), tried)
}

pub data Miscount { found: Int, listed: Int }

pub Miscount is Shown {
  fn text(self) -> Text {
    "the record count is {@found.with_commas()}, but the catalog says {@listed.with_commas()}"
  }
}

pub fn Study.new(listing: Listing, take source: Records, months: Months) -> Study {
  claim if succeeds {
    result.name == listing.name
      and result.present == listing.layout()
      and result.rules == listing.rules()
  }

  claim if succeeds { identical(result.records, old source) }

  // It's refused for its count just if the catalog gives another, even if it would grow too large.
  claim (fails Miscount) == not listing.allows((old source).items().size)

  if listing.records is some(listed) and listed != source.count {
    fail Miscount { found: source.count, listed }
  }

  newcomers = growth.newcomers(source, growth.added_count(source.count, listing.growth, months))
  Study {
    name: listing.name,
    present: listing.layout(),
    rules: listing.rules(),
    records: source,
    months,
    newcomers,
  }
}

pub fn Study.into_records(take self) -> Records { take @records }

// Predicts the present layout, and another.
pub fn Study.compare(self, tried: Layout) -> (Trial, Trial) {
  claim result.0.layout == @present and result.1.layout == tried
  claim if floats.are_exact() { @gives(result.0) and @gives(result.1) }

  counted = Census.new(@records, @newcomers, [@present.threshold, tried.threshold])
  passes = @sweep([Pass { layout: @present }, Pass { layout: tried }], (_, _) => none)
  (@trial_among(passes, counted, @present), @trial_among(passes, counted, tried))
}

fn Study.trial_among(self, finished: [Pass], counted: Census, tried: Layout) -> Trial {
  claim result.layout == tried
  claim if counted.is_of(@records) and (every pass in finished { @is_finished(pass) }) {
    @gives(result)
  }

  pass = finished.first_where(pass => pass.layout == tried) else panic("none was given up")
  least(counted, counted.split(tried.page_size, tried.threshold), pass, @end())
}

// How far some passes have come: through this many blocks, whose last record has this hash.
pub data Progress { blocks: Int = 0, hash: u32 = 0 }

pub fn Study.end(self) -> Progress {
  Progress { blocks: @records.blocks.size, hash: u32.max_value() }
}

// The passes are looked at this often, or more often if a stretch would outgrow the cache.
const stretch_count = 32
const max_stretch_blocks = 8

// Whether a pass has counted no more than the file has, even with what's still to come.
pub spec fn Study.is_partway(self, pass: Pass, progress: Progress) -> Bool {
  opaque

  if not (0 <= progress.blocks <= @records.blocks.size) { return false }
  (items, tried) = (@records.items(), pass.layout)
  bytes_left = pass.fill + bytes_of(items_in(@records.blocks[progress.blocks..]), tried.threshold)
  later_groups = tried.groups - 1 - group_at(progress.hash, tried)
  overflow_left = overflow_pages(items, tried) - pass.overflow

  extra_pages(pass.fill, tried.page_size) <= overflow_left
    and extra_pages(bytes_left, tried.page_size) - later_groups <= overflow_left
    and pass.reads <= overflow_reads(items, tried)
    and pass.grown_reads <= overflow_reads(@grown(), tried)
}

pub spec fn Study.is_finished(self, pass: Pass) -> Bool {
  opaque

  (items, tried) = (@records.items(), pass.layout)
  pass.fill >= 0
    and pass.overflow + extra_pages(pass.fill, tried.page_size) == overflow_pages(items, tried)
    and pass.reads == overflow_reads(items, tried)
    and pass.grown_reads == overflow_reads(@grown(), tried)
}

pub spec fn is_same_pass(a: Pass, b: Pass) -> Bool { a.layout == b.layout and a.number == b.number }

// Why a layout is given up.
pub type Loss = no_better_than_present | over_a_limit | beaten_by_rival

// Takes the passes through the file, and returns those that came to its end. One is given up as
// soon as `loss_of` has a reason to.
pub fn Study.sweep(
  self,
  take passes: List<Pass>,
  loss_of: fn(Pass, Progress) -> Loss?,
) -> List<Pass> {
  proved require every pass in passes { pass == Pass { layout: pass.layout, number: pass.number } }
  claim every pass in result {
    any given in old passes { is_same_pass(given, pass) }
  }

  claim if floats.are_exact() {
    every pass in result { @is_finished(pass) }
  }

  claim if floats.are_exact() {
    every given in old passes {
      (any pass in result { is_same_pass(given, pass) }) or any pass: Pass, progress: Progress {
        is_same_pass(given, pass)
          and @is_partway(pass, progress)
          and loss_of(pass, progress) is not none
      }
    }
  }

  var stretch = Stretch.new(), sheet = Sheet.new(), progress = Progress {}, joined = 0
  stretch_blocks = (@records.blocks.size / stretch_count).clamp(1, max_stretch_blocks)
  spec var done = @grown()[..0]
  while progress.blocks < @records.blocks.size {
    invariant if floats.are_exact() {
      every pass in passes { pass.at(progress.hash) == walked(done, pass.layout) }
    }

    invariant if floats.are_exact() {
      every given in old passes {
        (any pass in passes { is_same_pass(given, pass) }) or any pass: Pass, when: Progress {
          is_same_pass(given, pass) and @is_partway(pass, when) and loss_of(pass, when) is not none
        }
      }
    }

    prove every pass in passes {
      if floats.are_exact() { @is_partway(pass, progress) }
    } by {
      is_partway_after(self, done, progress, joined, pass)
    }

    passes.retain(pass => loss_of(pass, progress) is none)
    if passes.is_empty() { return passes }

    spec (were, was_at, had_joined) = (passes, progress, joined)

    // The first stretches are short. The most crowded layouts are too full for the lanes, and so
    // are slow to count, but one block is usually enough to give them up.
    end = min(progress.blocks + progress.blocks.clamp(1, stretch_blocks), @records.blocks.size)
    joined = @take_blocks(progress.blocks, end, joined, edit stretch, edit sheet)
    predict.advance(stretch, edit passes)
    progress = Progress { blocks: end, hash: stretch.last_hash() }

    proof passes_stretch(self, done, was_at, had_joined, stretch, progress, joined)
    prove every k, pass in passes {
      is_same_pass(were[k], pass)
        and if floats.are_exact() {
          pass.at(progress.hash) == walked(done + stretch.items, pass.layout)
        }
    } by {
      walks_stretch(were[k], pass, done, stretch)
    }

    prove every k, was in were { is_same_pass(was, passes[k]) }
    spec done = done + stretch.items
  }

  prove every pass in passes {
    if floats.are_exact() { @is_finished(pass) }
  } by {
    is_finished_after(self, done, progress, joined, pass)
  }

  passes
}

// Makes the next stretch of some blocks, and the newcomers among them. Takes how many of those have
// joined so far, and returns how many have now.
fn Study.take_blocks(
  self,
  first: Int,
  end: Int,
  joined_before: Int,
  edit stretch: Stretch,
  edit sheet: Sheet,
) -> Int {
  proved require stretch.is_ready()
  proved require 0 <= first <= end <= @records.blocks.size and 0 <= joined_before <= @newcomers.size
  claim stretch.is_ready() and stretch.hash_at(0) == (old stretch).hash_at((old stretch).items.size)
  claim 0 <= result <= @newcomers.size
  claim @rest(first, joined_before) == stretch.items + @rest(end, result)

  stretch.clear()
  var joined = joined_before
  for block in first..end {
    invariant @rest(first, joined_before) == stretch.items + @rest(block, joined)

    @records.unpack_numbers(block, edit sheet)
    spec new = forecast_items(@newcomers)[joined..]
    prove forecast_items(@newcomers[joined..]) == new
    joining = stretch.add(sheet, @newcomers[joined..])
    proof records.one_more_block(@records.blocks, block)
    proof merges_in_parts(sheet.items(), items_in(@records.blocks[block + 1..]), new, joining)
    joined += joining
  }

  joined
}

pub spec fn is_split_for(counted: Census, split: Split, tried: Layout, source: Records) -> Bool {
  counted.is_of(source)
    and counted.has_ranked(split)
    and split.is_of(source.items())
    and split.page_size == tried.page_size
    and split.threshold == tried.threshold
}

// Returns the least that each of a layout's counts can come to. At the file's end, they're exact.
pub fn least(counted: Census, split: Split, pass: Pass, progress: Progress) -> Trial {
  claim result.layout == pass.layout
  claim every file: Study {
    if is_split_for(counted, split, pass.layout, file.records) {
      (not file.is_partway(pass, progress) or file.gives_at_least(result))
        and if file.is_finished(pass) and progress == file.end() { file.gives(result) }
    }
  } by {
    is_at_least_forced(file, pass.layout)
  }

  // What's left has to go in the current group and those after it, however it falls among them.
  tried = pass.layout
  bytes_left = pass.fill + counted.least_bytes_from(progress.blocks, split)
  later_groups = tried.groups - 1 - layout.group_of(progress.hash, tried.groups)
  overflow_left = max(depth_of(pass.fill, tried), depth_of(bytes_left, tried) - later_groups)

  Trial {
    layout: tried,
    counts: Counts {
      primary: u32(tried.groups),
      overflow: u32(max(pass.overflow + overflow_left, split.forced_overflow)),
      separate: u32(split.separate_pages),
      reads: split.common_reads + max(pass.reads, split.forced_reads),
    },
    grown_reads: split.common_reads + max(pass.grown_reads, split.forced_reads),
  }
}

// Whether copies of these records were built in both layouts, and had the predicted counts.
pub spec fn are_copies(measured: Measured, source: Records, present: Trial, trial: Trial) -> Bool {
  measured.before == present.counts
    and measured.after == trial.counts
    and replica.rebuild(source, present.layout, trial.layout) returns counted
    and counted == measured
}

// Builds a copy in the present layout, rebuilds it in the trial's, and measures both. It panics if
// a record is harmed or a count isn't as predicted, since no input should be able to cause that.
pub fn confirm(name: Str, source: Records, present: Trial, trial: Trial) -> Measured {
  claim are_copies(result, source, present, trial)

  measured = replica.rebuild(source, present.layout, trial.layout) catch damage {
    panic("a copy of {name} is damaged: {damage}")
  }

  if measured.before != present.counts or measured.after != trial.counts {
    panic("the copies of {name} aren't as predicted: {measured}")
  }

  measured
}
