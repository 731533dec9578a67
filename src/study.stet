// A hashed file that's being studied, and what's predicted for the layouts that are tried on it.
import ./catalog { Listing }
import ./growth { Months }
import ./layout { Counts, Layout, Reads }
import ./predict { predict }
import ./record { Record }
import ./records { Records }
import ./replica

// `counts` are exact for the supplied records, and `grown_reads` is a forecast of a day's reads.
pub data Trial { layout: Layout, counts: Counts, grown_reads: Reads }

pub fn Trial.bytes(self) -> Int { @counts.pages() * @layout.page_size }

pub type Study {
  pub readonly name: Text,
  pub readonly records: Records,
  pub readonly items: List<Record>,
  pub readonly months: Months,
  pub readonly grown: List<Record>,  // what the file is forecast to hold after those months
  pub readonly present: Trial,
}

pub fn Study.new(listing: Listing, take source: Records, months: Months) -> Study {
  items = source.items()
  grown = growth.grow(items, growth.added_count(items.size, listing.growth, months))
  present = trial_on(items, grown, listing.layout())
  Study { name: listing.name, records: source, items, months, grown, present }
}

pub fn Study.trial(self, tried: Layout) -> Trial { trial_on(@items, @grown, tried) }

fn trial_on(items: [Record], grown: [Record], tried: Layout) -> Trial {
  Trial { layout: tried, counts: predict(items, tried), grown_reads: predict(grown, tried).reads }
}

// What was counted in the copies, before and after a rebuild.
pub data Measured { before: Counts, after: Counts }

// Builds a copy in the present layout, rebuilds it in the trial's, and measures both. It panics if
// a record is harmed or a count isn't as predicted, since no input should be able to cause that.
pub fn Study.confirm(self, trial: Trial) -> Measured {
  claim result.before == @present.counts and result.after == trial.counts

  original = replica.build(@records, @present.layout)
  measured = Measured {
    before: original.measure(@records),
    after: original.rebuilt(trial.layout).measure(@records),
  } catch damage {
    panic("a copy of {@name} is damaged: {damage}")
  }

  if measured.before != @present.counts or measured.after != trial.counts {
    panic("the copies of {@name} aren't as predicted: {measured}")
  }

  measured
}
