// Why a census has the sums that counting.stet asks for.
part of census

// The parts of a band that a count depends on.
type Measure = count | accesses | pages(SizeNumber) | page_reads(SizeNumber)
type SizeNumber = Int where 0 <= it < page_size_count

spec fn Band.total(self, measure: Measure) -> Int {
  match measure {
    :count => @count
    :accesses => @accesses
    :pages(size) => @pages[size]
    :page_reads(size) => @page_reads[size]
  }
}

// Returns what some records of one length add to a band.
spec fn amount(measure: Measure, length: Int, count: Int, accesses: Int) -> Int {
  match measure {
    :count => count
    :accesses => accesses
    :pages(size) => (1 + extra_pages(length, 512 << size)) * count
    :page_reads(size) => (1 + extra_pages(length, 512 << size)) * accesses
  }
}

// Whether a length belongs in a band before this one.
spec fn is_below(length: Int, thresholds: [Threshold], band: Int) -> Bool {
  band > thresholds.size or (band > 0 and length <= thresholds[band - 1])
}

spec fn is_in_band(length: Int, thresholds: [Threshold], band: Int) -> Bool {
  is_below(length, thresholds, band + 1) and not is_below(length, thresholds, band)
}

// The lengths from `emptied` to the end of the table are still in the tally, and not in a band.
spec fn band_total(
  items: [Item],
  thresholds: [Threshold],
  emptied: Int,
  band: Int,
  measure: Measure,
) -> Int {
  items.sum(item => {
    if is_in_band(item.length, thresholds, band) and not (emptied <= item.length < tabled_lengths) {
      amount(measure, item.length, 1, item.accesses)
    } else {
      0
    }
  })
}

spec fn are_banded(bands: [Band], thresholds: [Threshold], items: [Item], emptied: Int) -> Bool {
  bands.size == thresholds.size + 1 and every band in 0..bands.size {
    every measure: Measure {
      bands[band].total(measure) == band_total(items, thresholds, emptied, band, measure)
    }
  }
}

spec fn have_added(
  bands: [Band],
  were: [Band],
  thresholds: [Threshold],
  length: Int,
  count: Int,
  accesses: Int,
) -> Bool {
  bands.size == were.size and every band in 0..bands.size {
    every measure: Measure {
      bands[band].total(measure)
        == were[band].total(measure)
          + if is_in_band(length, thresholds, band) {
            amount(measure, length, count, accesses)
          } else {
            0
          }
    }
  }
}

spec fn count_at(items: [Item], length: Int) -> Int {
  claim 0 <= result <= items.size

  items.count(item => item.length == length)
}

spec fn accesses_at(items: [Item], length: Int) -> Int {
  claim result >= 0

  items.sum(item => if item.length == length { Int(item.accesses) } else { 0 })
}

spec fn Tally.holds(self, items: [Item], from: Size) -> Bool {
  items.size < 1 << 32 and every length in from..tabled_lengths {
    @by_length[length] == accesses_at(items, length) * (1 << 32) + count_at(items, length)
  }
}

spec fn Tally.has_added(self, was: Tally, length: Int, accesses: Int) -> Bool {
  every at in 0..tabled_lengths {
    @by_length[at] == was.by_length[at] + if at == length { accesses * (1 << 32) + 1 } else { 0 }
  }
}

proof fn bands_one_more(
  were: [Band],
  bands: [Band],
  thresholds: [Threshold],
  items: [Item],
  item: Item,
) {
  require are_banded(were, thresholds, items, 0)
  require have_added(
    bands,
    were,
    thresholds,
    item.length,
    Int(item.length >= tabled_lengths),
    if item.length >= tabled_lengths { item.accesses } else { 0 },
  )
  claim are_banded(bands, thresholds, items + [item], 0)
}

proof fn total_one_more_length(
  items: [Item],
  thresholds: [Threshold],
  length: Int,
  band: Int,
  measure: Measure,
) {
  require 0 <= length < tabled_lengths
  claim band_total(items, thresholds, length + 1, band, measure)
    == band_total(items, thresholds, length, band, measure)
      + if is_in_band(length, thresholds, band) {
        amount(measure, length, count_at(items, length), accesses_at(items, length))
      } else {
        0
      }
}

proof fn bands_one_more_length(
  were: [Band],
  bands: [Band],
  thresholds: [Threshold],
  items: [Item],
  length: Int,
) {
  require 0 <= length < tabled_lengths, are_banded(were, thresholds, items, length)
  require have_added(
    bands,
    were,
    thresholds,
    length,
    count_at(items, length),
    accesses_at(items, length),
  )
  claim are_banded(bands, thresholds, items, length + 1)

  prove every band in 0..bands.size {
    every measure: Measure {
      bands[band].total(measure) == band_total(items, thresholds, length + 1, band, measure)
    }
  } by {
    total_one_more_length(items, thresholds, length, band, measure)
  }
}

spec fn head_bytes(items: [Item]) -> Int { items.sum(item => 10 + item.key_size) }

spec fn body_bytes(items: [Item], threshold: Int) -> Int {
  items.sum(item => if item.length > threshold { 4 } else { Int(item.length) })
}

spec fn Rest.is_within(self, items: [Item], thresholds: [Threshold]) -> Bool {
  @heads <= head_bytes(items) and every k, threshold in thresholds {
    k < max_thresholds and @bodies[k] <= body_bytes(items, threshold)
  }
}

// Whether a split has counted just the records in the bands before this one.
spec fn Split.is_as_far_as(self, items: [Item], thresholds: [Threshold], band: Int) -> Bool {
  @is_of(items.filter(item => is_below(item.length, thresholds, band)))
}

proof fn split_one_more_band(
  was: Split,
  split: Split,
  items: [Item],
  thresholds: [Threshold],
  bands: [Band],
  band: Int,
  size: SizeNumber,
) {
  require thresholds.is_sorted(),
    0 <= band < bands.size,
    are_banded(bands, thresholds, items, tabled_lengths)
  require split.page_size == was.page_size == 512 << size,
    split.threshold == was.threshold,
    thresholds.get(split.rank) == split.threshold
  require was.is_as_far_as(items, thresholds, band)

  spec added = bands[band]

  require if band > split.rank {
    split.separate_pages == was.separate_pages + added.pages[size]
      and split.common_reads == was.common_reads + added.accesses + added.page_reads[size]
      and split.forced_overflow == was.forced_overflow
      and split.forced_reads == was.forced_reads
  } else {
    split.separate_pages == was.separate_pages
      and split.common_reads == was.common_reads + added.accesses
      and split.forced_overflow == was.forced_overflow + added.pages[size] - added.count
      and split.forced_reads == was.forced_reads + added.page_reads[size] - added.accesses
  }

  claim split.is_as_far_as(items, thresholds, band + 1)

  sums_one_more_band(items, thresholds, band, size, split.rank)
}

proof fn sums_one_more_band(
  items: [Item],
  thresholds: [Threshold],
  band: Int,
  size: SizeNumber,
  rank: Int,
) {
  require thresholds.is_sorted(), 0 <= band <= thresholds.size, 0 <= rank < thresholds.size

  spec (page_size, threshold) = (512 << size, thresholds[rank])
  spec before = items.filter(item => is_below(item.length, thresholds, band))
  spec after = items.filter(item => is_below(item.length, thresholds, band + 1))
  spec count = band_total(items, thresholds, tabled_lengths, band, :count)
  spec accesses = band_total(items, thresholds, tabled_lengths, band, :accesses)
  spec pages = band_total(items, thresholds, tabled_lengths, band, :pages(size))
  spec page_reads = band_total(items, thresholds, tabled_lengths, band, :page_reads(size))
  claim separate_pages(after, page_size, threshold)
    == separate_pages(before, page_size, threshold) + if band > rank { pages } else { 0 }
  claim common_reads(after, page_size, threshold)
    == common_reads(before, page_size, threshold)
      + accesses
      + if band > rank { page_reads } else { 0 }
  claim forced_overflow(after, page_size, threshold)
    == forced_overflow(before, page_size, threshold) + if band > rank { 0 } else { pages - count }
  claim forced_reads(after, page_size, threshold)
    == forced_reads(before, page_size, threshold)
      + if band > rank { 0 } else { page_reads - accesses }

  if items.size > 0 {
    sums_one_more_band(items[..items.size - 1], thresholds, band, size, rank)
  }
}

proof fn split_all_bands(split: Split, items: [Item], thresholds: [Threshold]) {
  require split.is_as_far_as(items, thresholds, thresholds.size + 1)
  claim split.is_of(items)
}
