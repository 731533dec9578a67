// Which rebuilds a file may have. Every Rebuild is an improvement, and a plan asks more of one:
//
// - It has to be *allowed*: its file isn't marked `never`, and it's within that file's limits. The
//   search keeps no others.
// - It has to be *worthwhile*: it saves 5% of its file's reads, or the file is marked `must`. The
//   search keeps those that aren't, since `layouts` lists them.
//
// A rebuild that's both is *possible*.
import ./findings { Findings }
import ./layout { PageSize }
import ./rebuild { Rebuild }
import ./rules { Rules }

pub fn is_allowed(rebuild: Rebuild, rules: Rules) -> Bool {
  not rules.is_never() and is_within_limits(rebuild, rules)
}

fn is_within_limits(rebuild: Rebuild, rules: Rules) -> Bool {
  if not is_within_page_sizes(rebuild.after.layout.page_size, rules) { return false }
  if rules.max_size is some(most) and rebuild.bytes() > most.bytes { return false }
  if rules.max_time is some(most) and rebuild.time() > most.time { return false }
  true
}

fn is_within_page_sizes(page_size: PageSize, rules: Rules) -> Bool {
  rules.page_sizes?.sizes.has(page_size) else true
}

// Returns those of the page sizes that an allowed rebuild could have. A `never` file has no allowed
// rebuild, so it gets none, and only its present layout is tested.
pub fn allowed_page_sizes(page_sizes: [PageSize], rules: Rules) -> List<PageSize> {
  if rules.is_never() { return [] }
  page_sizes.filter(page_size => is_within_page_sizes(page_size, rules))
}

// A smaller saving isn't worth taking a file away for, and most often turns into a loss.
pub const least_percent = 5

// Whether the file must be rebuilt, or this saves a twentieth of its reads over the two days.
pub spec fn is_worthwhile(file: Findings, rebuild: Rebuild) -> Bool {
  file.rules.is_must()
    or 20 * rebuild.saving() >= file.present.counts.reads + file.present.grown_reads
}

pub fn saves_enough(file: Findings, rebuild: Rebuild) -> Bool {
  claim never panics
  claim result == is_worthwhile(file, rebuild)

  present_reads = i128(file.present.counts.reads) + file.present.grown_reads
  file.rules.is_must() or 100 * i128(rebuild.saving()) >= least_percent * present_reads
}

// Returns the rebuilds that a plan may give a file. One that's beaten by another saves no more than
// that does, so the search has left out none that's needed here.
pub fn possible_rebuilds(file: Findings) -> List<Rebuild> {
  claim never panics
  claim every found in result { file.rebuilds.has(found) and is_worthwhile(file, found) }
  claim every found in file.rebuilds {
    if is_worthwhile(file, found) { result.has(found) }
  }

  file.rebuilds.filter(rebuild => saves_enough(file, rebuild))
}
