// Reads and searches all of a site's files, spread over the cores.
import cores
import ./catalog { Listing }
import ./examined { Examined }
import ./growth { Months }
import ./plan { Allowance }
import ./schedule
import ./site { Checked }
import ./timing { Timing }

// Huge pages speed up a large site, and only cost a small one memory.
const large_export_bytes = 4 << 20

// The largest files go first, so that the cores finish together. But the mistake that's reported
// is the first in the catalog's order.
pub fn examine_all(
  dir: Path,
  listings: [Listing],
  months: Months,
  timing: Timing,
  allowance: Allowance,
) -> List<Examined> {
  // Each file that's listed is there once, in its place, with its own present layout and count.
  claim if succeeds {
    result.size == listings.size
      and every i, listing in listings { is_listed(result[i], listing, timing) }
  }

  sizes = listings.map(listing => site.export_size(dir, listing.name))
  if sizes.any(size => size > large_export_bytes) { cores.use_huge_pages() }
  numbered = cores.map(schedule.order_of(sizes), i => {
    (i, examine(dir, listings[i], months, timing, allowance))
  })

  prove every (i, outcome) in numbered {
    0 <= i < listings.size and if outcome is :valid(file) { is_listed(file, listings[i], timing) }
  }

  outcomes = schedule.in_position(numbered, listings.size)
  var files = List<Examined>()
  for outcome in take outcomes { files.push(outcome.into_value()) }
  files
}

fn examine(
  dir: Path,
  listing: Listing,
  months: Months,
  timing: Timing,
  allowance: Allowance,
) -> Checked<Examined> {
  claim if result is :valid(file) { is_listed(file, listing, timing) }

  file = site.read_study(dir, listing, months) catch e { return :invalid(e) }
  :valid(Examined.new(file, timing, allowance))
}

pub spec fn is_listed(file: Examined, listing: Listing, timing: Timing) -> Bool {
  file.name == listing.name
    and file.timing == timing
    and file.findings.present.layout == listing.layout()
    and site.is_study_of(file.file, listing)
}
