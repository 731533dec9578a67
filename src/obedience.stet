// What it means for a plan to obey the catalog, in terms of the catalog's own rows. Only claims use
// this. It's kept apart from the code that applies the rules, so that one slip can't change both.
import ./catalog { Listing }
import ./eligibility
import ./rebuild { Rebuild }

// Whether a file's row in the catalog lets it have this rebuild.
spec fn permits(listing: Listing, rebuild: Rebuild) -> Bool {
  listing.rebuild is not some(:forbidden)
    and (if listing.page_sizes is some(allowed) {
      allowed.sizes.has(rebuild.after.layout.page_size)
    })
    and (if listing.max_size is some(most) { rebuild.bytes() <= most.bytes })
    and (if listing.max_time is some(most) { rebuild.time() <= most.time })
}

// So the search passes over no more than the catalog rules out.
claim every listing: Listing, rebuild: Rebuild {
  eligibility.is_allowed(rebuild, listing.rules()) == permits(listing, rebuild)
    and listing.rules().is_must() == (listing.rebuild is some(:required))
}

spec fn saves_5_percent(rebuild: Rebuild) -> Bool {
  Rebuild { before, after, .. } = rebuild
  100 * (after.counts.reads + after.grown_reads) <= 95 * (before.counts.reads + before.grown_reads)
}

pub spec fn obeys_catalog(rebuilds: [Rebuild?], listings: [Listing]) -> Bool {
  rebuilds.size == listings.size and every i, listing in listings {
    if rebuilds[i] is some(chosen) {
      permits(listing, chosen) and (listing.rebuild is some(:required) or saves_5_percent(chosen))
    } else {
      listing.rebuild is not some(:required)
    }
  }
}
