// What a choice costs and what it saves, with no thought for what it is.

// The time is in microseconds. A saving is an i128 so that any number of files can be added up.
pub data Offer { time: Int = 0, bytes: Int = 0, saving: i128 = 0 }

// Drops each item if another saves as much for no more time and no more bytes. Of equal items, the
// first stays. The rest are returned from the greatest saving down, with the quickest first.
pub fn unbeaten<T: Copy>(take items: List<T>, offer_of: fn(T) -> Offer) -> List<T> {
  claim every item in result {
    any given in old items { identical(given, item) }
  }

  items.sort_with((a, b) => comes_before(offer_of(a), offer_of(b)))

  // These are the cheapest of the offers so far, so their times rise as their bytes fall.
  var stairs = List<Offer>(), kept = List<T>()
  for item in items {
    offer = offer_of(item)
    no_slower = stairs.partition_point(step => step.time <= offer.time)
    if no_slower > 0 and stairs[no_slower - 1].bytes <= offer.bytes { continue }

    start = stairs.partition_point(step => step.time < offer.time)
    end = start + stairs[start..].partition_point(step => step.bytes >= offer.bytes)
    stairs.remove_range(start, end)
    stairs.insert(start, offer)
    kept.push(item)
  }

  kept
}

fn comes_before(a: Offer, b: Offer) -> Bool {
  if a.saving != b.saving { a.saving > b.saving } else { (a.time, a.bytes) < (b.time, b.bytes) }
}
