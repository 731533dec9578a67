// What a choice costs and what it saves, with no thought for what it is.
import ./stairs { Stairs }

// The time is in microseconds. A saving is an i128 so that any number of files can be added up.
pub data Offer { time: Int = 0, bytes: Int = 0, saving: i128 = 0 }

// Drops each item if another saves as much for no more time and no more bytes. Of equal items, the
// first stays. The rest are returned from the greatest saving down, with the quickest first.
pub fn unbeaten<T: Copy>(take items: List<T>, offer_of: fn(T) -> Offer) -> List<T> {
  claim every item in result {
    any given in old items { identical(given, item) }
  }

  items.sort_with((a, b) => comes_before(offer_of(a), offer_of(b)))

  var cheapest = Stairs.new(), kept = List<T>()
  for item in items {
    offer = offer_of(item)
    if cheapest.admit(offer.time, offer.bytes) { kept.push(item) }
  }

  kept
}

pub fn comes_before(a: Offer, b: Offer) -> Bool {
  if a.saving != b.saving { a.saving > b.saving } else { (a.time, a.bytes) < (b.time, b.bytes) }
}
