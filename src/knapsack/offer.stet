// What a choice costs and what it saves, with no thought for what it is.
import ./stairs { Stairs }

// The time is in microseconds. A saving is an i128 so that any number of files can be added up.
pub data Offer { time: Int = 0, bytes: Int = 0, saving: i128 = 0 }

// A file's offers, and whether one of them has to be picked.
pub data FileOffers { offers: List<Offer>, is_must: Bool }
  where offers.all(offer => offer.time >= 0 and offer.bytes >= 0 and offer.saving >= 0)

pub spec fn offers_of(files: [FileOffers]) -> [List<Offer>] {
  claim result.size == files.size and every i, file in files { result[i] == file.offers }

  files.map(file => file.offers)
}

pub fn Offer.less(self, other: Offer) -> Offer {
  Offer { time: @time - other.time, bytes: @bytes - other.bytes, saving: @saving - other.saving }
}

pub spec fn Offer.is_sum_of(self, a: Offer, b: Offer) -> Bool {
  @time == a.time + b.time and @bytes == a.bytes + b.bytes and @saving == a.saving + b.saving
}

// Returns the offer that's picked from a file's, or one that costs and saves nothing.
pub spec fn picked(offers: [Offer], pick: Int?) -> Offer {
  if pick is some(at) { offers.get(at) else Offer {} } else { Offer {} }
}

pub spec fn Offer.is_no_worse_than(self, other: Offer) -> Bool {
  @time <= other.time and @bytes <= other.bytes and @saving >= other.saving
}

// Whether none of the others would be a better use of this offer's time and bytes, and some that
// are spare. One is better if it saves more, or else is quicker, or else is smaller.
pub spec fn Offer.is_best_within(self, others: [Offer], spare_time: Int, spare_bytes: Int) -> Bool {
  every other in others {
    other.time > @time + spare_time
      or other.bytes > @bytes + spare_bytes
      or other.saving < @saving
      or (other.saving == @saving and (@time, @bytes) <= (other.time, other.bytes))
  }
}

// Drops each item if another saves as much for no more time and no more bytes. Of equal items, the
// first stays. The rest are returned from the greatest saving down, with the quickest first.
pub fn unbeaten<T: Copy>(take items: List<T>, offer_of: fn(T) -> Offer) -> List<T> {
  claim every item in result {
    any given in old items { identical(given, item) }
  }

  claim every given in old items {
    any item in result { offer_of(item).is_no_worse_than(offer_of(given)) }
  }

  items.sort_with((a, b) => comes_before(offer_of(a), offer_of(b)))
  prove every j in 0..items.size {
    every i in 0..j { offer_of(items[i]).saving >= offer_of(items[j]).saving }
  }

  var cheapest = Stairs.new(), kept = List<T>()
  for at, item in items {
    invariant every one in kept {
      any i in 0..at { identical(items[i], one) }
    }

    invariant every step in cheapest.steps {
      any one in kept {
        offer_of(one).time == step.time and offer_of(one).bytes == step.bytes
      }
    }

    invariant every i in 0..at {
      any one in kept { offer_of(one).is_no_worse_than(offer_of(items[i])) }
    }

    offer = offer_of(item)
    if cheapest.admit(offer.time, offer.bytes) { kept.push(item) }
  }

  kept
}

pub fn comes_before(a: Offer, b: Offer) -> Bool {
  if a.saving != b.saving { a.saving > b.saving } else { (a.time, a.bytes) < (b.time, b.bytes) }
}
