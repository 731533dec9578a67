// What a choice costs and what it saves, with no thought for what it is.

// The time is in microseconds. A saving is an i128 so that any number of files can be added up.
pub data Offer { time: Int = 0, bytes: Int = 0, saving: i128 = 0 }

// Drops each item if another saves as much for no more time and no more bytes. Of equal items, the
// first stays. The rest are returned from the greatest saving down, with the quickest first.
pub fn unbeaten<T: Copy>(take items: List<T>, offer_of: fn(T) -> Offer) -> List<T> {
  claim every item in result {
    any given in old items { identical(given, item) }
  }

  items.sort_with((a, b) => comes_before(offer_of(a), offer_of(b)))

  var stairs = Stairs.new(), kept = List<T>()
  for item in items {
    if stairs.admit(offer_of(item)) { kept.push(item) }
  }

  kept
}

pub fn comes_before(a: Offer, b: Offer) -> Bool {
  if a.saving != b.saving { a.saving > b.saving } else { (a.time, a.bytes) < (b.time, b.bytes) }
}

// The cheapest of some offers, so their times rise as their bytes fall.
pub type Stairs { times: List<Int>, bytes: List<Int> }

pub fn Stairs.new() -> Stairs { Stairs { times: [], bytes: [] } }

// Adds the offer and returns true, unless an earlier one took no more time and no more bytes.
pub inline fn Stairs.admit(edit self, offer: Offer) -> Bool {
  no_slower = @times.partition_point(time => time <= offer.time)
  if no_slower > 0 and @bytes[no_slower - 1] <= offer.bytes { return false }
  @add(offer, no_slower)
  true
}

fn Stairs.add(edit self, offer: Offer, no_slower: Int) {
  start = no_slower - Int(no_slower > 0 and @times[no_slower - 1] == offer.time)
  var end = start
  while end < @bytes.size and @bytes[end] >= offer.bytes { end += 1 }
  if end == start {
    @times.insert(start, offer.time)
    @bytes.insert(start, offer.bytes)
    return
  }

  @times[start] = offer.time
  @bytes[start] = offer.bytes
  if end > start + 1 {
    @times.remove_range(start + 1, end)
    @bytes.remove_range(start + 1, end)
  }
}
