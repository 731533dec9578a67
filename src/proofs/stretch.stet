// Why a stretch's columns hold its records and newcomers, in their order.
part of stretch

spec fn Stretch.has_item(self, at: Int, item: Item) -> Bool {
  @hashes.get(at) == item.hash
    and @lengths.get(at) == item.length
    and @accesses.get(at) == item.accesses
    and @key_sizes.get(at) == item.key_size
    and @weights.get(at) is some(weight)
    and identical(weight, if item.is_new { F32(0) } else { F32(1) })
}

spec fn Stretch.is_converted(self, at: Int) -> Bool {
  if not (1 <= at < @hashes.size
      and at < @lengths.size
      and at < @key_sizes.size
      and at < @accesses.size) {
    return false
  }

  head = F32(@key_sizes[at]) + F32(entry_header_bytes)
  @gaps.get(at) == @hashes[at] -% @hashes[at - 1]
    and identical(@inline_bytes.get(at), some(head + F32(@lengths[at])))
    and identical(@linked_bytes.get(at), some(head + F32(link_bytes)))
    and identical(@float_accesses.get(at), some(F32(@accesses[at])))
}

// Whether only the unconverted columns have changed, and only from `end` on.
spec fn Stretch.is_same_before(self, was: Stretch, end: Int) -> Bool {
  identical(self, Stretch {
    ..was,
    hashes: @hashes,
    lengths: @lengths,
    accesses: @accesses,
    key_sizes: @key_sizes,
    weights: @weights,
  })
    and @hashes.size == was.hashes.size
    and @lengths.size == was.lengths.size
    and @accesses.size == was.accesses.size
    and @key_sizes.size == was.key_sizes.size
    and @weights.size == was.weights.size
    and every at in 0..end {
      @hashes.get(at) == was.hashes.get(at)
        and @lengths.get(at) == was.lengths.get(at)
        and @accesses.get(at) == was.accesses.get(at)
        and @key_sizes.get(at) == was.key_sizes.get(at)
        and identical(@weights.get(at), was.weights.get(at))
    }
}

// Whether a merge starts with this many of today's records and this many newcomers.
spec fn has_merged(today: [Item], new: [Item], from: Int, joined: Int) -> Bool {
  opaque

  0 <= from <= today.size
    and 0 <= joined <= new.size
    and merged(today, new)[from + joined..] == merged(today[from..], new[joined..])
}

proof fn newcomer_is_next(today: [Item], new: [Item], from: Int, joined: Int) {
  require 0 <= from < today.size, 0 <= joined < new.size
  require has_merged(today, new, from, joined), new[joined].hash < today[from].hash
  claim has_merged(today, new, from, joined + 1)
  claim merged(today, new)[from + joined] == new[joined]
}

proof fn records_are_next(today: [Item], new: [Item], from: Int, joined: Int, count: Int) {
  require 0 <= from <= from + count <= today.size, 0 <= joined <= new.size
  require has_merged(today, new, from, joined)
  require joined == new.size or every i in from..from + count { today[i].hash <= new[joined].hash }
  decreases count
  claim has_merged(today, new, from + count, joined)
  claim every i in from + joined..from + joined + count {
    merged(today, new)[i] == today[i - joined]
  }

  if count > 0 { records_are_next(today, new, from, joined, count - 1) }
}
