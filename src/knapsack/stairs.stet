// Finds the costs in a series that no earlier one matches or undercuts in both time and bytes.

// The cheapest of the costs so far, so their times rise as their bytes fall.
pub type Stairs { pub readonly steps: List<Cost> }

pub data Cost { time: Int, bytes: Int }

pub fn Stairs.new() -> Stairs {
  claim result.steps.is_empty()

  Stairs { steps: [] }
}

// Adds a cost and returns true, unless an earlier one took no more time and no more bytes.
pub fn Stairs.admit(edit self, time: Int, bytes: Int) -> Bool {
  claim result or any step in old @steps { step.time <= time and step.bytes <= bytes }
  claim every step in @steps {
    (old @steps).has(step) or (result and step == Cost { time, bytes })
  }

  no_slower = @steps.partition_point(step => step.time <= time)
  if no_slower > 0 and @steps[no_slower - 1].bytes <= bytes { return false }

  start = @steps.partition_point(step => step.time < time)
  end = start + @steps[start..].partition_point(step => step.bytes >= bytes)
  @steps.remove_range(start, end)
  @steps.insert(start, Cost { time, bytes })
  true
}

const lanes = 8

// Whether one of these positions, up to `last`, has a cost that's no more than this one.
pub spec fn has_cheaper(kept: [u32], times: [Int], bytes: [Int], last: Int, cost: Cost) -> Bool {
  any at in kept {
    at <= last
      and at < times.size
      and at < bytes.size
      and times[at] <= cost.time
      and bytes[at] <= cost.bytes
  }
}

pub spec fn is_matched(kept: [u32], times: [Int], bytes: [Int], at: Int) -> Bool {
  0 <= at < times.size == bytes.size
    and has_cheaper(kept, times, bytes, at, Cost { time: times[at], bytes: bytes[at] })
}

// Returns the positions of the costs that Stairs would admit.
//
// There are usually only a few steps. So it's quickest to keep them in no order, and compare each
// with a row of costs at once, which takes no branches. Past `max_steps`, Stairs takes over.
pub simd fn admitted(times: [Int], bytes: [Int], max_steps: Size = 256) -> List<u32> {
  require times.size == bytes.size
  claim every at in result { at < times.size }

  // Each cost that's left out is matched or undercut by an earlier one that isn't.
  claim every i in 0..times.size { is_matched(result, times, bytes, i) }

  var kept = List.filled(times.size + 1, u32(0)), kept_count = 0
  var steps = List.filled(max_steps + lanes, Cost { time: 0, bytes: 0 }), step_count = 0
  var at = 0
  while at + lanes <= times.size and step_count <= max_steps {
    invariant 0 <= kept_count <= at <= times.size
      and every j in 0..kept_count { kept[j] < times.size }
    invariant kept.size == times.size + 1 and 0 <= step_count <= steps.size
    invariant every j in 0..at { is_matched(kept[..kept_count], times, bytes, j) }
    invariant every j in 0..step_count {
      has_cheaper(kept[..kept_count], times, bytes, at, steps[j])
    }

    var row_times = [0; lanes], row_bytes = [0; lanes]
    for k in 0..lanes { row_times[k] = times[at + k] }
    for k in 0..lanes { row_bytes[k] = bytes[at + k] }

    // A step is dropped once a cost is both quicker and smaller. One that ties does no harm.
    var beaten: u32 = 0, still_steps = 0
    for i in 0..step_count {
      step = steps[i]
      slower = lanes_where(k => row_times[k] >= step.time)
      larger = lanes_where(k => row_bytes[k] >= step.bytes)
      beaten |= slower & larger
      steps[still_steps] = step
      still_steps += Int(slower | larger == all_lanes)
    }

    step_count = still_steps
    for i in 0..lanes {
      invariant every k in i..lanes {
        if is_set(beaten, k) { is_matched(kept[..kept_count], times, bytes, at + k) }
      }

      spec before = kept[..kept_count]
      cost = Cost { time: times[at + i], bytes: bytes[at + i] }
      slower = lanes_where(k => row_times[k] >= cost.time)
      larger = lanes_where(k => row_bytes[k] >= cost.bytes)
      is_kept = (beaten >> i) & 1 == 0
      beaten |= slower & larger
      kept[kept_count] = u32(at + i)
      kept_count += Int(is_kept)
      prove kept[..kept_count] == if is_kept { before + [u32(at + i)] } else { before }
      steps[step_count] = cost
      step_count += Int(is_kept & (slower | larger == all_lanes))
    }

    at += lanes
  }

  kept.truncate(kept_count)
  var sorted = Stairs.new()
  for step in steps[..step_count] { _ = sorted.admit(step.time, step.bytes) }

  for i in at..times.size {
    invariant every cost in sorted.steps { has_cheaper(kept, times, bytes, i, cost) }

    if sorted.admit(times[i], bytes[i]) { kept.push(u32(i)) }
  }

  kept
}

spec fn is_set(mask: u32, lane: Int) -> Bool { 0 <= lane < lanes and (mask >> lane) & 1 == 1 }

const all_lanes: u32 = 0xff

inline fn lanes_where(test: fn(Int) -> Bool) -> u32 {
  claim every k in 0..lanes { is_set(result, k) == test(k) }

  var mask: u32 = 0
  for k in 0..lanes {
    mask |= if test(k) { u32(1) << k } else { 0 }
  }

  mask
}
