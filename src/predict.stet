// Predicts layouts' overflow pages and reads without building them.
//
// The records are in the order of their groups, so one pass over them is enough, and it only has to
// remember how full the current group is, today and once the file has grown. It does that for many
// layouts at once, one in each lane of a vector.
part proofs/predict

import cpu/simd512
import ./counting { entry_bytes, extra_pages, group_at }
import ./floats { counts, holds, whole }
import ./layout { Layout, PageSize, entry_header_bytes, link_bytes }
import ./record { Item }
import ./stretch { Run, Step, Stretch, max_load, most_bytes }
import ./walk { Walk }

pub const lanes = 16

// A layout's counts, as far as its pass has come. An access reads its group's pages as far as the
// end of its entry, and only the overflow pages among those are counted here.
pub data Pass {
  layout: Layout,
  number: Int = 0,  // for its owner to know it by
  fill: Int = 0,    // the bytes in the current group
  grown_fill: Int = 0,
  overflow: Int = 0,  // of the groups before that one
  reads: Int = 0,
  grown_reads: Int = 0,
}

// Returns what the pass stands for, when it has come as far as this hash.
pub spec fn Pass.at(self, hash: u32) -> Walk {
  Walk {
    group: group_at(hash, @layout),
    fill: @fill,
    grown_fill: @grown_fill,
    overflow: @overflow,
    reads: @reads,
    grown_reads: @grown_reads,
  }
}

// Whether this is what `was` becomes in the steps from `start` to `end`.
pub spec fn Pass.has_come(self, was: Pass, steps: Stretch, start: Int, end: Int) -> Bool {
  opaque

  before = was.at(steps.hash_at(start - 1))
  1 <= start <= end <= steps.items.size + 1
    and @layout == was.layout
    and @number == was.number
    and if floats.are_exact() and steps.is_rising() and before.is_sound() {
      @at(steps.hash_at(end - 1)) == before.through(steps.items[start - 1..end - 1], @layout)
    }
}

// Returns the overflow pages of a group that holds this many bytes.
pub fn depth_of(fill: Int, tried: Layout) -> Int {
  claim result <= extra_pages(fill, tried.page_size)
  claim if fill >= 0 { result == extra_pages(fill, tried.page_size) }

  (fill - 1) / layout.page_room(tried.page_size)
}

// Takes each pass through the stretch.
pub fn advance(steps: Stretch, edit passes: [Pass]) {
  proved require steps.is_ready()
  claim every k, pass in passes {
    pass.has_come((old passes)[k], steps, 1, steps.items.size + 1)
  }

  passes.parallel_chunks(lanes, (first, edit batch) => {
    invariant every k, pass in passes {
      if k < first {
        pass.has_come((old passes)[k], steps, 1, steps.items.size + 1)
      } else {
        pass == (old passes)[k]
      }
    }

    advance_batch(steps, edit batch)
  })
}

fn advance_batch(steps: Stretch, edit passes: [Pass]) {
  proved require steps.is_ready()
  claim every k, pass in passes {
    pass.has_come((old passes)[k], steps, 1, steps.items.size + 1)
  }

  for number, run in steps.runs {
    invariant every k, pass in passes {
      pass.has_come((old passes)[k], steps, 1, stretch.start_of(steps.runs, number))
    }

    spec were = passes
    if run.load <= max_load {
      advance_lanes(steps, run, edit passes)
    } else {
      for k in 0..passes.size { advance_exactly(steps, run, edit passes[k]) }
    }

    prove every k, pass in passes { pass.has_come((old passes)[k], steps, 1, run.end) } by {
      goes_on((old passes)[k], were[k], pass, steps, run.start, run.end)
    }
  }
}

// The lanes count in floats, which is quickest. One that may have passed their limits is counted
// again in integers.
simd fn advance_lanes(steps: Stretch, run: Run, edit passes: [Pass]) {
  require passes.size <= lanes
  proved require steps.is_ready() and run.is_of(steps.items)
  claim every k, pass in passes { pass.has_come((old passes)[k], steps, run.start, run.end) }

  simd512.enable()
  var rows = Rows {}
  for k, pass in passes {
    rows.groups[k] = u32(pass.layout.groups)
    rows.widest_gap[k] = u32.max_value() / u32(pass.layout.groups)
    rows.threshold[k] = u32(pass.layout.threshold)
    rows.per_byte[k] = floats.per_byte(pass.layout.page_size)
    rows.fill[k] = F32(pass.fill)
    rows.grown_fill[k] = F32(pass.grown_fill)
  }

  counted = count_lanes(steps, run, rows)
  for k in 0..passes.size {
    invariant every j, pass in passes {
      if j < k {
        pass.has_come((old passes)[j], steps, run.start, run.end)
      } else {
        pass == (old passes)[j]
      }
    }

    edit pass = passes[k]
    if pass.grown_fill + run.load > floats.max_fill or counted.grown_reads[k] >= floats.max_whole {
      advance_exactly(steps, run, edit pass)
      continue
    }

    pass.fill = Int(counted.fill[k])
    pass.grown_fill = Int(counted.grown_fill[k])
    pass.overflow += Int(counted.overflow[k])
    pass.reads += Int(counted.reads[k])
    pass.grown_reads += Int(counted.grown_reads[k])
    proof lane_is_exact(rows.get(k), (old passes)[k], pass, steps, run)
  }
}

// One layout's pass through a run. The overflow and the reads are those of this run alone.
type Lane {
  groups: u32,
  widest_gap: u32,
  threshold: u32,
  per_byte: F32,
  fill: F32,
  grown_fill: F32,
  place: u32 = 0,
  depth: F32 = 0.0,
  overflow: F32 = 0.0,
  reads: F32 = 0.0,
  grown_reads: F32 = 0.0,
}

inline fn Lane.begin(self, previous_hash: u32) -> Lane {
  Lane {
    ..self,
    place: previous_hash *% @groups,
    depth: floats.depth(@fill, @per_byte),
    overflow: 0.0,
    reads: 0.0,
    grown_reads: 0.0,
  }
}

inline fn Lane.next(self, step: Step) -> Lane {
  // A hash times the groups has the group in its high half, and the place within the group in its
  // low half. So a new group starts where the place wraps, or the gap is a group wide.
  place = step.hash *% @groups
  is_same_group = (place >= @place) & (step.gap <= @widest_gap)

  bytes = if step.length > @threshold { step.linked_bytes } else { step.inline_bytes }
  bytes_today = bytes * step.weight
  overflow = @overflow + if is_same_group { 0.0 } else { @depth }
  fill = if is_same_group { @fill + bytes_today } else { bytes_today }
  grown_fill = if is_same_group { @grown_fill + bytes } else { bytes }

  depth = floats.depth(fill, @per_byte)
  reads = depth.mul_add(step.accesses, @reads)
  grown_reads = floats.depth(grown_fill, @per_byte).mul_add(step.accesses, @grown_reads)
  Lane { ..self, fill, grown_fill, place, depth, overflow, reads, grown_reads }
}

// The lanes side by side, so that each of their parts is a vector.
type Rows {
  groups: [u32; lanes] = [1; lanes],
  widest_gap: [u32; lanes] = [0; lanes],
  threshold: [u32; lanes] = [0; lanes],
  per_byte: [F32; lanes] = [1.0; lanes],
  fill: [F32; lanes] = [0.0; lanes],
  grown_fill: [F32; lanes] = [0.0; lanes],
  place: [u32; lanes] = [0; lanes],
  depth: [F32; lanes] = [0.0; lanes],
  overflow: [F32; lanes] = [0.0; lanes],
  reads: [F32; lanes] = [0.0; lanes],
  grown_reads: [F32; lanes] = [0.0; lanes],
}

type LaneNumber = Int where 0 <= it < lanes

inline fn Rows.get(self, k: LaneNumber) -> Lane {
  Lane {
    groups: @groups[k],
    widest_gap: @widest_gap[k],
    threshold: @threshold[k],
    per_byte: @per_byte[k],
    fill: @fill[k],
    grown_fill: @grown_fill[k],
    place: @place[k],
    depth: @depth[k],
    overflow: @overflow[k],
    reads: @reads[k],
    grown_reads: @grown_reads[k],
  }
}

// Stores the parts that change.
inline fn Rows.put(edit self, k: LaneNumber, lane: Lane) {
  @fill[k] = lane.fill
  @grown_fill[k] = lane.grown_fill
  @place[k] = lane.place
  @depth[k] = lane.depth
  @overflow[k] = lane.overflow
  @reads[k] = lane.reads
  @grown_reads[k] = lane.grown_reads
}

inline fn Rows.begin(edit self, previous_hash: u32) {
  claim every k in 0..lanes { identical(@get(k), (old self).get(k).begin(previous_hash)) }

  for k in 0..lanes { @put(k, @get(k).begin(previous_hash)) }
}

inline fn Rows.next(edit self, step: Step) {
  claim every k in 0..lanes { identical(@get(k), (old self).get(k).next(step)) }

  for k in 0..lanes { @put(k, @get(k).next(step)) }
}

type Counted {
  fill: [u32; lanes],
  grown_fill: [u32; lanes],
  overflow: [u32; lanes],
  reads: [u32; lanes],
  grown_reads: [u32; lanes],
}

inline fn count_lanes(steps: Stretch, run: Run, first: Rows) -> Counted {
  proved require steps.is_ready() and run.is_of(steps.items)
  claim every k in 0..lanes { result.has(k, first.get(k).after(steps, run.start, run.end)) }

  var rows = first
  rows.begin(steps.hash_before(run))
  columns = steps.steps_of(run)
  for i in 0..run.end - run.start {
    invariant every k in 0..lanes {
      identical(rows.get(k), first.get(k).after(steps, run.start, run.start + i))
    }

    step = columns.get(i)
    prove identical(step, steps.step_at(run.start + i))
    rows.next(step)
  }

  Counted {
    fill: whole_row(rows.fill),
    grown_fill: whole_row(rows.grown_fill),
    overflow: whole_row(rows.overflow),
    reads: whole_row(rows.reads),
    grown_reads: whole_row(rows.grown_reads),
  }
}

inline fn whole_row(row: [F32; lanes]) -> [u32; lanes] {
  claim every k in 0..lanes { result[k] == whole(row[k]) }

  var numbers = [u32(0); lanes]
  for k in 0..lanes { numbers[k] = whole(row[k]) }
  numbers
}

// Does what a lane does, in integers.
fn advance_exactly(steps: Stretch, run: Run, edit pass: Pass) {
  require pass.grown_fill + run.load < 1 << 50
  proved require steps.is_ready() and run.is_of(steps.items)
  claim pass.has_come(old pass, steps, run.start, run.end)

  tried = pass.layout
  inverse = inverse_of(tried.page_size)
  var next = pass, group = layout.group_of(steps.hash_before(run), tried.groups)
  var depth = depth_of(pass.fill, tried)
  spec first = pass.at(steps.hash_at(run.start - 1))
  proof steps.has_hashes()
  for i in run.start..run.end {
    spec done = steps.items[run.start - 1..i - 1]

    invariant group == group_at(steps.hash_at(i - 1), tried)
    invariant if first.is_sound() {
      next.at(steps.hash_at(i - 1)) == first.through(done, tried)
        and depth == extra_pages(next.fill, tried.page_size)
        and next.grown_fill <= pass.grown_fill + most_bytes(done)
    }

    item = steps.item_at(i)
    proof one_more_step(steps, run, i, first, tried)
    next_group = layout.group_of(item.hash, tried.groups)
    is_same_group = Int(next_group == group)
    is_inline = Int(not layout.is_separate(item.length, tried.threshold))
    body = link_bytes + is_inline * (Int(item.length) - link_bytes)
    bytes = entry_header_bytes + Int(item.key_size) + body

    group = next_group
    next.overflow += (1 - is_same_group) * depth
    next.fill = is_same_group * next.fill + Int(not item.is_new) * bytes
    next.grown_fill = is_same_group * next.grown_fill + bytes
    depth = quotient(max(next.fill - 1, 0), inverse)
    next.reads += Int(item.accesses) * depth
    next.grown_reads += Int(item.accesses) * quotient(next.grown_fill - 1, inverse)
  }

  pass = next
}

fn inverse_of(page_size: PageSize) -> u64 { u64.max_value() / u64(layout.page_room(page_size)) + 1 }

inline fn quotient(bytes: Int, inverse: u64) -> Int {
  claim every page_size: PageSize {
    if bytes < 1 << 50 and inverse == inverse_of(page_size) { result == bytes / (page_size - 8) }
  }

  prove every page_size: PageSize {
    if 0 <= bytes < 1 << 50 {
      u64(bytes).mul_high(inverse_of(page_size)) == bytes / (page_size - 8)
    }
  }

  Int(u64(bytes).mul_high(inverse))
}
