// Predicts layouts' overflow pages and reads without building them.
//
// The records are in the order of their groups, so one pass over them is enough, and it only has to
// remember how full the current group is, today and once the file has grown. It does that for many
// layouts at once, one in each lane of a vector.
import hint
import cpu/simd512
import ./layout { Layout, entry_header_bytes, link_bytes }
import ./record { Record }

pub const lanes = 16

// A layout's counts, as far as its pass has come. An access reads its group's pages as far as the
// end of its entry, and only the overflow pages among those are counted here.
pub data Pass {
  layout: Layout,
  number: Int = 0,  // for its owner to know it by
  fill: Int = 0,    // the bytes in the current group
  grown_fill: Int = 0,
  overflow: Int = 0,  // of the groups before that one
  reads: Int = 0,
  grown_reads: Int = 0,
}

// Returns the overflow pages of a group that holds this many bytes.
pub fn depth_of(fill: Int, tried: Layout) -> Int { (fill - 1) / layout.page_room(tried.page_size) }

// A record, in the form that the lanes need. `gap` is how far its hash is above the one before.
// `weight` is 1 for one of today's records, and 0 for one that's forecast.
type Step {
  hash: u32,
  gap: u32,
  length: u32,
  exact_accesses: u32,
  inline_bytes: F32,
  linked_bytes: F32,
  weight: F32,
  accesses: F32,
}

// The lanes count in floats, which is quickest, and exact while the numbers are small enough. So
// the steps are cut into runs. `load` is at least the bytes that a run can add to a group.
type Run { end: Size, load: Int }

const max_load = 1 << 21
const max_exact_fill = 3 << 20
const max_exact_reads = 1 << 24

// Busy records shorten their run too, so that its reads seldom pass their limit.
const max_load_of_accesses: u32 = 1 << 15

// Some of a file's records, with the forecast ones among them.
pub type Stretch {
  steps: List<Step> = [],  // Only those in `runs` are in use.
  runs: List<Run> = [],
  pub readonly last_hash: u32 = 0,
}

pub fn Stretch.new() -> Stretch { Stretch {} }

// Starts on the next stretch of the same file.
pub fn Stretch.clear(edit self) { @runs.clear() }

// Adds the next of a file's records, and the newcomers whose hashes are lower than the last one's.
// Both must be in the order of their hashes. Returns how many newcomers that is.
pub simd fn Stretch.add(edit self, records: [Record], newcomers: [Record]) -> Int {
  last = records.last() else return 0
  joining = newcomers[..newcomers.partition_point(newcomer => newcomer.hash() < last.hash())]
  var size = @runs.last()?.end else 0
  @steps.grow_to(size + records.size + joining.size, step_of(last, 0, 0.0))

  edit steps = @steps[..]
  var hash = @last_hash, load = 0, joined = 0
  var next_hash = joining.first()?.hash() else u32.max_value()
  for record in records {
    while next_hash < record.hash() {
      place(joining[joined], 0.0, edit steps, edit size, edit hash, edit load, edit @runs)
      joined += 1
      next_hash = joining.get(joined)?.hash() else u32.max_value()
    }

    place(record, 1.0, edit steps, edit size, edit hash, edit load, edit @runs)
  }

  @runs.push(Run { end: size, load })
  @last_hash = hash
  joined
}

inline fn place(
  record: Record,
  weight: F32,
  edit steps: [Step],
  edit size: Size,
  edit hash: u32,
  edit load: Int,
  edit runs: List<Run>,
) {
  own_load = record.inline_bytes() + link_bytes + Int(min(record.accesses(), max_load_of_accesses))
  if load + own_load > max_load {
    hint.cold_path()
    runs.push(Run { end: size, load })
    load = 0
  }

  steps[size] = step_of(record, hash, weight)
  size += 1
  hash = record.hash()
  load += own_load
}

inline fn step_of(record: Record, previous_hash: u32, weight: F32) -> Step {
  Step {
    hash: record.hash(),
    gap: record.hash() - previous_hash,
    length: record.length(),
    exact_accesses: record.accesses(),
    inline_bytes: F32(record.inline_bytes()),
    linked_bytes: F32(entry_header_bytes + Int(record.key_size()) + link_bytes),
    weight,
    accesses: F32(Int(record.accesses())),
  }
}

// Takes each pass through the stretch.
pub fn Stretch.advance(self, edit passes: [Pass]) {
  passes.parallel_chunks(lanes, (_, edit batch) => {
    var start = 0
    for run in @runs {
      if run.end > start { advance_lanes(@steps[start..run.end], run.load, edit batch) }
      start = run.end
    }
  })
}

simd fn advance_lanes(steps: [Step], load: Int, edit passes: [Pass]) {
  require steps.size > 0, passes.size <= lanes

  simd512.enable()

  var given_groups = [u32(1); lanes], given_threshold = [u32(0); lanes]
  var given_room = [F32(1); lanes], given_fill = [F32(0); lanes], given_grown = [F32(0); lanes]
  var given_widest = [u32(0); lanes]
  for k, pass in passes {
    given_groups[k] = u32(pass.layout.groups)
    given_widest[k] = u32.max_value() / u32(pass.layout.groups)
    given_threshold[k] = u32(pass.layout.threshold)
    given_room[k] = F32(layout.page_room(pass.layout.page_size))
    given_fill[k] = F32(pass.fill)
    given_grown[k] = F32(pass.grown_fill)
  }

  counted = count_lanes(
    steps, given_groups, given_widest, given_threshold, given_room, given_fill, given_grown,
  )

  for k in 0..passes.size {
    edit pass = passes[k]
    if pass.grown_fill + load > max_exact_fill or counted.grown_reads[k] >= max_exact_reads {
      advance_exactly(steps, edit pass)
      continue
    }

    pass.fill = Int(counted.fill[k])
    pass.grown_fill = Int(counted.grown_fill[k])
    pass.overflow += Int(counted.overflow[k])
    pass.reads += Int(counted.reads[k])
    pass.grown_reads += Int(counted.grown_reads[k])
  }
}

type Counted {
  fill: [u32; lanes],
  grown_fill: [u32; lanes],
  overflow: [u32; lanes],
  reads: [u32; lanes],
  grown_reads: [u32; lanes],
}

// A fill times this over the room, rounded down, is its depth. Being just under 1, it keeps a page
// that's exactly full from counting as an overflow, and one more byte still outweighs it.
const just_under_one: F32 = 1.0 - 1.0 / 4_194_304.0

inline fn count_lanes(
  steps: [Step],
  groups: [u32; lanes],
  widest_gap: [u32; lanes],
  threshold: [u32; lanes],
  room: [F32; lanes],
  first_fill: [F32; lanes],
  first_grown_fill: [F32; lanes],
) -> Counted {
  var fill = first_fill, grown_fill = first_grown_fill
  var per_byte = [F32(0); lanes], depth = [F32(0); lanes], place = [u32(0); lanes]
  previous_hash = steps[0].hash - steps[0].gap
  for k in 0..lanes {
    per_byte[k] = just_under_one / room[k]
    depth[k] = (fill[k] * per_byte[k]).floor()
    place[k] = previous_hash *% groups[k]
  }

  var overflow = [F32(0); lanes], reads = [F32(0); lanes], grown_reads = [F32(0); lanes]
  for step in steps {
    for k in 0..lanes {
      // A hash times the groups has the group in its high half, and the place within the group in
      // its low half. So a new group starts where the place wraps, or the gap is a group wide.
      next_place = step.hash *% groups[k]
      is_same_group = (next_place >= place[k]) & (step.gap <= widest_gap[k])
      place[k] = next_place

      bytes = if step.length > threshold[k] { step.linked_bytes } else { step.inline_bytes }
      bytes_today = bytes * step.weight
      overflow[k] = overflow[k] + if is_same_group { 0.0 } else { depth[k] }
      fill[k] = if is_same_group { fill[k] + bytes_today } else { bytes_today }
      grown_fill[k] = if is_same_group { grown_fill[k] + bytes } else { bytes }

      depth[k] = (fill[k] * per_byte[k]).floor()
      grown_depth = (grown_fill[k] * per_byte[k]).floor()
      reads[k] = depth[k].mul_add(step.accesses, reads[k])
      grown_reads[k] = grown_depth.mul_add(step.accesses, grown_reads[k])
    }
  }

  Counted {
    fill: whole(fill),
    grown_fill: whole(grown_fill),
    overflow: whole(overflow),
    reads: whole(reads),
    grown_reads: whole(grown_reads),
  }
}

// A lane that reaches the limit is counted again exactly, so its value doesn't matter.
inline fn whole(row: [F32; lanes]) -> [u32; lanes] {
  var numbers = [u32(0); lanes]
  for k in 0..lanes { numbers[k] = u32(row[k].to_int_clamped(0, max_exact_reads)) }
  numbers
}

// Does what a lane does, in integers.
fn advance_exactly(steps: [Step], edit pass: Pass) {
  tried = pass.layout
  var group = layout.group_of(steps[0].hash - steps[0].gap, tried.groups)
  for step in steps {
    if layout.group_of(step.hash, tried.groups) != group {
      group = layout.group_of(step.hash, tried.groups)
      pass.overflow += depth_of(pass.fill, tried)
      pass.fill = 0
      pass.grown_fill = 0
    }

    linked_bytes = step.linked_bytes.to_int() else panic("a key's size is a whole number")
    is_separate = layout.is_separate(step.length, tried.threshold)
    bytes = if is_separate { linked_bytes } else { linked_bytes - link_bytes + Int(step.length) }
    if step.weight != 0.0 { pass.fill += bytes }
    pass.grown_fill += bytes
    pass.reads += Int(step.exact_accesses) * depth_of(pass.fill, tried)
    pass.grown_reads += Int(step.exact_accesses) * depth_of(pass.grown_fill, tried)
  }
}
