// Predicts layouts' overflow pages and reads without building them.
//
// The records are in the order of their groups, so one pass over them is enough, and it only has to
// remember how full the current group is, today and once the file has grown. It does that for many
// layouts at once, one in each lane of a vector.
import cpu/simd512
import ./layout { Layout, entry_header_bytes, link_bytes }
import ./stretch { Run, Stretch, max_load }

pub const lanes = 16

// A layout's counts, as far as its pass has come. An access reads its group's pages as far as the
// end of its entry, and only the overflow pages among those are counted here.
pub data Pass {
  layout: Layout,
  number: Int = 0,  // for its owner to know it by
  fill: Int = 0,    // the bytes in the current group
  grown_fill: Int = 0,
  overflow: Int = 0,  // of the groups before that one
  reads: Int = 0,
  grown_reads: Int = 0,
}

// Returns the overflow pages of a group that holds this many bytes.
pub fn depth_of(fill: Int, tried: Layout) -> Int { (fill - 1) / layout.page_room(tried.page_size) }

// The lanes count in floats, which is quickest, and exact below these limits.
const max_exact_fill = max_load + (1 << 20)
const max_exact_reads = 1 << 24

// Takes each pass through the stretch.
pub fn advance(steps: Stretch, edit passes: [Pass]) {
  passes.parallel_chunks(lanes, (_, edit batch) => {
    for run in steps.runs {
      if run.load <= max_load {
        advance_lanes(steps, run, edit batch)
      } else {
        for edit pass in batch { advance_exactly(steps, run, edit pass) }
      }
    }
  })
}

simd fn advance_lanes(steps: Stretch, run: Run, edit passes: [Pass]) {
  require passes.size <= lanes

  simd512.enable()
  var given_groups = [u32(1); lanes], given_threshold = [u32(0); lanes]
  var given_room = [F32(1); lanes], given_fill = [F32(0); lanes], given_grown = [F32(0); lanes]
  var given_widest = [u32(0); lanes]
  for k, pass in passes {
    given_groups[k] = u32(pass.layout.groups)
    given_widest[k] = u32.max_value() / u32(pass.layout.groups)
    given_threshold[k] = u32(pass.layout.threshold)
    given_room[k] = F32(layout.page_room(pass.layout.page_size))
    given_fill[k] = F32(pass.fill)
    given_grown[k] = F32(pass.grown_fill)
  }

  counted = count_lanes(
    steps, run, given_groups, given_widest, given_threshold, given_room, given_fill, given_grown,
  )

  for k in 0..passes.size {
    edit pass = passes[k]
    if pass.grown_fill + run.load > max_exact_fill or counted.grown_reads[k] >= max_exact_reads {
      advance_exactly(steps, run, edit pass)
      continue
    }

    pass.fill = Int(counted.fill[k])
    pass.grown_fill = Int(counted.grown_fill[k])
    pass.overflow += Int(counted.overflow[k])
    pass.reads += Int(counted.reads[k])
    pass.grown_reads += Int(counted.grown_reads[k])
  }
}

type Counted {
  fill: [u32; lanes],
  grown_fill: [u32; lanes],
  overflow: [u32; lanes],
  reads: [u32; lanes],
  grown_reads: [u32; lanes],
}

// A fill times this over the room, rounded down, is its depth. Being just under 1, it keeps a page
// that's exactly full from counting as an overflow, and one more byte still outweighs it.
const just_under_one: F32 = 1.0 - 1.0 / 4_194_304.0

inline fn count_lanes(
  steps: Stretch,
  run: Run,
  groups: [u32; lanes],
  widest_gap: [u32; lanes],
  threshold: [u32; lanes],
  room: [F32; lanes],
  first_fill: [F32; lanes],
  first_grown_fill: [F32; lanes],
) -> Counted {
  var fill = first_fill, grown_fill = first_grown_fill
  var per_byte = [F32(0); lanes], depth = [F32(0); lanes], place = [u32(0); lanes]
  previous_hash = steps.hash_before(run)
  for k in 0..lanes {
    per_byte[k] = just_under_one / room[k]
    depth[k] = (fill[k] * per_byte[k]).floor()
    place[k] = previous_hash *% groups[k]
  }

  var overflow = [F32(0); lanes], reads = [F32(0); lanes], grown_reads = [F32(0); lanes]
  steps.each_step(run, step => {
    for k in 0..lanes {
      // A hash times the groups has the group in its high half, and the place within the group in
      // its low half. So a new group starts where the place wraps, or the gap is a group wide.
      next_place = step.hash *% groups[k]
      is_same_group = (next_place >= place[k]) & (step.gap <= widest_gap[k])
      place[k] = next_place

      bytes = if step.length > threshold[k] { step.linked_bytes } else { step.inline_bytes }
      bytes_today = bytes * step.weight
      overflow[k] = overflow[k] + if is_same_group { 0.0 } else { depth[k] }
      fill[k] = if is_same_group { fill[k] + bytes_today } else { bytes_today }
      grown_fill[k] = if is_same_group { grown_fill[k] + bytes } else { bytes }

      depth[k] = (fill[k] * per_byte[k]).floor()
      grown_depth = (grown_fill[k] * per_byte[k]).floor()
      reads[k] = depth[k].mul_add(step.accesses, reads[k])
      grown_reads[k] = grown_depth.mul_add(step.accesses, grown_reads[k])
    }
  })

  Counted {
    fill: whole(fill),
    grown_fill: whole(grown_fill),
    overflow: whole(overflow),
    reads: whole(reads),
    grown_reads: whole(grown_reads),
  }
}

// A lane that reaches the limit is counted again exactly, so its value doesn't matter.
inline fn whole(row: [F32; lanes]) -> [u32; lanes] {
  var numbers = [u32(0); lanes]
  for k in 0..lanes { numbers[k] = u32(row[k].to_int_clamped(0, max_exact_reads)) }
  numbers
}

// Does what a lane does, in integers.
fn advance_exactly(steps: Stretch, run: Run, edit pass: Pass) {
  tried = pass.layout

  // Multiplying by this divides by the room, exactly, for any fill below 2^50.
  inverse = u64.max_value() / u64(layout.page_room(tried.page_size)) + 1
  var counts = pass, group = layout.group_of(steps.hash_before(run), tried.groups)
  var depth = depth_of(pass.fill, tried)
  for i in run.start..run.end {
    step = steps.exact_step(i)
    next_group = layout.group_of(step.hash, tried.groups)
    is_same_group = Int(next_group == group)
    is_inline = Int(not layout.is_separate(step.length, tried.threshold))
    body = link_bytes + is_inline * (Int(step.length) - link_bytes)
    bytes = entry_header_bytes + Int(step.key_size) + body

    group = next_group
    counts.overflow += (1 - is_same_group) * depth
    counts.fill = is_same_group * counts.fill + Int(not step.is_new) * bytes
    counts.grown_fill = is_same_group * counts.grown_fill + bytes
    depth = Int(u64(max(counts.fill - 1, 0)).mul_high(inverse))
    counts.reads += Int(step.accesses) * depth
    counts.grown_reads += Int(step.accesses) * Int(u64(counts.grown_fill - 1).mul_high(inverse))
  }

  pass = counts
}
