// Some of a file's records with the forecast ones among them, in the form that the predictor needs.
import masks
import cpu/simd512
import ./block { Sheet }
import ./layout { entry_header_bytes, link_bytes }
import ./record { Record }

const lanes = 16

// A run's `load` is at least the bytes that it can add to a group. It's over `max_load` only if the
// run's records are so long that few of them would fit.
pub data Run { start: Size, end: Size, load: Int }

pub const max_load = 1 << 21

// Busy records shorten their run too, so that its reads stay small.
const max_load_of_accesses: u32 = 1 << 15

// Each list has an item for each step. The first step isn't in a run, and has only the hash of the
// record before the stretch.
pub type Stretch {
  pub readonly runs: List<Run> = [],
  size: Size = 1,
  hashes: List<u32> = [0],
  lengths: List<u32> = [],
  accesses: List<u32> = [],
  key_sizes: List<u32> = [],
  weights: List<F32> = [],
  gaps: List<u32> = [],
  inline_bytes: List<F32> = [],
  linked_bytes: List<F32> = [],
  float_accesses: List<F32> = [],
}

pub fn Stretch.new() -> Stretch { Stretch {} }

pub fn Stretch.last_hash(self) -> u32 { @hashes[@size - 1] }

pub fn Stretch.hash_before(self, run: Run) -> u32 { @hashes[run.start - 1] }

// Starts on the next stretch of the same file.
pub fn Stretch.clear(edit self) {
  @hashes[0] = @last_hash()
  @size = 1
  @runs.clear()
}

// Adds the next of a file's records, and the newcomers whose hashes are lower than the last one's.
// Both must be in the order of their hashes. Returns how many newcomers that is.
pub fn Stretch.add(edit self, sheet: Sheet, newcomers: [Record]) -> Int {
  require sheet.count > 0

  last_hash = sheet.hashes[sheet.count - 1]
  joining =
    newcomers[..newcomers.find_where(newcomer => newcomer.hash >= last_hash) else newcomers.size]
  (start, end) = (@size, @size + sheet.count + joining.size)
  @make_room(end + lanes + 1)
  @merge(sheet, joining)
  @size = end
  @convert(start, end)
  @add_runs(start, end)
  joining.size
}

fn Stretch.make_room(edit self, size: Size) {
  @hashes.grow_to(size, 0)
  @lengths.grow_to(size, 0)
  @accesses.grow_to(size, 0)
  @key_sizes.grow_to(size, 0)
  @weights.grow_to(size, 0.0)
  @gaps.grow_to(size, 0)
  @inline_bytes.grow_to(size, 0.0)
  @linked_bytes.grow_to(size, 0.0)
  @float_accesses.grow_to(size, 0.0)
}

// Each turn copies a row of today's records, and writes the next newcomer after those that come
// before it. The next turn overwrites whatever wasn't wanted, so there's no branch to mispredict.
simd fn Stretch.merge(edit self, sheet: Sheet, joining: [Record]) {
  simd512.enable()
  var from: Size = 0, joined: Size = 0
  while from < sheet.count {
    // In a file that grows many times over, the newcomers come in crowds.
    while joining.get(joined + 3) is some(fourth) and fourth.hash < sheet.hashes[from] {
      @put_newcomer(@size + from + joined, joining[joined])
      joined += 1
    }

    to = @size + from + joined
    @hashes[to..to + lanes].copy_from(sheet.hashes[from..from + lanes])
    @lengths[to..to + lanes].copy_from(sheet.lengths[from..from + lanes])
    @accesses[to..to + lanes].copy_from(sheet.accesses[from..from + lanes])
    @key_sizes[to..to + lanes].copy_from(sheet.key_sizes[from..from + lanes])
    @weights[to..to + lanes].copy_from([F32(1); lanes])
    newcomer = joining.get(joined) else {
      from += lanes
      continue
    }

    later = masks.bitmask_x16(k => sheet.hashes[from + k] > newcomer.hash)
    @put_newcomer(to + later.trailing_zeros(), newcomer)
    from += later.trailing_zeros()
    joined += Int(later != 0)
  }
}

inline fn Stretch.put_newcomer(edit self, at: Int, newcomer: Record) {
  @hashes[at] = newcomer.hash
  @lengths[at] = newcomer.length
  @accesses[at] = 0
  @key_sizes[at] = newcomer.key_size
  @weights[at] = 0.0
}

simd fn Stretch.convert(edit self, start: Size, end: Size) {
  simd512.enable()
  size = end - start
  (hashes, before) = (@hashes[start..][..size], @hashes[start - 1..][..size])
  (lengths, key_sizes) = (@lengths[start..][..size], @key_sizes[start..][..size])
  accesses = @accesses[start..][..size]
  edit gaps = @gaps[start..][..size]
  edit inline_bytes = @inline_bytes[start..][..size]
  edit linked_bytes = @linked_bytes[start..][..size]
  edit float_accesses = @float_accesses[start..][..size]
  for i in 0..size {
    head = F32(key_sizes[i]) + F32(entry_header_bytes)
    gaps[i] = hashes[i] -% before[i]
    inline_bytes[i] = head + F32(lengths[i])
    linked_bytes[i] = head + F32(link_bytes)
    float_accesses[i] = F32(accesses[i])
  }
}

// Halves the steps until each part is light enough, or too heavy to be worth it.
fn Stretch.add_runs(edit self, start: Size, end: Size) {
  load = load_of(@lengths[start..end], @key_sizes[start..end], @accesses[start..end])
  if load <= max_load or load / (end - start) > max_load / 8 {
    @runs.push(Run { start, end, load })
    return
  }

  @add_runs(start, (start + end) / 2)
  @add_runs((start + end) / 2, end)
}

simd fn load_of(lengths: [u32], key_sizes: [u32], accesses: [u32]) -> Int {
  require key_sizes.size == lengths.size, accesses.size == lengths.size

  simd512.enable()
  var load: u64 = 0
  for i in 0..lengths.size {
    load +%= u64(lengths[i] +% key_sizes[i] +% min(accesses[i], max_load_of_accesses))
  }

  Int(load) + (entry_header_bytes + link_bytes) * lengths.size
}

// `gap` is how far the hash is above the one before. `weight` is 1 for one of today's records, and
// 0 for one that's forecast. A float is rounded if it's over 2^24.
pub data Step {
  hash: u32,
  gap: u32,
  length: u32,
  inline_bytes: F32,
  linked_bytes: F32,
  weight: F32,
  accesses: F32,
}

pub inline fn Stretch.each_step(self, run: Run, visit: fn(Step)) {
  (start, size) = (run.start, run.end - run.start)
  (hashes, gaps) = (@hashes[start..][..size], @gaps[start..][..size])
  (lengths, weights) = (@lengths[start..][..size], @weights[start..][..size])
  (inline_bytes, linked_bytes) = (@inline_bytes[start..][..size], @linked_bytes[start..][..size])
  accesses = @float_accesses[start..][..size]
  for i in 0..size {
    visit(Step {
      hash: hashes[i],
      gap: gaps[i],
      length: lengths[i],
      inline_bytes: inline_bytes[i],
      linked_bytes: linked_bytes[i],
      weight: weights[i],
      accesses: accesses[i],
    })
  }
}

pub data ExactStep { hash: u32, length: u32, accesses: u32, key_size: u32, is_new: Bool }

pub inline fn Stretch.exact_step(self, at: Int) -> ExactStep {
  ExactStep {
    hash: @hashes[at],
    length: @lengths[at],
    accesses: @accesses[at],
    key_size: @key_sizes[at],
    is_new: @weights[at] == 0.0,
  }
}
