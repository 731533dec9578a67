// Some of a file's records with the forecast ones among them, in the form that the predictor needs.
part proofs/stretch

import masks
import cpu/simd512
import ./block { Sheet }
import ./counting { merged }
import ./layout { entry_header_bytes, link_bytes }
import ./record { Item, Record, are_in_order, forecast_items }

const lanes = 16

// A run's `load` is at least the bytes that it can add to a group. It's over `max_load` only if the
// run's records are so long that few of them would fit.
pub data Run { start: Size, end: Size, load: Int }

pub const max_load = 1 << 21

// Busy records shorten their run too, so that its reads stay small.
const max_load_of_accesses: u32 = 1 << 15

// Each list has an item for each step. The first step isn't in a run, and has only the hash of the
// record before the stretch.
pub type Stretch {
  pub readonly runs: List<Run> = [],
  // what the steps in the runs stand for
  pub readonly items: ProofOnly<List<Item>> = proof_only([]),
  size: Size = 1,
  hashes: List<u32> = [0],
  lengths: List<u32> = [],
  accesses: List<u32> = [],
  key_sizes: List<u32> = [],
  weights: List<F32> = [],
  gaps: List<u32> = [],
  inline_bytes: List<F32> = [],
  linked_bytes: List<F32> = [],
  float_accesses: List<F32> = [],
}

pub spec fn Stretch.is_ready(self) -> Bool {
  @size == @items.size + 1
    and @hashes.size >= @size
    and are_runs_to(@runs, @items, @size)
    and every i, item in @items { @has_item(i + 1, item) and @is_converted(i + 1) }
}

// Whether the runs follow each other from the first step to `end`, and none understates its load.
pub spec fn are_runs_to(runs: [Run], items: [Item], end: Int) -> Bool {
  end == start_of(runs, runs.size)
    and every i, run in runs { run.start == start_of(runs, i) and run.is_of(items) }
}

pub spec fn start_of(runs: [Run], number: Int) -> Int { runs.get(number - 1)?.end else 1 }

pub spec fn Run.is_of(self, items: [Item]) -> Bool {
  1 <= @start <= @end <= items.size + 1 and @load >= most_bytes(items[@start - 1..@end - 1])
}

// Returns at least the bytes of these entries, whatever the threshold is.
pub spec fn most_bytes(items: [Item]) -> Int {
  claim result >= 0

  items.sum(item => entry_header_bytes + item.key_size + link_bytes + item.length)
}

pub spec fn Stretch.hash_at(self, at: Int) -> u32 { @hashes.get(at) else 0 }

pub fn Stretch.new() -> Stretch {
  claim result.is_ready() and result.items.is_empty() and result.hash_at(0) == 0

  Stretch {}
}

pub fn Stretch.last_hash(self) -> u32 {
  claim if @is_ready() { result == @hash_at(@items.size) }

  @hashes[@size - 1]
}

pub fn Stretch.hash_before(self, run: Run) -> u32 {
  claim result == @hash_at(run.start - 1)

  @hashes[run.start - 1]
}

pub spec fn Stretch.is_rising(self) -> Bool {
  every at in 0..@items.size { @hash_at(at) <= @hash_at(at + 1) }
}

pub proof fn Stretch.has_hashes(self) {
  require @is_ready()
  claim every i, item in @items { @hash_at(i + 1) == item.hash }
}

// Starts on the next stretch of the same file.
pub fn Stretch.clear(edit self) {
  proved require @is_ready()
  claim @is_ready() and @items.is_empty()
  claim @hash_at(0) == (old self).hash_at((old self).items.size)

  @hashes[0] = @last_hash()
  @size = 1
  @runs.clear()
  @items = proof_only([])
}

// Adds the next of a file's records, and the newcomers whose hashes are lower than the last one's.
// Returns how many newcomers that is.
pub fn Stretch.add(edit self, sheet: Sheet, newcomers: [Record]) -> Int {
  require sheet.count > 0
  proved require @is_ready()
  proved require are_in_order(sheet.items()) and are_in_order(forecast_items(newcomers))
  claim @is_ready() and @hash_at(0) == (old self).hash_at(0)
  claim 0 <= result <= newcomers.size
  claim @items == old @items + merged(sheet.items(), forecast_items(newcomers)[..result])
  claim every i, newcomer in newcomers {
    (i < result) == (newcomer.hash < sheet.hashes[sheet.count - 1])
  }

  last_hash = sheet.hashes[sheet.count - 1]
  joining =
    newcomers[..newcomers.find_where(newcomer => newcomer.hash >= last_hash) else newcomers.size]
  prove forecast_items(joining) == forecast_items(newcomers)[..joining.size]
  spec added = merged(sheet.items(), forecast_items(joining))
  spec all = @items + added
  proof counting.merged_keeps_items(sheet.items(), forecast_items(joining))

  (start, end) = (@size, @size + sheet.count + joining.size)
  @make_room(end + lanes + 1)
  @merge(sheet, joining)
  @convert(start, end)
  @size = end
  @items = proof_only(all)
  @add_runs(start, end)
  joining.size
}

fn Stretch.make_room(edit self, size: Size) {
  @hashes.grow_to(size, 0)
  @lengths.grow_to(size, 0)
  @accesses.grow_to(size, 0)
  @key_sizes.grow_to(size, 0)
  @weights.grow_to(size, 0.0)
  @gaps.grow_to(size, 0)
  @inline_bytes.grow_to(size, 0.0)
  @linked_bytes.grow_to(size, 0.0)
  @float_accesses.grow_to(size, 0.0)
}

// Each turn copies a row of today's records, and writes the next newcomer after those that come
// before it. The next turn overwrites whatever wasn't wanted, so there's no branch to mispredict.
simd fn Stretch.merge(edit self, sheet: Sheet, joining: [Record]) {
  spec today = sheet.items()
  spec new = forecast_items(joining)
  proved require sheet.count > 0 and are_in_order(new)
  proved require every newcomer in joining { newcomer.hash < sheet.hashes[sheet.count - 1] }
  claim @is_same_before(old self, @size)
  claim every i, item in merged(today, new) { @has_item(@size + i, item) }

  simd512.enable()
  spec all = merged(today, new)
  var from: Size = 0, joined: Size = 0
  while from < sheet.count {
    invariant joined == joining.size or (joined < joining.size and from < sheet.count)
    invariant every i in 0..min(from, sheet.count) + joined { @has_item(@size + i, all[i]) }

    // In a file that grows many times over, the newcomers come in crowds.
    while joining.get(joined + 3) is some(fourth) and fourth.hash < sheet.hashes[from] {
      invariant @is_same_before(old self, @size)
      invariant joined <= joining.size and has_merged(today, new, from, joined)
      invariant every i in 0..from + joined { @has_item(@size + i, all[i]) }

      @put_newcomer(@size + from + joined, joining[joined])
      joined += 1
    }

    to = @size + from + joined
    @put_row(to, sheet, from)
    newcomer = joining.get(joined) else {
      proof records_are_next(today, new, from, joined, min(lanes, sheet.count - from))
      from += lanes
      continue
    }

    later = masks.bitmask_x16(k => sheet.hashes[from + k] > newcomer.hash)
    spec earlier = later.trailing_zeros()
    prove every k in 0..earlier { sheet.hashes[from + k] <= newcomer.hash }
    proof records_are_next(today, new, from, joined, earlier)
    prove if later != 0 {
      has_merged(today, new, from + earlier, joined + 1)
        and all[from + joined + earlier] == new[joined]
    } by {
      newcomer_is_next(today, new, from + earlier, joined)
    }

    @put_newcomer(to + later.trailing_zeros(), newcomer)
    from += later.trailing_zeros()
    joined += Int(later != 0)
  }
}

inline fn Stretch.put_row(edit self, to: Int, sheet: Sheet, from: Int) {
  claim @is_same_before(old self, to)
  claim 0 <= from and from + lanes <= sheet.hashes.size
  claim every at in to..to + lanes { @has_item(at, sheet.item(from + at - to)) }

  @hashes[to..to + lanes].copy_from(sheet.hashes[from..from + lanes])
  @lengths[to..to + lanes].copy_from(sheet.lengths[from..from + lanes])
  @accesses[to..to + lanes].copy_from(sheet.accesses[from..from + lanes])
  @key_sizes[to..to + lanes].copy_from(sheet.key_sizes[from..from + lanes])
  @weights[to..to + lanes].copy_from([F32(1); lanes])
}

inline fn Stretch.put_newcomer(edit self, at: Int, newcomer: Record) {
  claim @is_same_before(old self, at) and @has_item(at, newcomer.forecast_item())

  @hashes[at] = newcomer.hash
  @lengths[at] = newcomer.length
  @accesses[at] = 0
  @key_sizes[at] = newcomer.key_size
  @weights[at] = 0.0
}

simd fn Stretch.convert(edit self, start: Size, end: Size) {
  claim every at in start..end { @is_converted(at) }
  claim every at in 0..start {
    if (old self).is_converted(at) { @is_converted(at) }
  }

  simd512.enable()
  size = end - start
  (hashes, before) = (@hashes[start..][..size], @hashes[start - 1..][..size])
  (lengths, key_sizes) = (@lengths[start..][..size], @key_sizes[start..][..size])
  accesses = @accesses[start..][..size]
  edit gaps = @gaps[start..][..size]
  edit inline_bytes = @inline_bytes[start..][..size]
  edit linked_bytes = @linked_bytes[start..][..size]
  edit float_accesses = @float_accesses[start..][..size]
  for i in 0..size {
    head = F32(key_sizes[i]) + F32(entry_header_bytes)
    gaps[i] = hashes[i] -% before[i]
    inline_bytes[i] = head + F32(lengths[i])
    linked_bytes[i] = head + F32(link_bytes)
    float_accesses[i] = F32(accesses[i])
  }
}

// Halves the steps until each part is light enough, or too heavy to be worth it.
fn Stretch.add_runs(edit self, start: Size, end: Size) {
  proved require 1 <= start <= end <= @items.size + 1 and are_runs_to(@runs, @items, start)
  proved require every i in start - 1..end - 1 {
    @has_item(i + 1, @items[i]) and @items[i].is_valid()
  }

  claim are_runs_to(@runs, @items, end)
  claim identical(self, Stretch { ..old self, runs: @runs })

  load = load_of(
    @lengths[start..end],
    @key_sizes[start..end],
    @accesses[start..end],
    proof_only(@items[start - 1..end - 1]),
  )
  if load <= max_load or load / (end - start) > max_load / 8 {
    @runs.push(Run { start, end, load })
    return
  }

  @add_runs(start, (start + end) / 2)
  @add_runs((start + end) / 2, end)
}

simd fn load_of(
  lengths: [u32],
  key_sizes: [u32],
  accesses: [u32],
  items: ProofOnly<List<Item>>,
) -> Int {
  require key_sizes.size == lengths.size, accesses.size == lengths.size, lengths.size < 1 << 32
  proved require items.size == lengths.size and every i, item in items {
    item.is_valid() and item.length == lengths[i] and item.key_size == key_sizes[i]
  }

  claim result >= most_bytes(items)

  simd512.enable()
  var load: u64 = 0
  for i in 0..lengths.size {
    invariant most_bytes(items[..i]) <= load + (entry_header_bytes + link_bytes) * i
      and load <= i << 32

    load +%= u64(lengths[i] +% key_sizes[i] +% min(accesses[i], max_load_of_accesses))
  }

  Int(load) + (entry_header_bytes + link_bytes) * lengths.size
}

// `gap` is how far the hash is above the one before. `weight` is 1 for one of today's records, and
// 0 for one that's forecast. A float is rounded if it's over 2^24.
pub data Step {
  hash: u32,
  gap: u32,
  length: u32,
  inline_bytes: F32,
  linked_bytes: F32,
  weight: F32,
  accesses: F32,
}

pub spec fn Stretch.step_at(self, at: Int) -> Step {
  item = @items.get(at - 1) else Item { hash: 0, length: 0, accesses: 0, key_size: 0 }
  step_for(item, @hash_at(at - 1))
}

pub spec fn step_for(item: Item, hash_before: u32) -> Step {
  head = F32(item.key_size) + F32(entry_header_bytes)
  Step {
    hash: item.hash,
    gap: item.hash -% hash_before,
    length: item.length,
    inline_bytes: head + F32(item.length),
    linked_bytes: head + F32(link_bytes),
    weight: if item.is_new { 0.0 } else { 1.0 },
    accesses: F32(item.accesses),
  }
}

// One run's part of each column.
pub type Steps {
  hashes: [u32],
  gaps: [u32],
  lengths: [u32],
  inline_bytes: [F32],
  linked_bytes: [F32],
  weights: [F32],
  accesses: [F32],
}

pub inline fn Stretch.steps_of(self, run: Run) -> Steps {
  (start, size) = (run.start, run.end - run.start)
  Steps {
    hashes: @hashes[start..][..size],
    gaps: @gaps[start..][..size],
    lengths: @lengths[start..][..size],
    inline_bytes: @inline_bytes[start..][..size],
    linked_bytes: @linked_bytes[start..][..size],
    weights: @weights[start..][..size],
    accesses: @float_accesses[start..][..size],
  }
}

pub inline fn Steps.get(self, at: Int) -> Step {
  Step {
    hash: @hashes[at],
    gap: @gaps[at],
    length: @lengths[at],
    inline_bytes: @inline_bytes[at],
    linked_bytes: @linked_bytes[at],
    weight: @weights[at],
    accesses: @accesses[at],
  }
}

pub inline fn Stretch.item_at(self, at: Int) -> Item {
  claim if @is_ready() and 1 <= at <= @items.size { result == @items[at - 1] }

  Item {
    hash: @hashes[at],
    length: @lengths[at],
    accesses: @accesses[at],
    key_size: @key_sizes[at],
    is_new: @weights[at] == 0.0,
  }
}
