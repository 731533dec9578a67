// The knapsack's partial choices, and how they're extended by one more file.
//
// Most extensions would be dropped for their low ceilings, so they aren't made. A choice that beats
// another never has a lower ceiling. So it's enough to make the extensions a band of ceilings at a
// time, from the highest down, until more are unbeaten than there's room for.
import sorted/numbers
import ./offer { Offer, picked }
import ./prices { Budget, Ceilings, lanes, pair_count }
import ./screen { Screen }
import ./stairs

// Keep at most `width` choices that are within the budget and might save `to_beat`.
pub data Goal { budget: Budget, ceilings: read Ceilings, to_beat: F64, width: Int }

// How a choice came from the one at `parent` in the beam before. Option 0 is to take no offer.
pub type Step { pub readonly parent: u32, option: u32 }

pub fn Step.pick(self) -> Int? {
  if @option == 0 { none } else { Int(@option) - 1 }
}

// A choice for the files so far, and the pair of prices that gave its ceiling.
type Partial { total: Offer, ceiling: F64, pair: Int }

pub type Beam {
  partials: List<Partial>,  // from the greatest saving down
  turn: Int = 0,            // how many files they cover
  was_cut: Bool = false,    // whether the last turn dropped any for want of room
  pub readonly highest_dropped: F64 = 0.0,
}

pub spec fn Beam.totals(self) -> [Offer] {
  claim result.size == @partials.size
    and every i, partial in @partials { result[i] == partial.total }

  @partials.map(partial => partial.total)
}

// Whether this step leads from one of the totals before to this one.
pub spec fn Step.leads_to(self, total: Offer, before: [Offer], offers: [Offer]) -> Bool {
  before.get(@parent) is some(parent) and total.is_sum_of(parent, picked(offers, @pick()))
}

pub fn Beam.new(goal: Goal) -> Beam {
  claim result.totals() == [Offer {}]

  (time, bytes) = (F64(goal.budget.time), F64(goal.budget.bytes))
  (ceilings, pairs) = goal.ceilings.of_rest(0, [time; lanes], [bytes; lanes])
  Beam { partials: [Partial { total: Offer {}, ceiling: ceilings[0], pair: pairs[0] }] }
}

// Returns the position and the saving of the choice that saves the most.
pub fn Beam.best(self) -> (Int, i128)? {
  claim if result is some((at, saving)) { @totals().get(at)?.saving == saving }

  saving = (try @partials.first()).total.saving
  var best = 0
  for i, partial in @partials {
    if partial.total.saving == saving and @is_preferred(i, best) { best = i }
  }

  (best, saving)
}

// Settles a tie between two choices, or their extensions.
fn Beam.is_preferred(self, a: Int, b: Int) -> Bool {
  (first, second) = (@partials[a].ceiling, @partials[b].ceiling)
  if @was_cut and first != second { first > second } else { a < b }
}

// Extends each choice by each of the next file's offers, and by none, and keeps the best. Returns
// how each of those came about.
pub fn Beam.extend(edit self, offers: [Offer], goal: Goal) -> List<Step> {
  claim result.size == @totals().size and every i, total in @totals() {
    goal.budget.covers(total) and result[i].leads_to(total, (old self).totals(), offers)
  }

  if @partials.is_empty() { return [] }
  var turn = Turn.new(self, offers, goal)
  estimates = turn.sample_ceilings()
  var next = List<Partial>(), ceilings = List<F64>(), wanted = goal.width * 3 / 2
  loop {
    invariant turn.is_of(self, offers, goal)

    floor = estimates.get(estimates.size - 1 - wanted / turn.sample_step()) else goal.to_beat
    wanted *= 2
    screen = turn.screen()
    turn.add_band(floor)
    if screen is some(unbeaten) { turn.drop_screened(unbeaten) }
    turn.drop_beaten()
    if turn.codes.size <= goal.width and floor != goal.to_beat { continue }

    next = turn.partials()
    ceilings = ceilings_from(next, floor)
    if ceilings.size > goal.width or floor == goal.to_beat { break }
  }

  is_cut = ceilings.size > goal.width
  var lowest = goal.to_beat, ties_to_keep = goal.width
  if is_cut {
    numbers.sort_floats(edit ceilings)
    lowest = ceilings[ceilings.size - 1 - goal.width]
    ties_to_keep -= ceilings.size - ceilings.partition_point(ceiling => ceiling <= lowest)
  }

  spec made = next
  var steps = List.filled(next.size, Step { parent: 0, option: 0 }), count = 0
  for i in 0..next.size {
    invariant 0 <= count <= i and steps.size == made.size and next.size == made.size
    invariant every j in i..next.size { next[j].total == made[j].total }
    invariant every j in 0..count {
      goal.budget.covers(next[j].total) and steps[j].leads_to(next[j].total, @totals(), offers)
    }

    partial = next[i]
    is_tie = (partial.ceiling == lowest) & (ties_to_keep > 0)
    ties_to_keep -= Int(is_tie)
    steps[count] = turn.coding.step_of(turn.codes[i])
    is_kept = (partial.ceiling > lowest) | is_tie
    next[count] = partial
    count += Int(is_kept)
  }

  next.truncate(count)
  steps.truncate(count)
  if is_cut { @highest_dropped = max(@highest_dropped, lowest) }
  @partials = next
  @was_cut = is_cut
  @turn += 1
  steps
}

fn ceilings_from(partials: [Partial], floor: F64) -> List<F64> {
  var ceilings = List.filled(partials.size, 0.0), count = 0
  for partial in partials {
    ceilings[count] = partial.ceiling
    count += Int(partial.ceiling >= floor)
  }

  ceilings.truncate(count)
  ceilings
}

// An extension is coded as one number, which is the sum of its parent's code and its option's. From
// the top, that holds how far it falls short of the greatest saving, its parent, and its option. So
// sorting the codes sorts the extensions by their savings. If the shortfalls are too large for
// their bits, they're left out, and every comparison is a tie that's settled the slow way.
type Coding { option_bits: Bits, step_bits: Bits, has_savings: Bool }
type Bits = Int where 0 <= it < 64

fn Coding.code(self, shortfall: i128, parent: Int, option: Int) -> u64 {
  top = if @has_savings { u64(shortfall) } else { 0 }
  (top << @step_bits) | (u64(parent) << @option_bits) | u64(option)
}

inline fn Coding.step_of(self, code: u64) -> Step {
  step = code & ((u64(1) << @step_bits) - 1)
  Step { parent: u32(step >> @option_bits), option: u32(step & ((u64(1) << @option_bits) - 1)) }
}

// The options for choices whose ceilings are at one pair of prices, from the least loss of ceiling
// up. It ends with a row of infinite losses.
type Menu { losses: List<F64>, codes: List<u64> }

// The extensions of a beam by one file, as far as they've been made.
type Turn {
  beam: read Beam,
  goal: Goal,
  options: List<Offer>,
  coding: Coding,
  menus: List<Menu>,  // for each pair of prices
  taken: List<u32>,   // how far each choice has gone down its menu
  codes: List<u64> = [],
}

spec fn Turn.is_of(self, beam: Beam, offers: [Offer], goal: Goal) -> Bool {
  identical(@beam, beam) and identical(@goal, goal) and @options == [Offer {}] + offers
}

spec fn Turn.adds_up(self, code: u64, total: Offer) -> Bool {
  step = @coding.step_of(code)
  @beam.partials.get(step.parent) is some(parent)
    and @options.get(step.option) is some(option)
    and total.is_sum_of(parent.total, option)
}

spec fn Turn.fits(self, code: u64) -> Bool {
  step = @coding.step_of(code)
  @beam.partials.get(step.parent) is some(parent)
    and @options.get(step.option) is some(option)
    and parent.total.time + option.time <= @goal.budget.time
    and parent.total.bytes + option.bytes <= @goal.budget.bytes
}

fn Turn.new(beam: Beam, offers: [Offer], goal: Goal) -> Turn {
  claim result.is_of(beam, offers, goal)

  var options: List<Offer> = [Offer {}]
  options.extend(offers)
  most = options.map(option => option.saving).max() else 0
  parents = beam.partials
  spread = parents[0].total.saving - parents[parents.size - 1].total.saving + most
  option_bits = offers.size.bit_width()
  step_bits = option_bits + parents.size.bit_width()
  coding = Coding { option_bits, step_bits, has_savings: spread < i128(1) << (64 - step_bits) }

  var highest = [-F64.infinity(); pair_count]
  for parent in parents {
    if parent.ceiling > highest[parent.pair] { highest[parent.pair] = parent.ceiling }
  }

  menus = List.filled_by(pair_count, pair => {
    var menu = Menu { losses: [], codes: [] }, worthwhile = List<(F64, u64)>()
    if highest[pair] == -F64.infinity() { return menu }
    for number, option in options {
      loss = goal.ceilings.least_loss(beam.turn, pair, option)
      if highest[pair] - loss >= goal.to_beat {
        worthwhile.push((loss, coding.code(most - option.saving, 0, number)))
      }
    }

    worthwhile.sort_by(option => option.0)
    worthwhile.grow_by(lanes, (F64.infinity(), 0))
    Menu { losses: worthwhile.map(option => option.0), codes: worthwhile.map(option => option.1) }
  })

  Turn { beam, goal, options, coding, menus, taken: List.filled(parents.size, 0) }
}

fn Turn.sample_step(self) -> Int { @beam.partials.size / 32 + 1 }

// Returns about what ceilings a sample of the extensions would have, in rising order.
fn Turn.sample_ceilings(self) -> List<F64> {
  var estimates = List<F64>()
  for i in 0..@beam.partials.size by @sample_step() {
    parent = @beam.partials[i]
    for loss in @menus[parent.pair].losses {
      if parent.ceiling - loss < @goal.to_beat { break }
      estimates.push(parent.ceiling - loss)
    }
  }

  numbers.sort_floats(edit estimates)
  estimates
}

// Adds the extensions that haven't been made yet, and whose ceilings could reach `floor`.
simd fn Turn.add_band(edit self, floor: F64) {
  most = @beam.partials[0].total.saving
  var size = @codes.size
  for i, parent in @beam.partials {
    menu = @menus[parent.pair]
    code = @coding.code(most - parent.total.saving, i, 0)
    var at = Int(@taken[i])
    loop {
      if @codes.size < size + lanes { @codes.grow_to(size + 128 * lanes, 0) }
      losses = menu.losses[at..at + lanes]
      codes = menu.codes[at..at + lanes]
      var row = [u64(0); lanes], reached: u32 = 0
      for k in 0..lanes {
        reached |= if parent.ceiling - losses[k] >= floor { u32(1) << k } else { 0 }
      }

      for k in 0..lanes { row[k] = code +% codes[k] }
      @codes[size..size + lanes].copy_from(row)
      count = reached.count_ones()
      size += count
      at += count
      if count < lanes { break }
    }

    @taken[i] = u32(at)
  }

  @codes.truncate(size)
}

inline fn Turn.total_of(self, step: Step) -> Offer {
  (parent, option) = (@beam.partials[step.parent].total, @options[step.option])
  Offer {
    time: parent.time + option.time,
    bytes: parent.bytes + option.bytes,
    saving: parent.saving + option.saving,
  }
}

inline fn Turn.cost_of(self, code: u64) -> (Int, Int) {
  step = @coding.step_of(code)
  (parent, option) = (@beam.partials[step.parent].total, @options[step.option])
  (parent.time + option.time, parent.bytes + option.bytes)
}

// Returns a screen of the extensions so far, which have to be sorted.
fn Turn.screen(self) -> Screen? {
  costs = @codes.map(code => @cost_of(code))
  shortfalls = @codes.map(code => code >> @coding.step_bits)
  Screen.of(shortfalls, costs.map(cost => cost.0), costs.map(cost => cost.1))
}

// Most of a later band is beaten by the ones before, and this saves sorting it.
fn Turn.drop_screened(edit self, screen: Screen) {
  var codes = @codes.take(), count = 0
  for i in 0..codes.size {
    code = codes[i]
    (time, bytes) = @cost_of(code)
    codes[count] = code
    is_over = (time > @goal.budget.time) | (bytes > @goal.budget.bytes)
    count += Int(not (is_over | screen.beats(code >> @coding.step_bits, time, bytes)))
  }

  codes.truncate(count)
  @codes = codes
}

// Sorts the extensions from the greatest saving down, and drops any that's over the budget or that
// another beats.
fn Turn.drop_beaten(edit self) {
  claim every code in @codes { @fits(code) }

  var codes = @codes.take()
  @sort(edit codes)
  var times = List.filled(codes.size, 0), bytes = List.filled(codes.size, 0), count = 0
  for i in 0..codes.size {
    invariant 0 <= count <= i and every j in 0..count { @fits(codes[j]) }

    (time, size) = @cost_of(codes[i])
    codes[count] = codes[i]
    times[count] = time
    bytes[count] = size
    count += Int((time <= @goal.budget.time) & (size <= @goal.budget.bytes))
  }

  @codes = stairs.admitted(times[..count], bytes[..count]).map(at => codes[at])
}

fn Turn.sort(self, edit codes: [u64]) {
  numbers.sort_u64s(edit codes)
  bits = @coding.step_bits
  var end = 1
  while end < codes.size {
    start = end - 1
    while end < codes.size and codes[end] >> bits == codes[start] >> bits { end += 1 }
    if end - start == 2 {
      if @comes_before(codes[start + 1], codes[start]) { codes.swap(start, start + 1) }
    } else if end - start > 2 {
      codes[start..end].sort_with((a, b) => @comes_before(a, b))
    }

    end += 1
  }
}

fn Turn.comes_before(self, a: u64, b: u64) -> Bool {
  (first, second) = (@coding.step_of(a), @coding.step_of(b))
  if @total_of(first) != @total_of(second) {
    return offer.comes_before(@total_of(first), @total_of(second))
  }

  if first.parent == second.parent { return first.option < second.option }
  @beam.is_preferred(first.parent, second.parent)
}

// Returns the extensions as choices, with their ceilings.
fn Turn.partials(self) -> List<Partial> {
  claim result.size == @codes.size and every i, code in @codes { @adds_up(code, result[i].total) }

  var partials = @codes.map(code => {
    Partial { total: @total_of(@coding.step_of(code)), ceiling: 0.0, pair: 0 }
  })

  for start in 0..partials.size by lanes {
    edit row = partials[start..min(start + lanes, partials.size)]
    var time = [0.0; lanes], bytes = [0.0; lanes]
    for k, partial in row {
      time[k] = F64(@goal.budget.time - partial.total.time)
      bytes[k] = F64(@goal.budget.bytes - partial.total.bytes)
    }

    (rests, pairs) = @goal.ceilings.of_rest(@beam.turn + 1, time, bytes)
    for k in 0..row.size {
      row[k].ceiling = F64(row[k].total.saving) + rests[k]
      row[k].pair = pairs[k]
    }
  }

  partials
}
