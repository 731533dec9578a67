// The knapsack's partial choices, and how they're extended by one more file.
//
// Most extensions would be dropped for their low ceilings, so they aren't made. A choice that beats
// another never has a lower ceiling. So it's enough to make the extensions a band of ceilings at a
// time, from the highest down, until more are unbeaten than there's room for.
part proofs/beam

import sorted/numbers
import ./budget { Budget }
import ./choices { best_from, most_saved, options_of }
import ./offer { Offer, picked }
import ./prices { Ceilings, Pair, lanes, pair_count }
import ./screen { Screen }
import ./stairs

// Keep at most `width` choices that are within the budget and might save `to_beat`.
pub data Goal {
  budget: Budget,
  ceilings: read Ceilings,
  to_beat: F64,
  width: Int,
  files: ProofOnly<List<List<Offer>>>,
}

pub spec fn Goal.best(self) -> Int { most_saved(@files, 0, @budget.time, @budget.bytes) }

pub spec fn Goal.target(self) -> F64 { prices.above(@best()) }

// Whether its ceilings are true, and the best choice is one that it's looking for.
pub spec fn Goal.is_sound(self) -> Bool {
  @ceilings.are_for(@files, @budget) and @to_beat <= @target()
}

// How a choice came from the one at `parent` in the beam before. Option 0 is to take no offer.
pub type Step { pub readonly parent: u32, option: u32 }

pub fn Step.pick(self) -> Int? {
  if @option == 0 { none } else { Int(@option) - 1 }
}

// Whether this step leads from one of the totals before to this one.
pub spec fn Step.leads_to(self, total: Offer, before: [Offer], offers: [Offer]) -> Bool {
  before.get(@parent) is some(parent) and total.is_sum_of(parent, picked(offers, @pick()))
}

// A choice for the files so far, and the pair of prices that gave its ceiling.
type Partial { total: Offer, ceiling: F64, pair: Int }

pub type Beam {
  partials: List<Partial>,     // from the greatest saving down
  pub readonly turn: Int = 0,  // how many files they cover
  was_cut: Bool = false,       // whether the last turn dropped any for want of room
  pub readonly highest_dropped: F64 = 0.0,
}

pub spec fn Beam.totals(self) -> [Offer] {
  claim result.size == @partials.size
    and every i, partial in @partials { result[i] == partial.total }

  @partials.map(partial => partial.total)
}

// Whether one of its choices can still become the best one, or else it has owned up to that much.
pub spec fn Beam.accounts_for(self, goal: Goal) -> Bool {
  0.0 <= @highest_dropped <= 1e21
    and (every partial in @partials { partial.is_priced(goal, @turn) })
    and (goal.target() <= @highest_dropped
      or any total in @totals() { can_win(total, goal, @turn) })
}

pub spec fn can_win(total: Offer, goal: Goal, turn: Int) -> Bool {
  best_from(goal.files, turn, total, goal.budget) >= goal.best()
}

pub fn Beam.new(goal: Goal) -> Beam {
  claim result.totals() == [Offer {}] and result.turn == 0
  claim if goal.is_sound() { result.accounts_for(goal) }

  var partials: List<Partial> = [Partial { total: Offer {}, ceiling: 0.0, pair: 0 }]
  set_ceilings(edit partials, goal, 0)
  Beam { partials }
}

// Returns the position and the saving of the choice that saves the most.
pub fn Beam.best(self) -> (Int, i128)? {
  claim if result is some((at, saving)) { @totals().get(at)?.saving == saving }
  claim every total in @totals() { result is some((_, saving)) and total.saving <= saving }

  var best = 0, saving = (try @partials.first()).total.saving
  for i, partial in @partials {
    own = partial.total.saving
    if own > saving or (own == saving and @is_preferred(i, best)) { (best, saving) = (i, own) }
  }

  (best, saving)
}

// Settles a tie between two choices, or their extensions.
fn Beam.is_preferred(self, a: Int, b: Int) -> Bool {
  (first, second) = (@partials[a].ceiling, @partials[b].ceiling)
  if @was_cut and first != second { first > second } else { a < b }
}

// Extends each choice by each of the next file's offers, and by none, and keeps the best. Returns
// how each of those came about.
pub fn Beam.extend(edit self, offers: [Offer], goal: Goal) -> List<Step> {
  claim @turn == old @turn + 1
  claim result.size == @totals().size and every i, total in @totals() {
    goal.budget.covers(total) and result[i].leads_to(total, (old self).totals(), offers)
  }

  claim if goal.is_sound()
      and goal.files.get(old @turn) == offers
      and (old self).accounts_for(goal) {
    @accounts_for(goal)
  }

  if @partials.is_empty() {
    @turn += 1
    return []
  }

  var turn = Turn.new(self, offers, goal)
  (next, ceilings, floor) = turn.add_bands()
  spec is_sound = turn.is_sound()
  proof are_extensions(turn, next, offers)

  is_cut = ceilings.size > goal.width
  (lowest, ties_to_keep) = if is_cut {
    cut_of(ceilings, goal.width)
  } else {
    (goal.to_beat, next.size)
  }

  prove if is_sound and is_cut { floor <= lowest <= 1e21 }
  (kept, steps) = turn.keep_highest(next, lowest, ties_to_keep)
  prove if is_sound and turn.has_a_start() {
    (is_cut and goal.target() <= lowest)
      or any partial in kept { can_win(partial.total, goal, @turn + 1) }
  }

  if is_cut and lowest > @highest_dropped { @highest_dropped = lowest }
  @partials = kept
  @was_cut = is_cut
  @turn += 1
  steps
}

fn ceilings_from(partials: [Partial], floor: F64) -> List<F64> {
  claim every ceiling in result {
    ceiling >= floor and any partial in partials { identical(partial.ceiling, ceiling) }
  }

  var ceilings = List.filled(partials.size, 0.0), count = 0
  for partial in partials {
    ceilings[count] = partial.ceiling
    count += Int(partial.ceiling >= floor)
  }

  ceilings.truncate(count)
  ceilings
}

// Returns the highest ceiling that there's no room for, and how many that equal it there's room
// for.
fn cut_of(take ceilings: List<F64>, width: Int) -> (F64, Int) {
  claim any ceiling in old ceilings { identical(ceiling, result.0) }

  numbers.sort_floats(edit ceilings)
  lowest = ceilings[ceilings.size - 1 - width]
  (lowest, width - (ceilings.size - ceilings.partition_point(ceiling => ceiling <= lowest)))
}

// Works out the ceilings of some choices for the first `turn` files.
fn set_ceilings(edit partials: [Partial], goal: Goal, turn: Int) {
  claim every i, partial in partials {
    partial.total == (old partials)[i].total and partial.has_ceiling(goal, turn)
  }

  for row in 0..partials.size.ceil_div(lanes) {
    (start, end) = (row * lanes, min((row + 1) * lanes, partials.size))
    var time = [0.0; lanes], bytes = [0.0; lanes]
    for i in start..end {
      time[i - start] = F64(goal.budget.time - partials[i].total.time)
      bytes[i - start] = F64(goal.budget.bytes - partials[i].total.bytes)
    }

    (rests, pairs) = goal.ceilings.of_rest(turn, time, bytes)
    for i in start..end {
      partials[i].ceiling = F64(partials[i].total.saving) + rests[i - start]
      partials[i].pair = pairs[i - start]
    }
  }
}

// An extension is coded as one number, which is the sum of its parent's code and its option's. From
// the top, that holds how far it falls short of the greatest saving, its parent, and its option. So
// sorting the codes sorts the extensions by their savings. If the shortfalls are too large for
// their bits, they're left out, and every comparison is a tie that's settled the slow way.
type Coding { option_bits: Bits, step_bits: Bits, has_savings: Bool }
type Bits = Int where 0 <= it < 64

inline fn Coding.top(self, shortfall: i128) -> u64 {
  if @has_savings { u64(shortfall) } else { 0 }
}

fn Coding.code(self, shortfall: i128, parent: Int, option: Int) -> u64 {
  claim if @has_room(parent, option) {
    @parent_of(result) == parent and @option_of(result) == option
  }

  top = @top(shortfall)
  prove if @has_room(parent, option) {
    @parent_of((top <<% @step_bits) | (u64(parent) <<% @option_bits) | u64(option)) == parent
      and @option_of((top <<% @step_bits) | (u64(parent) <<% @option_bits) | u64(option)) == option
  } by {
    decodes(self, top, u64(parent), u64(option))
  }

  (top << @step_bits) | (u64(parent) << @option_bits) | u64(option)
}

inline fn Coding.step_of(self, code: u64) -> Step {
  claim result.parent == @parent_of(code) and result.option == @option_of(code)

  step = code & ((u64(1) << @step_bits) - 1)
  Step { parent: u32(step >> @option_bits), option: u32(step & ((u64(1) << @option_bits) - 1)) }
}

// The options for choices whose ceilings are at one pair of prices, from the least loss of ceiling
// up. It ends with a row of infinite losses.
type Menu { losses: List<F64>, codes: List<u64> }

// Leaves out any option that would take even the highest ceiling below what's to be beaten.
fn Menu.new(
  options: [Offer],
  coding: Coding,
  most: i128,
  goal: Goal,
  turn: Int,
  pair: Pair,
  highest: F64,
) -> Menu {
  claim result.lists(options, coding, goal, turn, pair, highest)

  spec are_finite = every option in options {
    -1e22 <= goal.ceilings.loss(turn, pair, option) <= 1e22
  }

  var worthwhile = List<(F64, u64)>()
  for number, option in options {
    invariant if are_finite {
      every entry in worthwhile { -1e22 <= entry.0 <= 1e22 }
    }

    invariant every done in 0..number {
      loss = goal.ceilings.loss(turn, pair, options[done])
      if highest - loss >= goal.to_beat and coding.has_room(0, done) {
        any entry in worthwhile { identical(entry.0, loss) and coding.is_option(entry.1, done) }
      }
    }

    loss = goal.ceilings.least_loss(turn, pair, option)
    if highest - loss >= goal.to_beat {
      worthwhile.push((loss, coding.code(most - option.saving, 0, number)))
    }
  }

  worthwhile.sort_by(option => option.0)
  spec sorted = worthwhile
  prove if are_finite {
    every j in 0..sorted.size {
      every i in 0..=j { -1e22 <= sorted[i].0 <= sorted[j].0 }
    }
  }

  worthwhile.grow_by(lanes, (F64.infinity(), 0))
  menu = Menu {
    losses: worthwhile.map(option => option.0),
    codes: worthwhile.map(option => option.1),
  }

  prove every at, entry in sorted {
    every number in 0..options.size {
      if are_finite and coding.is_option(entry.1, number) { menu.has(at, number, entry.0, coding) }
    }
  }

  menu
}

// The extensions of a beam by one file, as far as they've been made.
type Turn {
  beam: read Beam,
  goal: Goal,
  options: List<Offer>,
  most: i128,  // that an option saves
  coding: Coding,
  menus: List<Menu>,  // for each pair of prices
  taken: List<u32>,   // how far each choice has gone down its menu
  codes: List<u64> = [],
}

fn Turn.new(beam: Beam, offers: [Offer], goal: Goal) -> Turn {
  claim identical(result.beam, beam)
    and identical(result.goal, goal)
    and result.options == options_of(offers)
  claim result.is_fresh()
  claim if result.is_sound() and (any total in beam.totals() { can_win(total, goal, beam.turn) }) {
    result.has_a_start()
  }

  var options: List<Offer> = [Offer {}]
  options.extend(offers)
  most = options.map(option => option.saving).max() else 0
  parents = beam.partials
  spread = parents[0].total.saving - parents[parents.size - 1].total.saving + most
  option_bits = offers.size.bit_width()
  step_bits = option_bits + parents.size.bit_width()
  coding = Coding { option_bits, step_bits, has_savings: spread < i128(1) << (64 - step_bits) }

  highest = highest_ceilings(parents)
  var menus = List<Menu>()
  for pair in 0..pair_count {
    invariant menus.size == pair
    invariant every done in 0..pair {
      highest[done] < 0.0
        or menus[done].lists(options, coding, goal, beam.turn, done, highest[done])
    }

    if highest[pair] < 0.0 {
      menus.push(Menu { losses: [], codes: [] })
    } else {
      menus.push(Menu.new(options, coding, most, goal, beam.turn, pair, highest[pair]))
    }
  }

  turn = Turn { beam, goal, options, most, coding, menus, taken: List.filled(parents.size, 0) }
  prove every i, parent in parents {
    if turn.is_sound() and can_win(parent.total, goal, beam.turn) { turn.has_a_start() }
  } by {
    is_priced_within(parent, goal, beam.turn)
    prove every one in parents { one.ceiling <= 1e21 } by { is_priced_within(one, goal, beam.turn) }
    winner_is_listed(turn, i, highest[parent.pair])
  }

  turn
}

// Returns the highest ceiling at each pair of prices, or -1 if there's none.
fn highest_ceilings(partials: [Partial]) -> [F64; pair_count] {
  claim every partial in partials {
    0 <= partial.pair < pair_count and not (partial.ceiling > result[partial.pair])
  }

  claim every ceiling in result { ceiling >= -1.0 }
  claim if every partial in partials { partial.ceiling <= 1e21 } {
    every ceiling in result { ceiling <= 1e21 }
  }

  var highest = [-1.0; pair_count]
  for partial in partials {
    if partial.ceiling > highest[partial.pair] { highest[partial.pair] = partial.ceiling }
  }

  highest
}

// Adds bands until more extensions are unbeaten than there's room for, or none is left. Returns the
// unbeaten ones, the ceilings of those that are in the bands, and the floor of the last band.
fn Turn.add_bands(edit self) -> (List<Partial>, List<F64>, F64) {
  proved require @is_fresh()
  claim @has_made(result.0) and @is_like(old self)
  claim result.1.size > @goal.width or result.2 == @goal.to_beat
  claim every ceiling in result.1 {
    ceiling >= result.2 and any partial in result.0 { identical(partial.ceiling, ceiling) }
  }

  claim if @is_sound() and @has_a_start() and result.2 <= @goal.target() { @has_a_winner() }

  estimates = @sample_ceilings()
  var wanted = @goal.width * 3 / 2
  loop {
    invariant if @is_sound() { @has_a_winner() or @has_taken_no_winner() }

    floor = estimates.get(estimates.size - 1 - wanted / @sample_step()) else @goal.to_beat
    wanted *= 2
    spec before = self
    unbeaten = @codes.size
    @add_band(floor)
    proof band_has_winners(before, self, floor)
    @drop_screened(unbeaten)
    @drop_beaten()
    if @codes.size <= @goal.width and floor != @goal.to_beat { continue }

    next = @partials()
    ceilings = ceilings_from(next, floor)
    if ceilings.size > @goal.width or floor == @goal.to_beat { return (next, ceilings, floor) }
  }
}

// Returns the extensions whose ceilings are above `lowest`, and the first few that equal it, with
// how each came about.
fn Turn.keep_highest(
  self,
  take next: List<Partial>,
  lowest: F64,
  ties_to_keep: Int,
) -> (List<Partial>, List<Step>) {
  claim result.0.size == result.1.size and every j, partial in result.0 {
    any i, made in old next { identical(partial, made) and @is_step(result.1[j], i) }
  }

  claim every made in old next {
    if made.ceiling > lowest or (made.ceiling == lowest and ties_to_keep >= (old next).size) {
      any partial in result.0 { identical(partial, made) }
    }
  }

  var steps = List.filled(next.size, Step { parent: 0, option: 0 })
  var count = 0
  var ties_left = ties_to_keep
  for i in 0..next.size {
    invariant 0 <= count <= i
      and steps.size == next.size == (old next).size
      and ties_left >= ties_to_keep - i

    partial = next[i]
    is_tie = (partial.ceiling == lowest) & (ties_left > 0)
    ties_left -= Int(is_tie)
    steps[count] = @coding.step_of(@codes[i])
    is_kept = (partial.ceiling > lowest) | is_tie
    next[count] = partial
    count += Int(is_kept)
  }

  next.truncate(count)
  steps.truncate(count)
  (next, steps)
}

fn Turn.sample_step(self) -> Int { @beam.partials.size / 32 + 1 }

// Returns about what ceilings a sample of the extensions would have, in rising order.
fn Turn.sample_ceilings(self) -> List<F64> {
  var estimates = List<F64>()
  for i in 0..@beam.partials.size by @sample_step() {
    parent = @beam.partials[i]
    for loss in @menus[parent.pair].losses {
      if parent.ceiling - loss < @goal.to_beat { break }
      estimates.push(parent.ceiling - loss)
    }
  }

  numbers.sort_floats(edit estimates)
  estimates
}

// Adds the extensions that haven't been made yet, and whose ceilings could reach `floor`.
simd fn Turn.add_band(edit self, floor: F64) {
  claim @is_like(old self) and (old @codes).is_prefix_of(@codes)
  claim every i in 0..@beam.partials.size { @has_taken(i, (old self).taken_by(i), floor, @codes) }

  most = @beam.partials[0].total.saving
  var size = @codes.size
  for i, parent in @beam.partials {
    invariant every later in i..@beam.partials.size {
      @taken_by(later) == (old self).taken_by(later)
    }

    invariant every done in 0..i {
      @has_taken(done, (old self).taken_by(done), floor, @codes[..size])
    }

    menu = @menus[parent.pair]
    code = @coding.code(most - parent.total.saving, i, 0)
    spec (before, from) = (@codes[..size], @taken_by(i))
    (end, at) = menu.add_options(Int(@taken[i]), parent.ceiling, floor, code, edit @codes, size)
    size = end
    @taken[i] = u32(at)
    prove every j in from..at {
      if @coding.has_room(i, 0) and @coding.parent_of(menu.codes[j]) == 0 {
        @coding.is_step(@codes[..size][before.size + j - from], i, @coding.option_of(menu.codes[j]))
      }
    } by {
      adds_codes(@coding, code, menu.codes[j])
    }

    prove every code_before in before { @codes[..size].has(code_before) }
  }

  @codes.truncate(size)
}

// Adds a parent's code to each of the options from `from` on that leave its ceiling as high as the
// floor. They go after the first `size` codes. Returns the new size, and where it stopped.
inline fn Menu.add_options(
  self,
  from: Size,
  ceiling: F64,
  floor: F64,
  code: u64,
  edit codes: List<u64>,
  size: Size,
) -> (Size, Size) {
  require size <= codes.size
  claim from <= result.1 < @losses.size
    and result.1 <= @codes.size
    and not (ceiling - @losses[result.1] >= floor)
  claim result.0 == size + result.1 - from <= codes.size and codes[..size] == (old codes)[..size]
  claim every j in from..result.1 { codes[size + j - from] == code +% @codes[j] }

  var at = from, end = size
  loop {
    invariant from <= at
      and end == size + at - from <= codes.size
      and codes[..size] == (old codes)[..size]

    if codes.size < end + lanes { codes.grow_to(end + 128 * lanes, 0) }
    losses = @losses[at..at + lanes]
    own_codes = @codes[at..at + lanes]
    var row = [u64(0); lanes], reached: u32 = 0
    for k in 0..lanes {
      reached |= if ceiling - losses[k] >= floor { u32(1) << k } else { 0 }
    }

    for k in 0..lanes { row[k] = code +% own_codes[k] }
    codes[end..end + lanes].copy_from(row)
    count = (~reached).trailing_zeros()
    prove count <= lanes and if count < lanes { not (ceiling - losses[count] >= floor) }

    end += count
    at += count
    if count < lanes { return (end, at) }
  }
}

inline fn Turn.total_of(self, code: u64) -> Offer {
  claim @adds_up(code, result)

  step = @coding.step_of(code)
  (parent, option) = (@beam.partials[step.parent].total, @options[step.option])
  Offer {
    time: parent.time + option.time,
    bytes: parent.bytes + option.bytes,
    saving: parent.saving + option.saving,
  }
}

// Most of a later band is beaten by the ones before, and this saves sorting it. Those are the first
// `unbeaten` extensions.
fn Turn.drop_screened(edit self, unbeaten: Size) {
  claim @is_like(old self) and @taken == old @taken
  claim if @is_sound() and (old self).has_a_winner() { @has_a_winner() }

  greatest = @beam.partials[0].total.saving + @most
  earlier = @codes[..unbeaten].map(code => @total_of(code))
  shortfalls = earlier.map(total => @coding.top(greatest - total.saving))
  (times, bytes) = (earlier.map(total => total.time), earlier.map(total => total.bytes))
  screen = Screen.of(shortfalls, times, bytes) else return

  var codes = @codes.take(), count = unbeaten
  for i in unbeaten..codes.size {
    invariant unbeaten <= count <= i and codes.size == (old @codes).size
    invariant every j, code in codes { unbeaten <= j < i or code == (old @codes)[j] }
    invariant if @is_sound() and (any j in 0..i { @wins((old @codes)[j]) }) {
      any j in 0..count { @wins(codes[j]) }
    }

    code = codes[i]
    total = @total_of(code)
    codes[count] = code
    is_over = (total.time > @goal.budget.time) | (total.bytes > @goal.budget.bytes)
    is_beaten = screen.beats(@coding.top(greatest - total.saving), total.time, total.bytes)
    prove if is_beaten {
      any j in 0..unbeaten { earlier[j].is_no_worse_than(total) }
    }

    prove every j in 0..unbeaten {
      if @is_sound() and @wins(code) and earlier[j].is_no_worse_than(total) { @wins(codes[j]) }
    } by {
      cheaper_wins_too(self, code, codes[j])
    }

    count += Int(not (is_over | is_beaten))
  }

  codes.truncate(count)
  @codes = codes
}

// Sorts the extensions from the greatest saving down, and drops any that's over the budget or that
// another beats.
fn Turn.drop_beaten(edit self) {
  claim @is_like(old self) and @taken == old @taken and every code in @codes { @fits(code) }
  claim if @is_sound() and (old self).has_a_winner() { @has_a_winner() }

  var codes = @codes.take()
  @sort(edit codes)
  spec sorted = codes
  var times = List.filled(codes.size, 0), bytes = List.filled(codes.size, 0), count = 0
  var saving = i128.max_value()
  for i in 0..codes.size {
    invariant every j in i..codes.size { codes[j] == sorted[j] }
    invariant every j in 0..count {
      @fits(codes[j])
        and times[j] == @sum_of(codes[j]).time
        and bytes[j] == @sum_of(codes[j]).bytes
        and @sum_of(codes[j]).saving >= saving
    }

    invariant every k in 0..count {
      every j in 0..k { @sum_of(codes[j]).saving >= @sum_of(codes[k]).saving }
    }

    invariant if any j in 0..i { @wins(sorted[j]) } {
      any j in 0..count { @wins(codes[j]) }
    }

    total = @total_of(codes[i])
    if total.saving > saving { panic("the extensions weren't sorted") }
    saving = total.saving
    codes[count] = codes[i]
    times[count] = total.time
    bytes[count] = total.bytes
    count += Int((total.time <= @goal.budget.time) & (total.bytes <= @goal.budget.bytes))
  }

  kept = stairs.admitted(times[..count], bytes[..count])
  prove every j in 0..count {
    if @is_sound() and @wins(codes[j]) {
      any at in kept { @wins(codes[at]) }
    }
  } by {
    prove stairs.is_matched(kept, times[..count], bytes[..count], j)
    prove every at in kept {
      if at <= j and times[at] <= times[j] and bytes[at] <= bytes[j] { @wins(codes[at]) }
    } by {
      cheaper_wins_too(self, codes[j], codes[at])
    }
  }

  @codes = kept.map(at => codes[at])
}

fn Turn.sort(self, edit codes: [u64]) {
  claim is_permutation(codes, old codes)

  numbers.sort_u64s(edit codes)
  bits = @coding.step_bits
  var end = 1
  while end < codes.size {
    start = end - 1
    while end < codes.size and codes[end] >> bits == codes[start] >> bits { end += 1 }
    if end - start == 2 {
      if @comes_before(codes[start + 1], codes[start]) { codes.swap(start, start + 1) }
    } else if end - start > 2 {
      codes[start..end].sort_with((a, b) => @comes_before(a, b))
    }

    end += 1
  }
}

fn Turn.comes_before(self, a: u64, b: u64) -> Bool {
  if @total_of(a) != @total_of(b) { return offer.comes_before(@total_of(a), @total_of(b)) }

  (first, second) = (@coding.step_of(a), @coding.step_of(b))
  if first.parent == second.parent { return first.option < second.option }
  @beam.is_preferred(first.parent, second.parent)
}

// Returns the extensions as choices, with their ceilings.
fn Turn.partials(self) -> List<Partial> {
  claim result.size == @codes.size and every i, partial in result {
    @adds_up(@codes[i], partial.total) and partial.has_ceiling(@goal, @beam.turn + 1)
  }

  var partials = @codes.map(code => Partial { total: @total_of(code), ceiling: 0.0, pair: 0 })
  set_ceilings(edit partials, @goal, @beam.turn + 1)
  partials
}
