// Makes a beam's extensions a band at a time, and drops those that are beaten.
part of beam

// The extensions of a beam by one file, as far as they've been made.
type Turn {
  beam: read Beam,
  goal: Goal,
  options: List<Offer>,
  most: i128,  // that an option saves
  coding: Coding,
  menus: List<Menu>,  // for each pair of prices
  taken: List<u32>,   // how far each choice has gone down its menu
  codes: List<u64> = [],
}

fn Turn.new(beam: Beam, offers: [Offer], goal: Goal) -> Turn {
  claim identical(result.beam, beam)
    and identical(result.goal, goal)
    and result.options == options_of(offers)
  claim result.is_fresh()
  claim if result.is_sound() and (any total in beam.totals() { can_win(total, goal, beam.turn) }) {
    result.has_a_start()
  }

  var options: List<Offer> = [Offer {}]
  options.extend(offers)
  most = options.map(option => option.saving).max() else 0
  parents = beam.partials
  spread = parents[0].total.saving - parents[parents.size - 1].total.saving + most
  option_bits = offers.size.bit_width()
  step_bits = option_bits + parents.size.bit_width()
  coding = Coding { option_bits, step_bits, has_savings: spread < i128(1) << (64 - step_bits) }

  highest = highest_ceilings(parents)
  var menus = List<Menu>()
  for pair in 0..pair_count {
    invariant menus.size == pair
    invariant every done in 0..pair {
      highest[done] < 0.0
        or menus[done].lists(options, coding, goal, beam.turn, done, highest[done])
    }

    if highest[pair] < 0.0 {
      menus.push(Menu { losses: [], codes: [] })
    } else {
      menus.push(Menu.new(options, coding, most, goal, beam.turn, pair, highest[pair]))
    }
  }

  turn = Turn { beam, goal, options, most, coding, menus, taken: List.filled(parents.size, 0) }
  prove every i, parent in parents {
    if turn.is_sound() and can_win(parent.total, goal, beam.turn) { turn.has_a_start() }
  } by {
    is_priced_within(parent, goal, beam.turn)
    prove every one in parents { one.ceiling <= 1e21 } by { is_priced_within(one, goal, beam.turn) }
    winner_is_listed(turn, i, highest[parent.pair])
  }

  turn
}

// Returns the highest ceiling at each pair of prices, or -1 if there's none.
fn highest_ceilings(partials: [Partial]) -> [F64; pair_count] {
  claim every partial in partials {
    0 <= partial.pair < pair_count and not (partial.ceiling > result[partial.pair])
  }

  claim every ceiling in result { ceiling >= -1.0 }
  claim if every partial in partials { partial.ceiling <= 1e21 } {
    every ceiling in result { ceiling <= 1e21 }
  }

  var highest = [-1.0; pair_count]
  for partial in partials {
    if partial.ceiling > highest[partial.pair] { highest[partial.pair] = partial.ceiling }
  }

  highest
}

// Adds bands until more extensions are unbeaten than there's room for, or none is left. Returns the
// unbeaten ones, the ceilings of those that are in the bands, and the floor of the last band.
fn Turn.add_bands(edit self) -> (List<Partial>, List<F64>, F64) {
  proved require @is_fresh()
  claim @has_made(result.0) and @is_like(old self)
  claim result.1.size > @goal.width or result.2 == @goal.to_beat
  claim every ceiling in result.1 {
    ceiling >= result.2 and any partial in result.0 { identical(partial.ceiling, ceiling) }
  }

  claim if @is_sound() and @has_a_start() and result.2 <= @goal.target() { @has_a_winner() }

  estimates = @sample_ceilings()
  var wanted = @goal.width * 3 / 2
  loop {
    invariant if @is_sound() { @has_a_winner() or @has_taken_no_winner() }

    floor = estimates.get(estimates.size - 1 - wanted / @sample_step()) else @goal.to_beat
    wanted *= 2
    spec before = self
    unbeaten = @codes.size
    @add_band(floor)
    proof band_has_winners(before, self, floor)
    @drop_screened(unbeaten)
    @drop_beaten()
    if @codes.size <= @goal.width and floor != @goal.to_beat { continue }

    next = @partials()
    ceilings = ceilings_from(next, floor)
    if ceilings.size > @goal.width or floor == @goal.to_beat { return (next, ceilings, floor) }
  }
}

fn ceilings_from(partials: [Partial], floor: F64) -> List<F64> {
  claim every ceiling in result {
    ceiling >= floor and any partial in partials { identical(partial.ceiling, ceiling) }
  }

  var ceilings = List.filled(partials.size, 0.0), count = 0
  for partial in partials {
    ceilings[count] = partial.ceiling
    count += Int(partial.ceiling >= floor)
  }

  ceilings.truncate(count)
  ceilings
}

// Returns the extensions whose ceilings are above `lowest`, and the first few that equal it, with
// how each came about.
fn Turn.keep_highest(
  self,
  take next: List<Partial>,
  lowest: F64,
  ties_to_keep: Int,
) -> (List<Partial>, List<Step>) {
  claim result.0.size == result.1.size and every j, partial in result.0 {
    any i, made in old next { identical(partial, made) and @is_step(result.1[j], i) }
  }

  claim every made in old next {
    if made.ceiling > lowest or (made.ceiling == lowest and ties_to_keep >= (old next).size) {
      any partial in result.0 { identical(partial, made) }
    }
  }

  var steps = List.filled(next.size, Step { parent: 0, option: 0 })
  var count = 0
  var ties_left = ties_to_keep
  for i in 0..next.size {
    invariant 0 <= count <= i
      and steps.size == next.size == (old next).size
      and ties_left >= ties_to_keep - i

    partial = next[i]
    is_tie = (partial.ceiling == lowest) & (ties_left > 0)
    ties_left -= Int(is_tie)
    steps[count] = @coding.step_of(@codes[i])
    is_kept = (partial.ceiling > lowest) | is_tie
    next[count] = partial
    count += Int(is_kept)
  }

  next.truncate(count)
  steps.truncate(count)
  (next, steps)
}

fn Turn.sample_step(self) -> Int { @beam.partials.size / 32 + 1 }

// Returns about what ceilings a sample of the extensions would have, in rising order.
fn Turn.sample_ceilings(self) -> List<F64> {
  var estimates = List<F64>()
  for i in 0..@beam.partials.size by @sample_step() {
    parent = @beam.partials[i]
    for loss in @menus[parent.pair].losses {
      if parent.ceiling - loss < @goal.to_beat { break }
      estimates.push(parent.ceiling - loss)
    }
  }

  numbers.sort_floats(edit estimates)
  estimates
}

// Adds the extensions that haven't been made yet, and whose ceilings could reach `floor`.
simd fn Turn.add_band(edit self, floor: F64) {
  claim @is_like(old self) and (old @codes).is_prefix_of(@codes)
  claim every i in 0..@beam.partials.size { @has_taken(i, (old self).taken_by(i), floor, @codes) }

  most = @beam.partials[0].total.saving
  var size = @codes.size
  for i, parent in @beam.partials {
    invariant every later in i..@beam.partials.size {
      @taken_by(later) == (old self).taken_by(later)
    }

    invariant every done in 0..i {
      @has_taken(done, (old self).taken_by(done), floor, @codes[..size])
    }

    menu = @menus[parent.pair]
    code = @coding.code(most - parent.total.saving, i, 0)
    spec (before, from) = (@codes[..size], @taken_by(i))
    (end, at) = menu.add_options(Int(@taken[i]), parent.ceiling, floor, code, edit @codes, size)
    size = end
    @taken[i] = u32(at)
    prove every j in from..at {
      if @coding.has_room(i, 0) and @coding.parent_of(menu.codes[j]) == 0 {
        @coding.is_step(@codes[..size][before.size + j - from], i, @coding.option_of(menu.codes[j]))
      }
    } by {
      adds_codes(@coding, code, menu.codes[j])
    }

    prove every code_before in before { @codes[..size].has(code_before) }
  }

  @codes.truncate(size)
}

inline fn Turn.total_of(self, code: u64) -> Offer {
  claim @adds_up(code, result)

  step = @coding.step_of(code)
  (parent, option) = (@beam.partials[step.parent].total, @options[step.option])
  Offer {
    time: parent.time + option.time,
    bytes: parent.bytes + option.bytes,
    saving: parent.saving + option.saving,
  }
}

// Most of a later band is beaten by the ones before, and this saves sorting it. Those are the first
// `unbeaten` extensions.
fn Turn.drop_screened(edit self, unbeaten: Size) {
  claim @is_like(old self) and @taken == old @taken
  claim if @is_sound() and (old self).has_a_winner() { @has_a_winner() }

  greatest = @beam.partials[0].total.saving + @most
  earlier = @codes[..unbeaten].map(code => @total_of(code))
  shortfalls = earlier.map(total => @coding.top(greatest - total.saving))
  (times, bytes) = (earlier.map(total => total.time), earlier.map(total => total.bytes))
  screen = Screen.of(shortfalls, times, bytes) else return

  var codes = @codes.take(), count = unbeaten
  for i in unbeaten..codes.size {
    invariant unbeaten <= count <= i and codes.size == (old @codes).size
    invariant every j, code in codes { unbeaten <= j < i or code == (old @codes)[j] }
    invariant if @is_sound() and (any j in 0..i { @wins((old @codes)[j]) }) {
      any j in 0..count { @wins(codes[j]) }
    }

    code = codes[i]
    total = @total_of(code)
    codes[count] = code
    is_over = (total.time > @goal.budget.time) | (total.bytes > @goal.budget.bytes)
    is_beaten = screen.beats(@coding.top(greatest - total.saving), total.time, total.bytes)
    prove if is_beaten {
      any j in 0..unbeaten { earlier[j].is_no_worse_than(total) }
    }

    prove every j in 0..unbeaten {
      if @is_sound() and @wins(code) and earlier[j].is_no_worse_than(total) { @wins(codes[j]) }
    } by {
      cheaper_wins_too(self, code, codes[j])
    }

    count += Int(not (is_over | is_beaten))
  }

  codes.truncate(count)
  @codes = codes
}

// Sorts the extensions from the greatest saving down, and drops any that's over the budget or that
// another beats.
fn Turn.drop_beaten(edit self) {
  claim @is_like(old self) and @taken == old @taken and every code in @codes { @fits(code) }
  claim if @is_sound() and (old self).has_a_winner() { @has_a_winner() }

  var codes = @codes.take()
  @sort(edit codes)
  spec sorted = codes
  var times = List.filled(codes.size, 0), bytes = List.filled(codes.size, 0), count = 0
  var saving = i128.max_value()
  for i in 0..codes.size {
    invariant every j in i..codes.size { codes[j] == sorted[j] }
    invariant every j in 0..count {
      @fits(codes[j])
        and times[j] == @sum_of(codes[j]).time
        and bytes[j] == @sum_of(codes[j]).bytes
        and @sum_of(codes[j]).saving >= saving
    }

    invariant every k in 0..count {
      every j in 0..k { @sum_of(codes[j]).saving >= @sum_of(codes[k]).saving }
    }

    invariant if any j in 0..i { @wins(sorted[j]) } {
      any j in 0..count { @wins(codes[j]) }
    }

    total = @total_of(codes[i])
    if total.saving > saving { panic("the extensions weren't sorted") }
    saving = total.saving
    codes[count] = codes[i]
    times[count] = total.time
    bytes[count] = total.bytes
    count += Int((total.time <= @goal.budget.time) & (total.bytes <= @goal.budget.bytes))
  }

  kept = stairs.admitted(times[..count], bytes[..count])
  prove every j in 0..count {
    if @is_sound() and @wins(codes[j]) {
      any at in kept { @wins(codes[at]) }
    }
  } by {
    prove stairs.is_matched(kept, times[..count], bytes[..count], j)
    prove every at in kept {
      if at <= j and times[at] <= times[j] and bytes[at] <= bytes[j] { @wins(codes[at]) }
    } by {
      cheaper_wins_too(self, codes[j], codes[at])
    }
  }

  @codes = kept.map(at => codes[at])
}

fn Turn.sort(self, edit codes: [u64]) {
  claim is_permutation(codes, old codes)

  numbers.sort_u64s(edit codes)
  bits = @coding.step_bits
  var end = 1
  while end < codes.size {
    start = end - 1
    while end < codes.size and codes[end] >> bits == codes[start] >> bits { end += 1 }
    if end - start == 2 {
      if @comes_before(codes[start + 1], codes[start]) { codes.swap(start, start + 1) }
    } else if end - start > 2 {
      codes[start..end].sort_with((a, b) => @comes_before(a, b))
    }

    end += 1
  }
}

fn Turn.comes_before(self, a: u64, b: u64) -> Bool {
  if @total_of(a) != @total_of(b) { return offer.comes_before(@total_of(a), @total_of(b)) }

  (first, second) = (@coding.step_of(a), @coding.step_of(b))
  if first.parent == second.parent { return first.option < second.option }
  @beam.is_preferred(first.parent, second.parent)
}

// Returns the extensions as choices, with their ceilings.
fn Turn.partials(self) -> List<Partial> {
  claim result.size == @codes.size and every i, partial in result {
    @adds_up(@codes[i], partial.total) and partial.has_ceiling(@goal, @beam.turn + 1)
  }

  var partials = @codes.map(code => Partial { total: @total_of(code), ceiling: 0.0, pair: 0 })
  set_ceilings(edit partials, @goal, @beam.turn + 1)
  partials
}
