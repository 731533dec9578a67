// Why a beam never loses the best choice without owning up to it.
part of beam

spec fn Partial.has_ceiling(self, goal: Goal, turn: Int) -> Bool {
  (time, bytes) = (goal.budget.time - @total.time, goal.budget.bytes - @total.bytes)
  0 <= @pair < pair_count
    and identical(
      @ceiling,
      F64(@total.saving) + goal.ceilings.rest(turn, @pair, F64(time), F64(bytes)),
    )
}

spec fn Partial.is_priced(self, goal: Goal, turn: Int) -> Bool {
  prices.is_possible(@total, goal.files, turn)
    and goal.ceilings.is_ceiling(@ceiling, @pair, turn, @total, goal.budget)
}

proof fn is_priced_within(partial: Partial, goal: Goal, turn: Int) {
  require goal.is_sound(), partial.is_priced(goal, turn)
  claim 0.0 <= partial.ceiling <= 1e21
  claim if can_win(partial.total, goal, turn) { goal.target() <= partial.ceiling }

  goal.ceilings.is_high_enough(
    goal.files, goal.budget, turn, partial.total, partial.ceiling, partial.pair,
  )
  prices.above_rises(goal.best(), best_from(goal.files, turn, partial.total, goal.budget))
}

spec fn Coding.step_in(self, code: u64) -> u64 { code & ((u64(1) << @step_bits) - 1) }

spec fn Coding.parent_of(self, code: u64) -> Int { Int(@step_in(code) >> @option_bits) }

spec fn Coding.option_of(self, code: u64) -> Int {
  Int(@step_in(code) & ((u64(1) << @option_bits) - 1))
}

spec fn Coding.is_step(self, code: u64, parent: Int, option: Int) -> Bool {
  @parent_of(code) == parent and @option_of(code) == option
}

spec fn Coding.is_option(self, code: u64, option: Int) -> Bool { @is_step(code, 0, option) }

spec fn Coding.has_room(self, parent: Int, option: Int) -> Bool {
  @option_bits <= @step_bits
    and 0 <= option < 1 << @option_bits
    and 0 <= parent < 1 << (@step_bits - @option_bits)
}

proof fn decodes(coding: Coding, top: u64, parent: u64, option: u64) {
  require coding.has_room(parent, option)
  claim coding.is_step(
    (top <<% coding.step_bits) | (parent <<% coding.option_bits) | option,
    parent,
    option,
  )

  spec step = (parent <<% coding.option_bits) | option
  ors_regroup(top <<% coding.step_bits, parent <<% coding.option_bits, option)
  prove step >> coding.option_bits == parent
    and step & ((u64(1) << coding.option_bits) - 1) == option

  prove step < 1 << coding.step_bits
  prove coding.step_in((top <<% coding.step_bits) | step) == step
}

proof fn ors_regroup(a: u64, b: u64, c: u64) { claim a | b | c == a | (b | c) by bits }

proof fn adds_codes(coding: Coding, parent: u64, option: u64) {
  require coding.option_of(parent) == 0, coding.parent_of(option) == 0
  claim coding.is_step(parent +% option, coding.parent_of(parent), coding.option_of(option))

  spec (high, low) = (coding.step_in(parent), coding.step_in(option))
  prove coding.step_in(parent +% option) == high | low
  prove (high | low) >> coding.option_bits == high >> coding.option_bits

  prove (high | low) & ((u64(1) << coding.option_bits) - 1)
    == low & ((u64(1) << coding.option_bits) - 1)
}

// Whether this option is at this place, and none before it loses more.
spec fn Menu.has(self, at: Int, number: Int, loss: F64, coding: Coding) -> Bool {
  0 <= at < @codes.size
    and at < @losses.size
    and coding.is_option(@codes[at], number)
    and every j in 0..=at { -1e22 <= @losses[j] <= loss }
}

spec fn Menu.lists(
  self,
  options: [Offer],
  coding: Coding,
  goal: Goal,
  turn: Int,
  pair: Pair,
  highest: F64,
) -> Bool {
  if every option in options { -1e22 <= goal.ceilings.loss(turn, pair, option) <= 1e22 } {
    every number, option in options {
      loss = goal.ceilings.loss(turn, pair, option)
      if highest - loss >= goal.to_beat and coding.has_room(0, number) {
        any at in 0..@codes.size { @has(at, number, loss, coding) }
      }
    }
  }
}

spec fn Turn.is_sound(self) -> Bool {
  @goal.is_sound()
    and @goal.files.get(@beam.turn) is some(offers)
    and @options == options_of(offers)
    and every partial in @beam.partials { partial.is_priced(@goal, @beam.turn) }
}

spec fn Turn.is_like(self, was: Turn) -> Bool {
  identical(self, Turn { ..was, taken: @taken, codes: @codes })
}

spec fn Turn.taken_by(self, parent: Int) -> Int { @taken.get(parent) else 0 }

spec fn Turn.is_fresh(self) -> Bool {
  every count in @taken { count == 0 }
}

spec data Sum { time: Int, bytes: Int, saving: Int }

spec fn Turn.sum_at(self, parent: Int, option: Int) -> Sum {
  (a, b) = (@beam.partials.get(parent)?.total else Offer {}, @options.get(option) else Offer {})
  Sum { time: a.time + b.time, bytes: a.bytes + b.bytes, saving: a.saving + b.saving }
}

spec fn Turn.sum_of(self, code: u64) -> Sum {
  @sum_at(@coding.parent_of(code), @coding.option_of(code))
}

spec fn Turn.is_code(self, code: u64) -> Bool {
  0 <= @coding.parent_of(code) < @beam.partials.size
    and 0 <= @coding.option_of(code) < @options.size
}

spec fn Turn.adds_up(self, code: u64, total: Offer) -> Bool {
  @is_code(code)
    and @sum_of(code) == Sum { time: total.time, bytes: total.bytes, saving: total.saving }
}

spec fn Turn.fits(self, code: u64) -> Bool {
  @is_code(code)
    and @sum_of(code).time <= @goal.budget.time
    and @sum_of(code).bytes <= @goal.budget.bytes
}

spec fn Turn.is_step(self, step: Step, at: Int) -> Bool {
  @codes.get(at) is some(code) and @coding.is_step(code, step.parent, step.option)
}

spec fn Turn.has_made(self, partials: [Partial]) -> Bool {
  partials.size == @codes.size and every i, partial in partials {
    @fits(@codes[i])
      and @adds_up(@codes[i], partial.total)
      and partial.has_ceiling(@goal, @beam.turn + 1)
  }
}

// Whether this extension can still become the best choice.
spec fn Turn.wins_at(self, parent: Int, option: Int) -> Bool {
  sum = @sum_at(parent, option)
  (time, bytes) = (@goal.budget.time - sum.time, @goal.budget.bytes - sum.bytes)
  0 <= parent < @beam.partials.size
    and 0 <= option < @options.size
    and time >= 0
    and bytes >= 0
    and sum.saving + most_saved(@goal.files, @beam.turn + 1, time, bytes) >= @goal.best()
}

spec fn Turn.wins(self, code: u64) -> Bool {
  @wins_at(@coding.parent_of(code), @coding.option_of(code))
}

spec fn Turn.has_a_winner(self) -> Bool {
  any code in @codes { @wins(code) }
}

spec fn Turn.menu_of(self, parent: Int) -> Menu {
  @menus.get(@beam.partials.get(parent)?.pair else 0) else Menu { losses: [], codes: [] }
}

// Whether this place in a parent's menu is a winner, which any band that could hold it will reach.
spec fn Turn.is_a_start(self, parent: Int, at: Int) -> Bool {
  menu = @menu_of(parent)
  0 <= at < menu.codes.size
    and at < menu.losses.size
    and @coding.has_room(parent, 0)
    and @coding.parent_of(menu.codes[at]) == 0
    and @wins_at(parent, @coding.option_of(menu.codes[at]))
    and every j in 0..=at {
      @beam.partials[parent].ceiling - menu.losses[j] >= @goal.target()
    }
}

spec fn Turn.has_a_start(self) -> Bool {
  any parent in 0..@beam.partials.size {
    any at in 0..@menu_of(parent).codes.size { @is_a_start(parent, at) }
  }
}

spec fn Turn.has_taken_no_winner(self) -> Bool {
  every parent in 0..@beam.partials.size {
    every at in 0..@taken_by(parent) { not @is_a_start(parent, at) }
  }
}

// Whether a parent has been extended by its options from `from` on, as far as the floor allows.
spec fn Turn.has_taken(self, parent: Int, from: Int, floor: F64, codes: [u64]) -> Bool {
  (menu, end) = (@menu_of(parent), @taken_by(parent))
  0 <= parent < @beam.partials.size
    and 0 <= from <= end < menu.losses.size
    and end <= menu.codes.size
    and not (@beam.partials[parent].ceiling - menu.losses[end] >= floor)
    and every at in from..end {
      if @coding.has_room(parent, 0) and @coding.parent_of(menu.codes[at]) == 0 {
        any code in codes {
          @coding.is_step(code, parent, @coding.option_of(menu.codes[at]))
        }
      }
    }
}

proof fn band_has_winners(before: Turn, turn: Turn, floor: F64) {
  require turn.is_like(before), before.codes.is_prefix_of(turn.codes)
  require every i in 0..turn.beam.partials.size {
    turn.has_taken(i, before.taken_by(i), floor, turn.codes)
  }

  claim if before.has_a_winner() { turn.has_a_winner() }
  claim if before.has_taken_no_winner() and not turn.has_a_winner() {
    turn.has_taken_no_winner() and not (turn.has_a_start() and floor <= turn.goal.target())
  }

  prove every parent in 0..turn.beam.partials.size {
    every at in 0..turn.menu_of(parent).codes.size {
      if turn.is_a_start(parent, at) and before.has_taken_no_winner() and not turn.has_a_winner() {
        at >= turn.taken_by(parent) and not (floor <= turn.goal.target())
      }
    }
  } by {
    prove before.is_a_start(parent, at)
      and turn.has_taken(parent, before.taken_by(parent), floor, turn.codes)
  }
}

proof fn cheaper_wins_too(turn: Turn, code: u64, other: u64) {
  spec a = turn.sum_of(code)
  spec b = turn.sum_of(other)

  require turn.wins(code),
    turn.is_code(other),
    b.time <= a.time,
    b.bytes <= a.bytes,
    b.saving >= a.saving

  claim turn.wins(other)

  spec budget = turn.goal.budget
  choices.more_budget_saves_more(
    turn.goal.files,
    turn.beam.turn + 1,
    budget.time - a.time,
    budget.bytes - a.bytes,
    budget.time - b.time,
    budget.bytes - b.bytes,
  )
}

proof fn less_loss_leaves_more(ceiling: F64, highest: F64, loss: F64, less: F64) {
  require 0.0 <= ceiling <= highest <= 1e21, -1e22 <= less <= loss <= 1e22
  claim ceiling - loss <= highest - loss and ceiling - loss <= ceiling - less
}

proof fn winner_is_listed(turn: Turn, number: Int, highest: F64) {
  require turn.is_sound(), 0 <= number < turn.beam.partials.size, turn.menus.size == pair_count

  spec parent = turn.beam.partials[number]

  require can_win(parent.total, turn.goal, turn.beam.turn), 0.0 <= parent.ceiling <= highest <= 1e21
  require turn.coding.has_room(turn.beam.partials.size - 1, turn.options.size - 1)
  require turn.menus[parent.pair].lists(
    turn.options, turn.coding, turn.goal, turn.beam.turn, parent.pair, highest,
  )

  claim turn.has_a_start()

  spec (goal, first, menu) = (turn.goal, turn.beam.turn, turn.menus[parent.pair])
  spec (time, bytes) =
    (goal.budget.time - parent.total.time, goal.budget.bytes - parent.total.bytes)
  spec most = most_saved(goal.files, first, time, bytes)
  choices.has_a_best_option(goal.files, first, time, bytes)
  prove every option in turn.options {
    -1e22 <= goal.ceilings.loss(first, parent.pair, option) <= 1e22
  } by {
    goal.ceilings.has_finite_loss(goal.files, goal.budget, first, parent.pair, option)
  }

  if turn.options.find_where(
    option => choices.saves_with(option, goal.files, first, time, bytes, most)
  ) is some(best) {
    spec option = turn.options[best]
    spec loss = goal.ceilings.loss(first, parent.pair, option)
    goal.ceilings.loses_no_more(
      goal.files, goal.budget, first, parent.total, parent.ceiling, parent.pair, option,
    )
    prices.above_rises(
      goal.best(),
      parent.total.saving
        + option.saving
        + most_saved(goal.files, first + 1, time - option.time, bytes - option.bytes),
    )
    less_loss_leaves_more(parent.ceiling, highest, loss, loss)
    prove every at in 0..menu.codes.size {
      if menu.has(at, best, loss, turn.coding) { turn.is_a_start(number, at) }
    } by {
      prove every j in 0..=at { parent.ceiling - menu.losses[j] >= goal.target() } by {
        less_loss_leaves_more(parent.ceiling, highest, loss, menu.losses[j])
      }
    }
  }
}

proof fn are_extensions(turn: Turn, next: [Partial], offers: [Offer]) {
  require turn.has_made(next), turn.options == options_of(offers)

  spec goal = turn.goal
  claim every i, partial in next {
    goal.budget.covers(partial.total) and every step: Step {
      if turn.is_step(step, i) { step.leads_to(partial.total, turn.beam.totals(), offers) }
    }
  }

  claim if turn.is_sound() {
    every partial in next {
      partial.is_priced(goal, turn.beam.turn + 1) and partial.ceiling <= 1e21
    }
  }

  claim if turn.is_sound() and turn.has_a_winner() {
    any partial in next {
      can_win(partial.total, goal, turn.beam.turn + 1) and goal.target() <= partial.ceiling
    }
  }

  if turn.is_sound() {
    prove every i, partial in next {
      partial.is_priced(goal, turn.beam.turn + 1)
        and partial.ceiling <= 1e21
        and if turn.wins(turn.codes[i]) {
          can_win(partial.total, goal, turn.beam.turn + 1) and goal.target() <= partial.ceiling
        }
    } by {
      is_priced_within(partial, goal, turn.beam.turn + 1)
    }
  }
}
