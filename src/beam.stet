// The knapsack's partial choices, and how they're extended by one more file.
//
// Most extensions would be dropped for their low ceilings, so they aren't made. A choice that beats
// another never has a lower ceiling. So it's enough to make the extensions a band of ceilings at a
// time, from the highest down, until more are unbeaten than there's room for.
import sorted/numbers
import ./offer { Offer, Stairs }
import ./prices { Budget, Ceilings, Pair, pair_count }

// Keep at most `width` choices that are within the budget and might save `to_beat`.
pub data Goal { budget: Budget, ceilings: read Ceilings, to_beat: F64, width: Int }

// How a choice came from the one at `parent` in the beam before. Option 0 is to take no offer.
pub type Step { pub readonly parent: u32, option: u32 }

pub fn Step.pick(self) -> Int? {
  if @option == 0 { none } else { Int(@option) - 1 }
}

// A choice for the files so far. `pair` is none until its ceiling has been worked out.
type Partial { total: Offer, ceiling: F64, step: Step, pair: Pair? }

pub type Beam {
  partials: List<Partial>,  // from the greatest saving down
  turn: Int = 0,            // how many files they cover
  was_cut: Bool = false,    // whether the last turn dropped any for want of room
  pub readonly highest_dropped: F64 = 0.0,
}

pub fn Beam.new(goal: Goal) -> Beam {
  (ceiling, pair) = goal.ceilings.of_rest(0, goal.budget)
  Beam {
    partials: [Partial { total: Offer {}, ceiling, step: Step { parent: 0, option: 0 }, pair }],
  }
}

pub fn Beam.steps(self) -> List<Step> { @partials.map(partial => partial.step) }

// Returns the position and the saving of the choice that saves the most.
pub fn Beam.best(self) -> (Int, i128)? {
  saving = (try @partials.first()).total.saving
  var best = 0
  for i, partial in @partials {
    if partial.total.saving == saving and @is_preferred(i, best) { best = i }
  }

  (best, saving)
}

// Settles a tie between two choices, or their extensions.
fn Beam.is_preferred(self, a: Int, b: Int) -> Bool {
  (first, second) = (@partials[a].ceiling, @partials[b].ceiling)
  if @was_cut and first != second { first > second } else { a < b }
}

// One of a file's offers or none of them, and the least that it takes off a ceiling.
type Option { offer: Offer, loss: F64, number: u32 }

// Extends each choice by each of the next file's offers, and by none, and keeps the best.
pub fn Beam.extend(edit self, offers: [Offer], goal: Goal) {
  menus = @menus(offers, goal)
  estimates = @sample_ceilings(menus, goal)
  var taken = List.filled(@partials.size, 0)  // how far each choice has gone down its menu
  var next = List<Partial>(), ceilings = List<F64>(), wanted = goal.width + goal.width / 4 + 1
  loop {
    floor = estimates.get(estimates.size - 1 - wanted / @sample_step()) else goal.to_beat
    @add_band(menus, floor, goal.budget, edit taken, edit next)
    next = @unbeaten(next, goal)

    ceilings.clear()
    for partial in next {
      if partial.ceiling >= floor { ceilings.push(partial.ceiling) }
    }

    if ceilings.size > goal.width or floor == goal.to_beat { break }
    wanted *= 2
  }

  @was_cut = ceilings.size > goal.width
  if @was_cut {
    numbers.sort_floats(edit ceilings)
    dropped = ceilings[ceilings.size - 1 - goal.width]
    var ties_to_keep = goal.width - ceilings.count(ceiling => ceiling > dropped)
    next.retain(partial => {
      if partial.ceiling == dropped { ties_to_keep -= 1 }
      partial.ceiling > dropped or (partial.ceiling == dropped and ties_to_keep >= 0)
    })

    @highest_dropped = max(@highest_dropped, dropped)
  }

  @partials = next
  @turn += 1
}

fn Partial.menu(self) -> Pair { @pair else panic("a choice that's kept has a ceiling") }

// For each pair of prices that a choice's ceiling is at, lists the options that could be worth
// taking, from the least loss up.
fn Beam.menus(self, offers: [Offer], goal: Goal) -> List<List<Option>> {
  var highest = [-F64.infinity(); pair_count]
  for partial in @partials {
    if partial.ceiling > highest[partial.menu()] { highest[partial.menu()] = partial.ceiling }
  }

  List.filled_by(pair_count, pair => {
    var menu = List<Option>()
    if highest[pair] == -F64.infinity() { return menu }
    for number in 0..=offers.size {
      offer = offers.get(number - 1) else Offer {}
      loss = goal.ceilings.least_loss(@turn, pair, offer)
      if highest[pair] - loss >= goal.to_beat {
        menu.push(Option { offer, loss, number: u32(number) })
      }
    }

    menu.sorted_by(option => option.loss)
  })
}

fn Beam.sample_step(self) -> Int { @partials.size / 48 + 1 }

// Returns about what ceilings a sample of the extensions would have, in rising order.
fn Beam.sample_ceilings(self, menus: [List<Option>], goal: Goal) -> List<F64> {
  var estimates = List<F64>()
  for i in 0..@partials.size by @sample_step() {
    parent = @partials[i]
    for option in menus[parent.menu()] {
      if parent.ceiling - option.loss < goal.to_beat { break }
      estimates.push(parent.ceiling - option.loss)
    }
  }

  numbers.sort_floats(edit estimates)
  estimates
}

// Adds the extensions that haven't been made yet, and whose ceilings could reach `floor`.
fn Beam.add_band(
  self,
  menus: [List<Option>],
  floor: F64,
  budget: Budget,
  edit taken: [Int],
  edit next: List<Partial>,
) {
  for i, parent in @partials {
    menu = menus[parent.menu()]
    while menu.get(taken[i]) is some(option) and parent.ceiling - option.loss >= floor {
      taken[i] += 1
      total = Offer {
        time: parent.total.time + option.offer.time,
        bytes: parent.total.bytes + option.offer.bytes,
        saving: parent.total.saving + option.offer.saving,
      }

      step = Step { parent: u32(i), option: option.number }
      if budget.covers(total) { next.push(Partial { total, ceiling: 0.0, step, pair: none }) }
    }
  }
}

// Returns the extensions that no other beats and that might reach the goal, with their ceilings.
fn Beam.unbeaten(self, extensions: [Partial], goal: Goal) -> List<Partial> {
  var kept = List<Partial>(), stairs = Stairs.new()
  for at in @order_of(extensions) {
    if not stairs.admit(extensions[Int(at)].total) { continue }
    var partial = extensions[Int(at)]
    if partial.pair is none {
      total = partial.total
      left = Budget { time: goal.budget.time - total.time, bytes: goal.budget.bytes - total.bytes }
      (rest, pair) = goal.ceilings.of_rest(@turn + 1, left)
      partial.ceiling = F64(total.saving) + rest
      partial.pair = pair
    }

    if partial.ceiling >= goal.to_beat { kept.push(partial) }
  }

  kept
}

// Returns the extensions' positions, from the greatest saving down. It sorts numbers that hold the
// top of a saving above a position, which is quick, and then sorts each run of ties properly.
fn Beam.order_of(self, extensions: [Partial]) -> List<u64> {
  first = extensions.first() else return []
  var least = first.total.saving, most = first.total.saving
  for partial in extensions {
    least = min(least, partial.total.saving)
    most = max(most, partial.total.saving)
  }

  position_bits = extensions.size.bit_width()
  var lost_bits = 0
  while (most - least) >> lost_bits >= i128(1) << (64 - position_bits) { lost_bits += 1 }
  var order = List.filled_by(extensions.size, i => {
    (u64((most - extensions[i].total.saving) >> lost_bits) << position_bits) | u64(i)
  })

  numbers.sort_u64s(edit order)
  var start = 0
  while start < order.size {
    top = order[start] >> position_bits
    var end = start
    while end < order.size and order[end] >> position_bits == top {
      order[end] -= top << position_bits
      end += 1
    }

    if end - start > 1 {
      order[start..end].sort_with((a, b) => @comes_before(extensions[Int(a)], extensions[Int(b)]))
    }

    start = end
  }

  order
}

fn Beam.comes_before(self, a: Partial, b: Partial) -> Bool {
  if a.total != b.total { return offer.comes_before(a.total, b.total) }
  if a.step.parent == b.step.parent { return a.step.option < b.step.option }
  @is_preferred(Int(a.step.parent), Int(b.step.parent))
}
