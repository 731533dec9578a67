// The order in which a partial choice tries the next file's options.
part of beam

// The options for choices whose ceilings are at one pair of prices, from the least loss of ceiling
// up. It ends with a row of infinite losses.
type Menu { losses: List<F64>, codes: List<u64> }

// Leaves out any option that would take even the highest ceiling below what's to be beaten.
fn Menu.new(
  options: [Offer],
  coding: Coding,
  most: i128,
  goal: Goal,
  turn: Int,
  pair: Pair,
  highest: F64,
) -> Menu {
  claim result.lists(options, coding, goal, turn, pair, highest)

  spec are_finite = every option in options {
    -1e22 <= goal.ceilings.loss(turn, pair, option) <= 1e22
  }

  var worthwhile = List<(F64, u64)>()
  for number, option in options {
    invariant if are_finite {
      every entry in worthwhile { -1e22 <= entry.0 <= 1e22 }
    }

    invariant every done in 0..number {
      loss = goal.ceilings.loss(turn, pair, options[done])
      if highest - loss >= goal.to_beat and coding.has_room(0, done) {
        any entry in worthwhile { identical(entry.0, loss) and coding.is_option(entry.1, done) }
      }
    }

    loss = goal.ceilings.least_loss(turn, pair, option)
    if highest - loss >= goal.to_beat {
      worthwhile.push((loss, coding.code(most - option.saving, 0, number)))
    }
  }

  worthwhile.sort_by(option => option.0)
  spec sorted = worthwhile
  prove if are_finite {
    every j in 0..sorted.size {
      every i in 0..=j { -1e22 <= sorted[i].0 <= sorted[j].0 }
    }
  }

  worthwhile.grow_by(lanes, (F64.infinity(), 0))
  menu = Menu {
    losses: worthwhile.map(option => option.0),
    codes: worthwhile.map(option => option.1),
  }

  prove every at, entry in sorted {
    every number in 0..options.size {
      if are_finite and coding.is_option(entry.1, number) { menu.has(at, number, entry.0, coding) }
    }
  }

  menu
}

// Adds a parent's code to each of the options from `from` on that leave its ceiling as high as the
// floor. They go after the first `size` codes. Returns the new size, and where it stopped.
inline fn Menu.add_options(
  self,
  from: Size,
  ceiling: F64,
  floor: F64,
  code: u64,
  edit codes: List<u64>,
  size: Size,
) -> (Size, Size) {
  require size <= codes.size
  claim from <= result.1 < @losses.size
    and result.1 <= @codes.size
    and not (ceiling - @losses[result.1] >= floor)
  claim result.0 == size + result.1 - from <= codes.size and codes[..size] == (old codes)[..size]
  claim every j in from..result.1 { codes[size + j - from] == code +% @codes[j] }

  var at = from, end = size
  loop {
    invariant from <= at
      and end == size + at - from <= codes.size
      and codes[..size] == (old codes)[..size]

    if codes.size < end + lanes { codes.grow_to(end + 128 * lanes, 0) }
    losses = @losses[at..at + lanes]
    own_codes = @codes[at..at + lanes]
    var row = [u64(0); lanes], reached: u32 = 0
    for k in 0..lanes {
      reached |= if ceiling - losses[k] >= floor { u32(1) << k } else { 0 }
    }

    for k in 0..lanes { row[k] = code +% own_codes[k] }
    codes[end..end + lanes].copy_from(row)
    count = (~reached).trailing_zeros()
    prove count <= lanes and if count < lanes { not (ceiling - losses[count] >= floor) }

    end += count
    at += count
    if count < lanes { return (end, at) }
  }
}
