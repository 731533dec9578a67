// A coarse table of some offers, which shows at one look that most of what they beat is beaten.
//
// An offer's saving is given as its shortfall from some greater one, so less is better throughout.
import cpu/simd512

const rows = 256
const columns = 32

// A cell has the least time of the offers that fall short by less than its row's shortfall, and
// take no more than its column's bytes. Row 0 has none.
pub type Screen { times: List<[Int; columns]>, scale: Scale }

type Scale { least_shortfall: u64, row_bits: Bits, least_bytes: Int, column_bits: Bits }
type Bits = Int where 0 <= it < 64

// Whether each cell that has a time stands for one of these offers.
pub spec fn Screen.is_of(self, shortfalls: [u64], times: [Int], bytes: [Int]) -> Bool {
  every row, cells in @times { are_cells(cells, row, shortfalls, times, bytes, @scale) }
}

spec fn are_cells(
  cells: [Int; columns],
  row: Int,
  shortfalls: [u64],
  times: [Int],
  bytes: [Int],
  scale: Scale,
) -> Bool {
  times.size == shortfalls.size and bytes.size == shortfalls.size and every column, time in cells {
    time == Int.max_value() or any i in 0..times.size {
      times[i] == time
        and shortfalls[i] >= scale.least_shortfall
        and (shortfalls[i] - scale.least_shortfall) >> scale.row_bits < row
        and bytes[i] - scale.least_bytes <= column * (1 << scale.column_bits)
    }
  }
}

// The shortfalls must rise, and no cost can be negative.
pub simd fn Screen.of(shortfalls: [u64], times: [Int], bytes: [Int]) -> Screen? {
  require times.size == shortfalls.size, bytes.size == shortfalls.size
  claim if result is some(screen) { screen.is_of(shortfalls, times, bytes) }

  simd512.enable()
  (least_shortfall, least_bytes) = (try shortfalls.first(), try bytes.min())
  row_bits = ((try shortfalls.last() - least_shortfall) / (rows - 1)).bit_width()
  column_bits = ((try bytes.max() - least_bytes) / (columns - 1)).bit_width()
  scale = Scale { least_shortfall, row_bits, least_bytes, column_bits }

  var table = List<[Int; columns]>(), quickest = [Int.max_value(); columns]
  table.reserve(rows)
  for i in 0..shortfalls.size {
    invariant are_cells(quickest, table.size, shortfalls, times, bytes, scale)

    own_row = (shortfalls[i] - least_shortfall) >> row_bits
    while table.size <= own_row {
      invariant every row, cells in table { are_cells(cells, row, shortfalls, times, bytes, scale) }

      table.push(quickest)
    }

    first_column = (bytes[i] - least_bytes).ceil_div(1 << column_bits)
    time = times[i]
    for k in 0..columns {
      quickest[k] = if k >= first_column { min(quickest[k], time) } else { quickest[k] }
    }
  }

  table.grow_to(rows, quickest)
  Screen { times: table, scale }
}

// If this is true, one of the offers saves more, for less time and no more bytes.
pub inline fn Screen.beats(self, shortfall: u64, time: Int, bytes: Int) -> Bool {
  claim every shortfalls: List<u64>, times: List<Int>, sizes: List<Int> {
    if result and @is_of(shortfalls, times, sizes) {
      any i in 0..times.size {
        shortfalls[i] < shortfall and times[i] < time and sizes[i] <= bytes
      }
    }
  }

  Scale { least_shortfall, row_bits, least_bytes, column_bits } = @scale
  row = min(shortfall.saturating_sub(least_shortfall) >> row_bits, rows - 1)
  column = ((bytes - least_bytes) >> column_bits).clamp(0, columns - 1)

  (@times[Int(row)][column] < time) & (bytes >= least_bytes)
}
