// Forecasts what a file will hold once it has grown.
import parallel
import random
import ./record { Record }
import ./records { max_bytes, max_records }

pub type Hundredths = Decimal(2)
pub type Percent = Hundredths where it >= 0, "can't be negative"
pub type Months = Int where it >= 0, "can't be negative"

pub type Outgrown {}

pub Outgrown is Shown {
  fn text(self) -> LogLine {
    "it would grow past 100,000,000 records or 256 GiB, so try fewer --months"
  }
}

// Returns how many records a file gains, with its growth compounded each month.
pub fn added_count(count: Size, monthly: Percent, months: Months) -> Size fails Outgrown {
  if count == 0 { return 0 }
  factor = (1.0 + F64(monthly.units) / 10_000.0).pow(F64(months))
  total = (F64(count) * factor).round().to_int(count, max_records) else fail Outgrown {}
  total - count
}

// Returns the records and `added` made-up ones, in the order of their hashes.
//
// The new records take their sizes from an even sample of the old. They have no accesses of their
// own, so a forecast is of what today's accesses will cost in the more crowded file. Copying the
// accesses too would let the chance copy of one busy record decide the plan.
pub fn grow(items: [Record], added: Size) -> List<Record> fails Outgrown {
  require added == 0 or not items.is_empty()

  var grown = List<Record>(), rng = random.new(0)
  grown.reserve(items.size + added)
  grown.extend(items)
  for i in 0..added {
    sample = items[(2 * i + 1) * items.size / (2 * added)]
    grown.push(Record.new(u32.wrap(rng.next()), sample.length(), 0, sample.key_size()))
  }

  if grown.sum(record => record.inline_bytes()) > max_bytes { fail Outgrown {} }
  parallel.sort_by_int(edit grown, record => Int(record.hash()))
  grown
}
