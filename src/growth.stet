// Forecasts what a file will hold once it has grown.
import random
import ./block { Sheet }
import ./record { Record, are_in_order, forecast_items }
import ./records { Records, Sorter, max_bytes, max_length, max_records }

pub type Hundredths = Decimal(2)
pub type Percent = Hundredths where it >= 0, "can't be negative"
pub type Months = Int where it >= 0, "can't be negative"

pub type Outgrown {}

pub Outgrown is Shown {
  fn text(self) -> LogLine {
    "it would grow past 100,000,000 records or 256 GiB, so try fewer --months"
  }
}

// Returns how many records a file gains, with its growth compounded each month.
pub fn added_count(count: Size, monthly: Percent, months: Months) -> Size fails Outgrown {
  if count == 0 { return 0 }
  factor = (1.0 + F64(monthly.units) / 10_000.0).pow(F64(months))
  total = (F64(count) * factor).round().to_int(count, max_records) else fail Outgrown {}
  total - count
}

// Returns `added` made-up records, in the order of their hashes. Their keys have only a size.
//
// The new records take their sizes from an even sample of the old. They have no accesses of their
// own, so a forecast is of what today's accesses will cost in the more crowded file. Copying the
// accesses too would let the chance copy of one busy record decide the plan.
pub fn newcomers(source: Records, added: Size) -> List<Record> fails Outgrown {
  require added == 0 or source.count > 0
  claim if succeeds {
    result.size == added and are_in_order(forecast_items(result))
  }

  var sorter = Sorter.new(added), rng = random.new(0), bytes = source.inline_bytes
  var sheet = Sheet.new(), blocks_read = 0, sheet_start = 0
  for i in 0..added {
    at = (2 * i + 1) * source.count / (2 * added)
    while at - sheet_start >= sheet.count {
      sheet_start += sheet.count
      source.unpack_numbers(blocks_read, edit sheet)
      blocks_read += 1
    }

    sample = sheet.get(at - sheet_start)
    sorter.add(Record {
      hash: u32.wrap(rng.next()),
      length: sample.length,
      accesses: 0,
      key_size: sample.key_size,
    })

    bytes += sample.inline_bytes()
  }

  if bytes > max_bytes { fail Outgrown {} }
  sorted = sorter.by_hash()
  if sorted.size != added or not is_in_order(sorted) { panic("the newcomers weren't sorted") }
  sorted
}

fn is_in_order(made: [Record]) -> Bool {
  claim if result { are_in_order(forecast_items(made)) }

  var last_hash: u32 = 0
  for at, record in made {
    invariant are_in_order(forecast_items(made)[..at])
    invariant every i in 0..at { made[i].hash <= last_hash }

    if record.hash < last_hash or record.length > max_length { return false }
    last_hash = record.hash
  }

  true
}
