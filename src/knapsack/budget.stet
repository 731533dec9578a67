// The time and disk that a choice of offers may use.
import ./offer { Offer }

// The time is in microseconds.
pub data Budget { time: Int, bytes: Int }

pub fn Budget.covers(self, cost: Offer) -> Bool { cost.time <= @time and cost.bytes <= @bytes }

pub fn Budget.less(self, cost: Offer) -> Budget {
  Budget { time: @time - cost.time, bytes: @bytes - cost.bytes }
}
