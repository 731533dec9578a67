// How long the batch system's disk takes to read and write pages.
import ./layout { Counts, PageSize, Reads }

pub type Seek = Duration where 0s <= it <= 1s, "has to be from 0s to 1s"
pub type Rate = Int where 1000 <= it <= 1 << 40

pub data Drive { seek: Seek, bytes_per_second: Rate }

// Returns the time of some scattered reads, each of which seeks and then transfers a page. So that
// it's exact, it's in microseconds times the drive's rate, and is only good for comparing.
pub fn Drive.read_cost(self, reads: Reads, page_size: PageSize) -> i128 {
  i128(reads) * (@seek.micros() * @bytes_per_second + page_size * 1_000_000)
}

// A pass transfers every page, and seeks for each that isn't primary. This is the microseconds that
// it takes, times the rate.
pub spec fn Drive.pass_work(self, counts: Counts, page_size: Int) -> Int {
  seeks = counts.overflow + counts.separate
  seeks * @seek.micros() * @bytes_per_second + (counts.primary + seeks) * page_size * 1_000_000
}

// Returns the time to read or write a whole file, rounded up to a microsecond. The primary pages
// lie in order, so only the others need a seek.
pub fn Drive.pass_time(self, counts: Counts, page_size: PageSize) -> Duration {
  spec exact = @pass_work(counts, page_size)
  claim exact <= result.micros() * @bytes_per_second < exact + @bytes_per_second
  claim 0 <= result.micros() < 1 << 58

  seeks = Int(counts.overflow) + Int(counts.separate)
  bytes = counts.pages() * page_size
  transfer = (i128(bytes) * 1_000_000 + @bytes_per_second - 1) / @bytes_per_second
  (seeks * @seek.micros() + Int(transfer)) * 1us
}

pub proof fn more_pages_take_longer(
  drive: Drive,
  fewer: Counts,
  more: Counts,
  page_size: PageSize,
) {
  require fewer.primary <= more.primary,
    fewer.overflow <= more.overflow,
    fewer.separate <= more.separate
  claim drive.pass_time(fewer, page_size) <= drive.pass_time(more, page_size)
}

test "a pass transfers every page, and seeks for those that aren't primary" {
  counts = Counts { primary: 997, overflow: 2, separate: 1, reads: 0 }
  expect Drive { seek: 8ms, bytes_per_second: 1_024_000 }.pass_time(counts, 1024) == 1s + 24ms
  expect Drive { seek: 0s, bytes_per_second: 1 << 40 }.pass_time(counts, 1024) == 1us
}

test "the slowest pass over the largest file is still exact" {
  counts = Counts { primary: 100_000_000, overflow: 100_000_000, separate: 50_000_000, reads: 0 }
  expect Drive { seek: 1s, bytes_per_second: 1000 }.pass_time(counts, 16384).seconds()
    == 150_000_000 + 250_000 * 16384
}
