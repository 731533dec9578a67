// Decides whether one layout is an improvement on another, and what the change would cost.
import ./drive { Drive }
import ./knapsack/offer { Offer }
import ./layout { PageSize, Reads }
import ./study { Trial }
import ./timing { Timing }

// A change of layout that's an improvement, however slight. Only `Rebuild.of` can make one. Whether
// a file may have it is up to eligibility.stet.
pub type Rebuild {
  pub readonly timing: Timing,
  pub readonly before: Trial,
  pub readonly after: Trial,
}
  claim is_improvement(@timing.drive, @before, @after)

// The new layout takes no more reads and no more time, either now or later, and it saves a read.
spec fn is_improvement(drive: Drive, before: Trial, after: Trial) -> Bool {
  old_read = read_time(drive, before.layout.page_size)
  new_read = read_time(drive, after.layout.page_size)

  after.counts.reads <= before.counts.reads
    and after.grown_reads <= before.grown_reads
    and after.counts.reads * new_read <= before.counts.reads * old_read
    and after.grown_reads * new_read <= before.grown_reads * old_read
    and after.counts.reads + after.grown_reads < before.counts.reads + before.grown_reads
}

// A read takes a seek plus page_size / rate seconds. This is that in microseconds, times the rate.
spec fn read_time(drive: Drive, page_size: Int) -> Int {
  drive.seek.micros() * drive.bytes_per_second + page_size * 1_000_000
}

pub fn Rebuild.of(timing: Timing, before: Trial, after: Trial) -> Rebuild? {
  claim never panics
  claim (result is not none) == is_improvement(timing.drive, before, after)
  claim if result is some(made) {
    made.timing == timing and made.before == before and made.after == after
  }

  drive = timing.drive
  pages = (before.layout.page_size, after.layout.page_size)
  if is_worse(drive, (before.counts.reads, after.counts.reads), pages) { return none }
  if is_worse(drive, (before.grown_reads, after.grown_reads), pages) { return none }
  if before.counts.reads == after.counts.reads and before.grown_reads == after.grown_reads {
    return none
  }

  Rebuild { timing, before, after }
}

// Each pair is the value before the rebuild and the one after it.
fn is_worse(drive: Drive, reads: (Reads, Reads), page_size: (PageSize, PageSize)) -> Bool {
  reads.1 > reads.0 or drive.read_cost(reads.1, page_size.1) > drive.read_cost(reads.0, page_size.0)
}

// Returns the reads that are saved over two days: tomorrow, and the last day of the forecast.
pub fn Rebuild.saving(self) -> Int {
  claim never panics
  claim result > 0

  (@before.counts.reads - @after.counts.reads) + (@before.grown_reads - @after.grown_reads)
}

// Returns how long the file is away. A rebuild reads the old file once, writes the new one, and
// takes one changeover.
pub fn Rebuild.time(self) -> Duration {
  claim never panics

  // It's rounded up, by less than a microsecond for each file.
  spec rate = @timing.drive.bytes_per_second
  spec exact = @timing.drive.pass_work(@before.counts, @before.layout.page_size)
    + @timing.drive.pass_work(@after.counts, @after.layout.page_size)
    + @timing.changeover.micros() * rate
  claim exact <= result.micros() * rate < exact + 2 * rate

  @timing.drive.pass_time(@before.counts, @before.layout.page_size)
    + @timing.drive.pass_time(@after.counts, @after.layout.page_size)
    + @timing.changeover
}

// The old file is kept until morning, so the whole of the new one needs free space.
pub fn Rebuild.bytes(self) -> Int {
  spec counts = @after.counts
  claim result == (counts.primary + counts.overflow + counts.separate) * @after.layout.page_size

  @after.bytes()
}

pub fn offer_of(rebuild: Rebuild) -> Offer {
  Offer { time: rebuild.time().micros(), bytes: rebuild.bytes(), saving: rebuild.saving() }
}
