import ./layout { Counts, Layout }

// A read of 1,024 bytes takes 9 ms, and one of 16,384 takes 24 ms.
const slow = Timing { drive: Drive { seek: 8ms, bytes_per_second: 1_024_000 }, changeover: 0s }

fn trial(page_size: PageSize, reads: Reads, grown_reads: Reads) -> Trial {
  Trial {
    layout: Layout { groups: 100, page_size, threshold: 0 },
    counts: Counts { primary: 100, overflow: 10, separate: 0, reads },
    grown_reads,
  }
}

test "a rebuild's saving, time and disk" {
  made = Rebuild.of(slow, trial(1024, 800, 900), trial(2048, 500, 550)) else panic("it's better")
  expect made.saving() == 300 + 350
  expect made.time() == (80ms + 110ms) + (80ms + 220ms)
  expect made.bytes() == 110 * 2048
}

test "a rebuild's time includes one changeover" (changeover: timing.Changeover) {
  made = Rebuild.of(Timing { ..slow, changeover }, trial(1024, 800, 900), trial(2048, 500, 550))
  expect made?.time() == 490ms + changeover
}

test "fewer reads aren't enough if they take longer" {
  expect Rebuild.of(slow, trial(1024, 800, 800), trial(16384, 300, 300)) is not none
  expect Rebuild.of(slow, trial(1024, 800, 800), trial(16384, 301, 300)) is none
  expect Rebuild.of(slow, trial(1024, 800, 800), trial(16384, 300, 301)) is none
}

test "a gain at one time doesn't excuse a loss at the other" {
  expect Rebuild.of(slow, trial(1024, 800, 9000), trial(1024, 801, 900)) is none
  expect Rebuild.of(slow, trial(1024, 800, 900), trial(1024, 100, 901)) is none
  expect Rebuild.of(slow, trial(1024, 800, 900), trial(1024, 800, 899)) is not none
}

test "a layout that saves no read is no improvement" {
  expect Rebuild.of(slow, trial(1024, 800, 900), trial(each(512, 1024), 800, 900)) is none
}
