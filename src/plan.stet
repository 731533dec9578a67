// Tonight's plan, which planner.stet chooses. Nothing that's over an allowance can be a Plan.
part proofs/plan

import ./eligibility { saves_enough }
import ./findings { Findings }
import ./rebuild { Rebuild }
import ./timing { Timing }

pub type Window = Duration where it >= 0s, "can't be negative"

pub data Allowance { window: Window, disk_bytes: Int } where disk_bytes >= 0

pub type Plan {
  pub readonly allowance: Allowance,
  pub readonly rebuilds: List<Rebuild?>,  // one place for each file, so none is rebuilt twice
  pub readonly most_missed: F64,          // how much more another choice might save
}
  // The rebuilds run one after another, and all the new files are on the disk together.
  claim @rebuilds.sum(micros_of) <= @allowance.window.micros()
  claim @rebuilds.sum(bytes_of) <= @allowance.disk_bytes

pub fn Plan.new(allowance: Allowance, take rebuilds: List<Rebuild?>, most_missed: F64) -> Plan {
  proved require rebuilds.sum(micros_of) <= allowance.window.micros()
  proved require rebuilds.sum(bytes_of) <= allowance.disk_bytes

  Plan { allowance, rebuilds, most_missed }
}

pub fn micros_of(slot: Rebuild?) -> Int {
  if slot is some(chosen) { chosen.time().micros() } else { 0 }
}

fn changeover_of(slot: Rebuild?) -> Int {
  if slot is some(chosen) { chosen.timing.changeover.micros() } else { 0 }
}

pub fn bytes_of(slot: Rebuild?) -> Int {
  if slot is some(chosen) { chosen.bytes() } else { 0 }
}

// The microseconds to read the old file and write the new one.
spec fn passes_of(slot: Rebuild?) -> Int {
  Rebuild { timing, before, after } = slot else return 0
  timing.drive.pass_time(before.counts, before.layout.page_size).micros()
    + timing.drive.pass_time(after.counts, after.layout.page_size).micros()
}

pub spec fn saving_of(slot: Rebuild?) -> Int {
  if slot is some(chosen) { chosen.saving() } else { 0 }
}

pub fn Plan.time(self) -> Duration {
  claim result.micros() == @rebuilds.sum(micros_of)

  @rebuilds.sum(micros_of) * 1us
}

// Returns the part of its time that goes in changeovers.
pub fn Plan.changeovers(self) -> Duration {
  claim every timing: Timing {
    if @has_timing(timing) {
      result.micros() == @rebuilds.count(slot => slot is not none) * timing.changeover.micros()
    }
  } by {
    one_changeover_each(@rebuilds, timing)
  }

  // However many files there are to stop and start, that leaves the time to rebuild them.
  claim result.micros() + @rebuilds.sum(passes_of) <= @allowance.window.micros()

  proof changeovers_are_a_part(@rebuilds)
  @rebuilds.sum(changeover_of) * 1us
}

pub spec fn Plan.has_timing(self, timing: Timing) -> Bool {
  every slot in @rebuilds {
    if slot is some(chosen) { chosen.timing == timing }
  }
}

pub fn Plan.bytes(self) -> Int { @rebuilds.sum(bytes_of) }

// Returns what's left of the allowance after its rebuilds of the files that must be rebuilt.
pub fn Plan.left_by_musts(self, files: [Findings]) -> Allowance {
  proved require @rebuilds.size == files.size

  spec places = range_list(0, files.size)
  claim @allowance.window.micros() - result.window.micros()
    == places.sum(i => if files[i].rules.is_must() { micros_of(@rebuilds[i]) } else { 0 })
  claim @allowance.disk_bytes - result.disk_bytes
    == places.sum(i => if files[i].rules.is_must() { bytes_of(@rebuilds[i]) } else { 0 })

  required =
    List.filled_by(files.size, i => if files[i].rules.is_must() { @rebuilds[i] } else { none })
  prove every i, slot in required { 0 <= micros_of(slot) <= micros_of(@rebuilds[i]) }
  prove 0 <= required.sum(micros_of) <= @rebuilds.sum(micros_of)
  Allowance {
    window: @allowance.window - required.sum(micros_of) * 1us,
    disk_bytes: @allowance.disk_bytes - required.sum(bytes_of),
  }
}

pub fn Allowance.covers(self, rebuild: Rebuild) -> Bool {
  rebuild.time() <= @window and rebuild.bytes() <= @disk_bytes
}

// Whether one of the file's possible rebuilds fits.
pub fn Allowance.covers_any(self, file: Findings) -> Bool {
  file.rebuilds.any(rebuild => saves_enough(file, rebuild) and @covers(rebuild))
}
