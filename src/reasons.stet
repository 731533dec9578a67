// Why a plan leaves a file alone.
import ./eligibility { is_worthwhile }
import ./findings { Findings }
import ./plan { Allowance }

pub type Reason = forbidden | none_better | none_fits | saves_too_little | crowded_out | outdone

// Whether the file may have a rebuild that takes no more than this.
spec fn could_have(file: Findings, room: Allowance) -> Bool {
  file.rules.rebuild != :forbidden and any found in file.rebuilds {
    is_worthwhile(file, found) and found.time() <= room.window and found.bytes() <= room.disk_bytes
  }
}

// Returns why a file couldn't be rebuilt even if it had the night to itself.
pub fn by_itself(file: Findings, allowance: Allowance) -> Reason? {
  claim (result is none) == could_have(file, allowance)
  claim result is not some(:crowded_out | :outdone)

  if file.rules.is_never() { return :forbidden }
  if file.rebuilds.is_empty() { return :none_better }
  if allowance.covers_any(file) { return none }
  if file.rebuilds.any(rebuild => allowance.covers(rebuild)) {
    :saves_too_little
  } else {
    :none_fits
  }
}

// Returns why a plan with this allowance left a file alone.
pub fn in_plan(file: Findings, allowance: Allowance, left_by_musts: Allowance) -> Reason {
  claim (result == :crowded_out)
    == (could_have(file, allowance) and not could_have(file, left_by_musts))
  claim if result == :outdone { could_have(file, left_by_musts) }

  if by_itself(file, allowance) is some(reason) { return reason }
  if left_by_musts.covers_any(file) { :outdone } else { :crowded_out }
}
