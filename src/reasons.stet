// Why a plan leaves a file alone.
import ./plan { Allowance }
import ./search { Findings }

pub type Reason = forbidden | none_better | none_fits | saves_too_little | outdone

// Returns why a file couldn't be rebuilt even if it had the night to itself.
pub fn by_itself(file: Findings, allowance: Allowance) -> Reason? {
  if file.rules.rebuild == :forbidden { return :forbidden }
  if file.rebuilds.is_empty() { return :none_better }
  if allowance.covers_any(file) { return none }
  if file.rebuilds.any(rebuild => allowance.covers(rebuild)) {
    :saves_too_little
  } else {
    :none_fits
  }
}
