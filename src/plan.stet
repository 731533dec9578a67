// Tonight's plan. The knapsack chooses it, and nothing that's over an allowance can be a Plan.
import ./choices
import ./drive { Drive }
import ./eligibility { is_worthwhile, possible_rebuilds, saves_enough }
import ./findings { Findings, is_matched }
import ./knapsack { Choice }
import ./musts { Draft }
import ./offer { File, Offer, offers_of, picked }
import ./prices { Budget }
import ./rebuild { Rebuild, offer_of }

pub type Window = Duration where it >= 0s, "can't be negative"

pub data Allowance { window: Window, disk_bytes: Int } where disk_bytes >= 0

pub type Plan {
  pub readonly allowance: Allowance,
  pub readonly rebuilds: List<Rebuild?>,  // one place for each file, so none is rebuilt twice
  pub readonly most_missed: F64,          // how much more another choice might save
}
  // The rebuilds run one after another, and all the new files are on the disk together.
  claim @rebuilds.sum(micros_of) <= @allowance.window.micros()
  claim @rebuilds.sum(bytes_of) <= @allowance.disk_bytes

fn micros_of(slot: Rebuild?) -> Int {
  if slot is some(chosen) { chosen.time().micros() } else { 0 }
}

fn changeover_of(slot: Rebuild?) -> Int {
  if slot is some(chosen) { chosen.drive.changeover.micros() } else { 0 }
}

fn bytes_of(slot: Rebuild?) -> Int {
  if slot is some(chosen) { chosen.bytes() } else { 0 }
}

// The microseconds to read the old file and write the new one.
spec fn passes_of(slot: Rebuild?) -> Int {
  Rebuild { drive, before, after } = slot else return 0
  drive.pass_time(before.counts, before.layout.page_size).micros()
    + drive.pass_time(after.counts, after.layout.page_size).micros()
}

spec fn saving_of(slot: Rebuild?) -> Int {
  if slot is some(chosen) { chosen.saving() } else { 0 }
}

pub fn Plan.time(self) -> Duration {
  claim result.micros() == @rebuilds.sum(micros_of)

  @rebuilds.sum(micros_of) * 1us
}

// Returns the part of its time that goes in changeovers.
pub fn Plan.changeovers(self) -> Duration {
  claim every drive: Drive {
    if @is_timed_on(drive) {
      result.micros() == @rebuilds.count(slot => slot is not none) * drive.changeover.micros()
    }
  } by {
    one_changeover_each(@rebuilds, drive)
  }

  // However many files there are to stop and start, that leaves the time to rebuild them.
  claim result.micros() + @rebuilds.sum(passes_of) <= @allowance.window.micros()

  proof changeovers_are_a_part(@rebuilds)
  @rebuilds.sum(changeover_of) * 1us
}

pub spec fn Plan.is_timed_on(self, drive: Drive) -> Bool {
  every slot in @rebuilds {
    if slot is some(chosen) { chosen.drive == drive }
  }
}

pub fn Plan.bytes(self) -> Int { @rebuilds.sum(bytes_of) }

// Returns what's left of the allowance after its rebuilds of the files that must be rebuilt.
pub fn Plan.left_by_musts(self, files: [Findings]) -> Allowance {
  proved require @rebuilds.size == files.size

  spec places = range_list(0, files.size)
  claim @allowance.window.micros() - result.window.micros()
    == places.sum(i => if files[i].rules.is_must() { micros_of(@rebuilds[i]) } else { 0 })
  claim @allowance.disk_bytes - result.disk_bytes
    == places.sum(i => if files[i].rules.is_must() { bytes_of(@rebuilds[i]) } else { 0 })

  required =
    List.filled_by(files.size, i => if files[i].rules.is_must() { @rebuilds[i] } else { none })
  prove every i, slot in required { 0 <= micros_of(slot) <= micros_of(@rebuilds[i]) }
  prove 0 <= required.sum(micros_of) <= @rebuilds.sum(micros_of)
  Allowance {
    window: @allowance.window - required.sum(micros_of) * 1us,
    disk_bytes: @allowance.disk_bytes - required.sum(bytes_of),
  }
}

pub fn Allowance.covers(self, rebuild: Rebuild) -> Bool {
  rebuild.time() <= @window and rebuild.bytes() <= @disk_bytes
}

// Whether one of the file's possible rebuilds fits.
pub fn Allowance.covers_any(self, file: Findings) -> Bool {
  file.rebuilds.any(rebuild => saves_enough(file, rebuild) and @covers(rebuild))
}

// Whether no other rebuilds save more than these, plus what the plan says that it may have missed.
// The others have to fit the allowance and take in each file that must be rebuilt, and each has to
// be worthwhile, and matched by one that was found for its file.
pub spec fn Plan.owns_up(self, files: [Findings]) -> Bool {
  if musts.are_modest(files_in(files)) {
    every others: List<Rebuild?> {
      if is_alternative(others, files, @allowance) {
        others.sum(saving_of) <= @rebuilds.sum(saving_of) + @most_missed.to_int_clamped(0)
      }
    }
  }
}

// Whether no file was found to have a better possible rebuild that fits in what the others leave.
pub spec fn Plan.wastes_nothing(self, files: [Findings]) -> Bool {
  time_left = @allowance.window.micros() - @rebuilds.sum(micros_of)
  bytes_left = @allowance.disk_bytes - @rebuilds.sum(bytes_of)
  @rebuilds.size == files.size and every i, slot in @rebuilds {
    offer_in(slot).is_best_within(offers_in(files)[i], time_left, bytes_left)
  }
}

pub spec fn is_alternative(others: [Rebuild?], files: [Findings], allowance: Allowance) -> Bool {
  others.size == files.size
    and others.sum(micros_of) <= allowance.window.micros()
    and others.sum(bytes_of) <= allowance.disk_bytes
    and every i, slot in others {
      if slot is some(other) {
        is_worthwhile(files[i], other) and is_matched(other, files[i].rebuilds)
      } else {
        not files[i].rules.is_must()
      }
    }
}

pub spec fn has_no_plan(files: [Findings], allowance: Allowance) -> Bool {
  every others: List<Rebuild?> { not is_alternative(others, files, allowance) }
}

spec fn offer_in(slot: Rebuild?) -> Offer {
  if slot is some(one) { offer_of(one) } else { Offer {} }
}

proof fn changeovers_are_a_part(rebuilds: [Rebuild?]) {
  decreases rebuilds.size
  claim rebuilds.sum(changeover_of) + rebuilds.sum(passes_of) == rebuilds.sum(micros_of)
  claim rebuilds.sum(changeover_of) >= 0 and rebuilds.sum(passes_of) >= 0

  if rebuilds.size > 0 { changeovers_are_a_part(rebuilds[1..]) }
}

proof fn one_changeover_each(rebuilds: [Rebuild?], drive: Drive) {
  decreases rebuilds.size

  spec each_takes = drive.changeover.micros()
  claim if (every slot in rebuilds { slot is none or changeover_of(slot) == each_takes }) {
    rebuilds.sum(changeover_of) == rebuilds.count(slot => slot is not none) * each_takes
  }

  if rebuilds.size > 0 { one_changeover_each(rebuilds[1..], drive) }
}

proof fn alternative_is_a_way(others: [Rebuild?], files: [Findings], allowance: Allowance) {
  require is_alternative(others, files, allowance)

  spec offers = others.map(slot => offer_in(slot))
  claim choices.is_a_way(offers, files_in(files), allowance.budget())
  claim offers.sum(offer => offer.saving) == others.sum(saving_of)

  prove every i, slot in others { choices.is_on_offer(offers[i], offers_in(files)[i]) } by {
    spec options = choices.options_of(offers_in(files)[i])
    prove options[0] == Offer {}
      and every k, found in possible_rebuilds(files[i]) { options[k + 1] == offer_of(found) }
    if slot is some(other) { prove is_matched(other, possible_rebuilds(files[i])) }
  }
}

proof fn fits_by_itself(others: [Rebuild?], files: [Findings], allowance: Allowance) {
  require is_alternative(others, files, allowance)
  claim every i, slot in others {
    if slot is not none { allowance.covers_any(files[i]) }
  }

  prove every slot in others { micros_of(slot) >= 0 and bytes_of(slot) >= 0 }
}

spec fn files_in(files: [Findings]) -> [File] { files.map(file_of) }

spec fn offers_in(files: [Findings]) -> [List<Offer>] { offers_of(files_in(files)) }

fn Allowance.budget(self) -> Budget { Budget { time: @window.micros(), bytes: @disk_bytes } }

// The position of the first file that must be rebuilt, but couldn't be even by itself.
pub data Unfit { at: Int }

fn file_of(file: Findings) -> File {
  claim never panics

  File { offers: possible_rebuilds(file).map(offer_of), is_must: file.rules.is_must() }
}

// Starts to choose tonight's rebuilds from what was found for each file. It fails if it has no plan
// that rebuilds all that must be.
pub fn draft(files: [Findings], allowance: Allowance) -> Draft {
  claim if succeeds {
    result.files == files_in(files) and result.budget == allowance.budget()
  }

  // Unless it says that there were too many choices to tell, it's certain that there's no plan.
  claim if fails Unfit or fails :too_costly { has_no_plan(files, allowance) }
  claim if fails {
    any file in files { file.rules.is_must() }
  }

  prove every others: List<Rebuild?> {
    if is_alternative(others, files, allowance) {
      not choices.has_no_way(files_in(files), allowance.budget()) and every file in files {
        if file.rules.is_must() { allowance.covers_any(file) }
      }
    }
  } by {
    alternative_is_a_way(others, files, allowance)
    fits_by_itself(others, files, allowance)
  }

  if files.find_where(file => file.rules.is_must() and not allowance.covers_any(file)) is some(at) {
    fail Unfit { at }
  }

  Draft.new(files.map(file_of), allowance.budget())
}

// Makes a plan of one of a draft's choices.
pub fn Plan.new(files: [Findings], allowance: Allowance, choice: Choice) -> Plan {
  proved require choice.obeys(files_in(files), allowance.budget())
  claim result.rebuilds.sum(saving_of) == choice.saving
    and identical(result.most_missed, choice.most_missed)
  claim if musts.owns_up(choice, files_in(files), allowance.budget()) { result.owns_up(files) }
  claim if choice.wastes_nothing(offers_in(files), allowance.budget()) {
    result.wastes_nothing(files)
  }

  claim result.allowance == allowance and result.rebuilds.size == files.size
  claim every i, slot in result.rebuilds {
    if slot is some(chosen) {
      files[i].rebuilds.has(chosen) and is_worthwhile(files[i], chosen)
    } else {
      not files[i].rules.is_must()
    }
  }

  spec offers = knapsack.taken(offers_in(files), choice.picks)
  var rebuilds = List<Rebuild?>()
  for i, file in files {
    invariant rebuilds.sum(micros_of) == offers[..i].sum(offer => offer.time)
    invariant rebuilds.sum(bytes_of) == offers[..i].sum(offer => offer.bytes)
    invariant rebuilds.sum(saving_of) == offers[..i].sum(offer => offer.saving)

    possible = possible_rebuilds(file)
    slot = choice.picks[i].map(pick => possible[pick])

    // A pick is a place among the possible rebuilds. Without these steps, the proof is slow.
    prove offers_in(files)[i] == possible.map(offer_of)
    prove offers[i] == picked(offers_in(files)[i], choice.picks[i])
    prove offer_in(slot) == offers[i]
    rebuilds.push(slot)
  }

  prove every i, slot in rebuilds { offer_in(slot) == offers[i] }
  prove every others: List<Rebuild?> {
    if musts.owns_up(choice, files_in(files), allowance.budget())
        and musts.are_modest(files_in(files))
        and is_alternative(others, files, allowance) {
      others.sum(saving_of) <= choice.upper_bound()
    }
  } by {
    alternative_is_a_way(others, files, allowance)
  }

  Plan { allowance, rebuilds, most_missed: choice.most_missed }
}
