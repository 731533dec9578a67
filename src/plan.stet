// Tonight's plan. The knapsack chooses it, and nothing that's over an allowance can be a Plan.
import ./knapsack { Choice, Draft }
import ./offer { Offer }
import ./prices { Budget }
import ./rebuild { Rebuild }
import ./search { Findings }

pub type Window = Duration where it >= 0s, "can't be negative"

pub data Allowance { window: Window, disk_bytes: Int } where disk_bytes >= 0

pub type Plan {
  pub readonly allowance: Allowance,
  pub readonly rebuilds: List<Rebuild?>,  // one place for each file, so none is rebuilt twice
  pub readonly most_missed: F64,          // how much more another choice might save
}
  // The rebuilds run one after another, and all the new files are on the disk together.
  claim @rebuilds.sum(micros_of) <= @allowance.window.micros()
  claim @rebuilds.sum(bytes_of) <= @allowance.disk_bytes

fn micros_of(slot: Rebuild?) -> Int {
  if slot is some(chosen) { chosen.time().micros() } else { 0 }
}

fn bytes_of(slot: Rebuild?) -> Int {
  if slot is some(chosen) { chosen.bytes() } else { 0 }
}

spec fn saving_of(slot: Rebuild?) -> Int {
  if slot is some(chosen) { chosen.saving() } else { 0 }
}

pub fn Plan.time(self) -> Duration { @rebuilds.sum(micros_of) * 1us }

pub fn Plan.bytes(self) -> Int { @rebuilds.sum(bytes_of) }

pub fn Allowance.covers(self, rebuild: Rebuild) -> Bool {
  rebuild.time() <= @window and rebuild.bytes() <= @disk_bytes
}

spec fn offers_in(files: [Findings]) -> [List<Offer>] {
  files.map(file => file.rebuilds.map(search.offer_of))
}

fn Allowance.budget(self) -> Budget { Budget { time: @window.micros(), bytes: @disk_bytes } }

// Starts to choose tonight's rebuilds from what was found for each file.
pub fn draft(files: [Findings], allowance: Allowance) -> Draft {
  claim result.files == offers_in(files) and result.budget == allowance.budget()

  Draft.new(files.map(file => file.rebuilds.map(search.offer_of)), allowance.budget())
}

// Makes a plan of one of a draft's choices.
pub fn Plan.new(files: [Findings], allowance: Allowance, choice: Choice) -> Plan {
  proved require choice.fits(offers_in(files), allowance.budget())
  claim result.rebuilds.sum(saving_of) == choice.saving
    and identical(result.most_missed, choice.most_missed)
  claim result.allowance == allowance and result.rebuilds.size == files.size
  claim every i, slot in result.rebuilds {
    if slot is some(chosen) { files[i].rebuilds.has(chosen) }
  }

  spec offers = knapsack.taken(offers_in(files), choice.picks)
  var rebuilds = List<Rebuild?>()
  for i, file in files {
    invariant rebuilds.sum(micros_of) == offers[..i].sum(offer => offer.time)
    invariant rebuilds.sum(bytes_of) == offers[..i].sum(offer => offer.bytes)
    invariant rebuilds.sum(saving_of) == offers[..i].sum(offer => offer.saving)

    rebuilds.push(choice.picks[i].map(pick => file.rebuilds[pick]))
  }

  Plan { allowance, rebuilds, most_missed: choice.most_missed }
}
