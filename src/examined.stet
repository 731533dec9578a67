// A file whose layouts have been searched, and the copies that confirm a night's rebuilds.
import parallel
import ./counting
import ./eligibility { is_allowed, is_worthwhile }
import ./findings { Findings }
import ./floats
import ./layout { Layout }
import ./plan { Allowance, Plan }
import ./planner { Unfit }
import ./rebuild { Rebuild }
import ./records { Records }
import ./replica { Measured }
import ./search
import ./study { Study }
import ./timing { Timing }

// A file's records are kept only if it could be rebuilt tonight.
pub type Examined {
  pub readonly name: Text,
  pub readonly findings: Findings,
  pub readonly file: ProofOnly<Study>,
  pub readonly timing: ProofOnly<Timing>,
  source: Records?,
}
  // The name, the findings and the records are all one file's.
  claim @name == @file.name and @findings.present.layout == @file.present
  claim @findings.rules == @file.rules
  claim if @source is some(kept) { identical(kept, @file.records) }
  claim every found in @findings.rebuilds {
    found.before == @findings.present and found.timing == @timing and is_allowed(found, @file.rules)
  }
  claim if floats.are_exact() {
    @findings.are_true_of(@file) and search.is_complete(@findings, @file, @timing)
  }

pub fn Examined.new(take file: Study, timing: Timing, allowance: Allowance) -> Examined {
  claim identical(result.file, old file) and result.timing == timing

  findings = search.search(file, timing, file.rules)
  could_fit = allowance.covers_any(findings)
  name = copy file.name
  spec whole = file
  Examined {
    name,
    findings,
    file: proof_only(whole),
    timing: proof_only(timing),
    source: if could_fit { file.into_records() } else { none },
  }
}

// Whether there are copies just if there's a rebuild, and they were made from this file's records.
pub spec fn Examined.has_confirmed(self, slot: Rebuild?, copies: Measured?) -> Bool {
  rebuild = slot else return copies is none
  copies is some(measured)
    and study.are_copies(measured, @file.records, rebuild.before, rebuild.after)
}

fn Examined.confirm(self, slot: Rebuild?) -> Measured? {
  claim @has_confirmed(slot, result)

  rebuild = try slot
  source = @source else panic("a rebuild that's chosen could fit")
  study.confirm(@name, source, rebuild.before, rebuild.after)
}

// Each list has an item for each file.
pub type Confirmed { pub readonly plan: Plan, pub readonly measured: List<Measured?> }

// Whether each rebuild is a worthwhile one that was found for its own file, and was confirmed on
// that file, and each file that must be rebuilt is.
pub spec fn Confirmed.is_for(self, files: [Examined]) -> Bool {
  @plan.rebuilds.size == files.size and @measured.size == files.size and every i, file in files {
    file.has_confirmed(@plan.rebuilds[i], @measured[i])
      and if @plan.rebuilds[i] is some(chosen) {
        file.findings.rebuilds.has(chosen) and is_worthwhile(file.findings, chosen)
      } else {
        not file.findings.rules.is_must()
      }
  }
}

// Chooses tonight's rebuilds, and confirms each on copies.
pub fn Confirmed.new(files: [Examined], allowance: Allowance) -> Confirmed {
  claim if succeeds { result.is_for(files) and result.plan.allowance == allowance }
  claim if succeeds {
    planner.owns_up(result.plan, files.map(file => file.findings))
  }

  claim if succeeds {
    planner.wastes_nothing(result.plan, files.map(file => file.findings))
  }

  claim if fails Unfit or fails :too_costly {
    planner.has_no_plan(files.map(file => file.findings), allowance)
  }

  claim if fails {
    any file in files { file.findings.rules.is_must() }
  }

  // No file is given a layout in which its accesses really take more reads, today or later.
  claim if succeeds and floats.are_exact() {
    every i, slot in result.plan.rebuilds {
      if slot is some(chosen) { is_no_slower(files[i].file, chosen.after.layout) }
    }
  }

  // Unless it must be rebuilt, no file is taken away to be left with over 95% of its real reads.
  claim if succeeds and floats.are_exact() {
    every i, slot in result.plan.rebuilds {
      if slot is some(chosen) and not files[i].file.rules.is_must() {
        100 * reads_in(files[i].file, chosen.after.layout)
          <= 95 * reads_in(files[i].file, files[i].file.present)
      }
    }
  }

  findings = files.map(file => file.findings)
  draft = planner.draft(findings, allowance)

  // The final choice takes one core a while, and seldom changes much. So meanwhile the others make
  // the copies for the first choice.
  first = planner.plan_of(findings, allowance, draft.first_choice())
  (choice, early) = parallel.both_complete(
    () => draft.final_choice(),
    () => parallel.filled_by(files.size, i => files[i].confirm(first.rebuilds[i])),
  )

  chosen = planner.plan_of(findings, allowance, choice)
  measured = parallel.filled_by(files.size, i => {
    if chosen.rebuilds[i] == first.rebuilds[i] { return early[i] }
    files[i].confirm(chosen.rebuilds[i])
  })

  Confirmed { plan: chosen, measured }
}

// Today's reads and the forecast's together.
spec fn reads_in(file: Study, tried: Layout) -> Int {
  counting.reads(file.records.items(), tried) + counting.reads(file.grown(), tried)
}

spec fn is_no_slower(file: Study, tried: Layout) -> Bool {
  counting.reads(file.records.items(), tried) <= counting.reads(file.records.items(), file.present)
    and counting.reads(file.grown(), tried) <= counting.reads(file.grown(), file.present)
}
