// Chooses the layouts to test for a file, and finds the best improvements that its rules allow.
part proofs/search

import cpu/simd512
import ./census { Census, Split }
import ./drive
import ./eligibility { is_allowed }
import ./estimate
import ./findings { Findings, is_matched }
import ./floats
import ./knapsack/offer { Offer }
import ./layout { Groups, Layout, PageSize, Threshold, max_groups }
import ./predict { Pass }
import ./rebuild { Rebuild, offer_of }
import ./records { max_length }
import ./rules { Rules }
import ./study { Loss, Progress, Study, Trial, is_same_pass, is_split_for }
import ./timing { Timing }

const page_sizes: List<PageSize> = [512, 1024, 2048, 4096, 8192, 16384]

// The thresholds to try, in sixteenths of a page. The usual ones come first, and so win a tie.
const threshold_sixteenths = [16, 8, 32, 4, 64, 2, 1]

// The usual group counts run from enough to overfill the primary pages today, to enough to leave
// them mostly empty once the file has grown. More would buy very few reads with much disk.
const ladder_size = 32
const highest_load = 4
const lowest_load = 0.15

// Whether each tested layout that would be an improvement, and that the rules allow, is matched by
// one of the rebuilds that were found.
pub spec fn is_complete(found: Findings, file: Study, timing: Timing) -> Bool {
  if Field.new(file, found.rules) returns field {
    found.tested == field.guesses.size and every other: Rebuild {
      if is_candidate(other, file, timing, found.present, found.rules)
          and field.has(other.after.layout) {
        is_matched(other, found.rebuilds)
      }
    }
  }
}

// Few of the layouts are unbeaten improvements. So those that look likeliest are predicted first,
// and each of the others only until it's certain that one of those beats it, that it's no better
// than the present layout, or that it's over a limit.
pub fn search(file: Study, timing: Timing, rules: Rules) -> Findings {
  // Each rebuild was judged against this file's present layout, and has this timing.
  claim result.present.layout == file.present and result.rules == rules
  claim every found in result.rebuilds { found.before == result.present and found.timing == timing }

  claim every found in result.rebuilds { is_allowed(found, rules) }
  claim if floats.are_exact() { result.are_true_of(file) }

  // Giving up on layouts loses no improvement that's unbeaten.
  claim if floats.are_exact() { is_complete(result, file, timing) }

  field = Field.new(file, rules)
  (likely, unlikely) = field.passes(timing, file.present)
  spec (all_likely, all_unlikely) = (likely, unlikely)

  var finished = file.sweep(likely, (_, _) => none)
  present_pass =
    finished.first_where(pass => pass.layout == file.present) else panic("it's always likely")
  present = field.least(present_pass, file.end())
  best_so_far = field.best_of(finished, file.end(), timing, present)
  later = field.race(file, unlikely, timing, present, best_so_far)
  spec (first, others) = (finished, later)
  finished.append(later)
  finished.sort_by_int(pass => pass.number)
  rebuilds = field.best_of(finished, file.end(), timing, present)

  prove every pass in first { finished.has(pass) }
  prove if floats.are_exact() {
    field.are_finished(first, file) and field.are_finished(finished, file)
  }

  prove if floats.are_exact() {
    every rival in best_so_far { is_matched(rival, rebuilds) }
  }

  // Each layout came to the end, or else was given up for a rival that the result matches.
  prove every other: Rebuild {
    if floats.are_exact()
        and is_candidate(other, file, timing, present, rules)
        and field.has(other.after.layout) {
      is_matched(other, rebuilds)
    }
  } by {
    if field.guesses.find_where(guess => guess.layout == other.after.layout) is some(number) {
      spec given = Pass { layout: other.after.layout, number }

      prove if all_unlikely.has(given) {
        (any pass in others { is_same_pass(given, pass) }) or is_matched(other, best_so_far)
      }

      prove (any pass in finished { is_same_pass(given, pass) }) or is_matched(other, best_so_far)
    }
  }

  Findings { rules, present, tested: field.guesses.size, rebuilds }
}

// Whether this is a rebuild of the file from its present layout, with true counts, that the rules
// allow.
spec fn is_candidate(
  other: Rebuild,
  file: Study,
  timing: Timing,
  present: Trial,
  rules: Rules,
) -> Bool {
  other.timing == timing
    and other.before == present
    and file.gives(other.after)
    and is_allowed(other, rules)
}

// Some offers, with a list for each part so that they can be compared in vectors.
type Rivals { times: List<Int>, bytes: List<Int>, savings: List<Int> }

spec fn Rivals.are(self, rebuilds: [Rebuild]) -> Bool {
  @times.size == rebuilds.size
    and @bytes.size == rebuilds.size
    and @savings.size == rebuilds.size
    and every i, rival in rebuilds {
      offer_of(rival) == Offer { time: @times[i], bytes: @bytes[i], saving: @savings[i] }
    }
}

fn Rivals.of(rebuilds: [Rebuild]) -> Rivals {
  claim result.are(rebuilds)

  Rivals {
    times: rebuilds.map(rival => rival.time().micros()),
    bytes: rebuilds.map(rival => rival.bytes()),
    savings: rebuilds.map(rival => rival.saving()),
  }
}

// An equal rival doesn't count, since it may lose the tie.
simd fn Rivals.beat(self, offered: Offer) -> Bool {
  claim if result {
    any i in 0..@times.size {
      @times[i] <= offered.time and @bytes[i] <= offered.bytes and @savings[i] >= offered.saving
    }
  }

  simd512.enable()
  (times, bytes, savings) = (@times[..], @bytes[..@times.size], @savings[..@times.size])
  saving = Int(offered.saving)
  var beaten_by = 0
  for i in 0..times.size {
    is_no_worse = (times[i] <= offered.time) & (bytes[i] <= offered.bytes) & (savings[i] >= saving)
    differs = (times[i] != offered.time) | (bytes[i] != offered.bytes) | (savings[i] != saving)
    beaten_by |= Int(is_no_worse & differs)
  }

  beaten_by != 0
}

// The layouts to test. A layout's number is its place in `guesses` and `split_numbers`, and the
// lower number wins a tie.
type Field {
  rules: Rules,
  counted: Census,
  splits: List<Split> = [],
  split_numbers: List<Int> = [],
  guesses: List<Trial> = [],
}

spec fn Field.has(self, tried: Layout) -> Bool {
  any guess in @guesses { guess.layout == tried }
}

fn Field.new(file: Study, rules: Rules) -> Field {
  claim result.is_of(file) and result.rules == rules

  allowed = eligibility.allowed_page_sizes(page_sizes, rules)
  var thresholds: List<Threshold> = [file.present.threshold]
  for page_size in allowed {
    for threshold in thresholds_for(page_size, file.present) { thresholds.push_unique(threshold) }
  }

  var field = Field { rules, counted: Census.new(file.records, file.newcomers, thresholds) }
  for page_size in allowed {
    invariant field.is_of(file)

    // Thresholds that store the same records separately would give the same counts.
    var seen = List<Int>()
    for threshold in thresholds_for(page_size, file.present) {
      split = field.counted.split(page_size, threshold)
      if seen.has(split.separate_records) { continue }
      seen.push(split.separate_records)

      field.add(file, split, group_ladder(page_size, split, file.present.groups))
    }
  }

  // The others are measured against the present layout, so it's tested whatever the rules say.
  Layout { groups, page_size, threshold } = file.present
  if not allowed.has(page_size) {
    field.add(file, field.counted.split(page_size, threshold), [groups])
  }

  field
}

fn Field.add(edit self, file: Study, split: Split, group_counts: [Groups]) {
  @splits.push(split)
  for row in group_counts.chunks(estimate.lanes) {
    @guesses.append(estimate.guesses(file, split, row))
    @split_numbers.grow_by(row.size, @splits.size - 1)
  }
}

// Returns a pass for each layout: the present one and those that are likely to be unbeaten
// improvements, and then the others.
fn Field.passes(self, timing: Timing, present: Layout) -> (List<Pass>, List<Pass>) {
  claim @are_new(result.0) and @are_new(result.1)
  claim every number, guess in @guesses {
    result.0.has(Pass { layout: guess.layout, number })
      or result.1.has(Pass { layout: guess.layout, number })
  }

  guess_now =
    @guesses.first_where(guess => guess.layout == present) else panic("it's always tested")
  var hopes = List<(Int, Offer)>()
  for number, guess in @guesses {
    if @rebuild(timing, guess_now, guess) is some(hope) { hopes.push((number, offer_of(hope))) }
  }

  var is_likely = List.filled(@guesses.size, false)
  for (number, _) in offer.unbeaten(hopes, hope => hope.1) { is_likely[number] = true }

  var likely = List<Pass>(), unlikely = List<Pass>()
  for number, guess in @guesses {
    invariant @are_new(likely) and @are_new(unlikely)

    edit passes = if is_likely[number] or guess.layout == present { likely } else { unlikely }
    passes.push(Pass { layout: guess.layout, number })
  }

  (likely, unlikely)
}

// Returns none if the change is no improvement, or the rules don't allow it.
fn Field.rebuild(self, timing: Timing, before: Trial, after: Trial) -> Rebuild? {
  made = try Rebuild.of(timing, before, after)
  if is_allowed(made, @rules) { made } else { none }
}

fn Field.least(self, pass: Pass, progress: Progress) -> Trial {
  claim result.layout == pass.layout
  claim every file: Study {
    if @is_of(file) and @has_pass(pass) {
      (not file.is_partway(pass, progress) or file.gives_at_least(result))
        and if file.is_finished(pass) and progress == file.end() { file.gives(result) }
    }
  }

  study.least(@counted, @splits[@split_numbers[pass.number]], pass, progress)
}

// Takes each pass through the file, unless it turns out to have no chance against these rebuilds.
fn Field.race(
  self,
  file: Study,
  take passes: List<Pass>,
  timing: Timing,
  present: Trial,
  best_so_far: [Rebuild],
) -> List<Pass> {
  proved require @is_of(file) and @are_new(passes)
  claim if floats.are_exact() { @are_finished(result, file) }
  claim every given in old passes {
    every other: Rebuild {
      if floats.are_exact()
          and is_candidate(other, file, timing, present, @rules)
          and other.after.layout == given.layout {
        (any pass in result { is_same_pass(given, pass) }) or is_matched(other, best_so_far)
      }
    }
  }

  rivals = Rivals.of(best_so_far)
  file.sweep(passes, (pass, progress) => @loss_of(pass, progress, timing, present, rivals))
}

// Returns none if the layout could still be better than the present one, within the limits, and
// unbeaten by the rivals.
fn Field.loss_of(
  self,
  pass: Pass,
  progress: Progress,
  timing: Timing,
  present: Trial,
  rivals: Rivals,
) -> Loss? {
  claim every file: Study, other: Rebuild, rebuilds: List<Rebuild> {
    if result is not none
        and @is_of(file)
        and @has_pass(pass)
        and file.is_partway(pass, progress)
        and rivals.are(rebuilds)
        and is_candidate(other, file, timing, present, @rules)
        and other.after.layout == pass.layout {
      is_matched(other, rebuilds)
    }
  }

  bound = @least(pass, progress)
  prove every file: Study, other: Rebuild {
    if file.gives_at_least(bound)
        and is_candidate(other, file, timing, present, @rules)
        and other.after.layout == pass.layout {
      Rebuild.of(timing, present, bound) is some(best)
        and offer_of(best).is_no_worse_than(offer_of(other))
    }
  } by {
    lower_counts_are_no_worse(other, bound)
  }

  at_best = Rebuild.of(timing, present, bound) else return :no_better_than_present
  if not is_allowed(at_best, @rules) { return :over_a_limit }
  if rivals.beat(offer_of(at_best)) { :beaten_by_rival } else { none }
}

fn Field.best_of(
  self,
  finished: [Pass],
  end: Progress,
  timing: Timing,
  present: Trial,
) -> List<Rebuild> {
  claim every found in result { found.before == present and found.timing == timing }
  claim every found in result { is_allowed(found, @rules) }

  claim every file: Study {
    if @are_finished(finished, file) and end == file.end() {
      every found in result {
        file.gives(found.after) and any pass in finished { pass.layout == found.after.layout }
      }
    }
  }

  claim every file: Study, other: Rebuild {
    if @are_finished(finished, file)
        and end == file.end()
        and is_candidate(other, file, timing, present, @rules)
        and (any pass in finished { pass.layout == other.after.layout }) {
      is_matched(other, result)
    }
  }

  var better = List<Rebuild>()
  for at, pass in finished {
    invariant every file: Study, other: Rebuild {
      if @are_finished(finished, file)
          and end == file.end()
          and is_candidate(other, file, timing, present, @rules)
          and (any i in 0..at { finished[i].layout == other.after.layout }) {
        better.has(other)
      }
    }

    if @rebuild(timing, present, @least(pass, end)) is some(found) { better.push(found) }
  }

  offer.unbeaten(better, offer_of)
}

fn thresholds_for(page_size: PageSize, present: Layout) -> List<Threshold> {
  var thresholds: List<Threshold> = [present.threshold]
  for sixteenths in threshold_sixteenths { thresholds.push(page_size * sixteenths / 16) }
  thresholds.push(max_length)  // This stores nothing separately.
  thresholds
}

// Returns the present number of groups, and others that are each a fixed ratio above the last.
// Then come more crowded ones for a tight disk, each two thirds of the last, as far as 1.
fn group_ladder(page_size: PageSize, split: Split, present: Groups) -> List<Groups> {
  // However crowded a layout has to be to fit the disk, one that's near it is tested.
  claim every wanted: Groups {
    if wanted * 4 * (page_size - 8) <= split.bytes {
      any groups in result { is_near(groups, wanted) }
    }
  }

  room = layout.page_room(page_size)
  fewest = max(F64(split.bytes) / F64(room) / F64(highest_load), 1.0)
  most = max(F64(split.grown_bytes) / F64(room) / lowest_load, 1.0)

  var ladder: List<Groups> = [present]
  steps = ladder_size - 2
  for step in 0..=steps {
    groups = fewest * (most / fewest).pow(F64(step) / F64(steps))
    ladder.push_unique(groups.ceil().to_int_clamped(1, max_groups))  // The format allows no more.
  }

  // This starts where those did, but in integers, so that the claim doesn't rest on rounding.
  first = split.bytes.ceil_div(highest_load * room).clamp(1, max_groups)
  var crowded = first
  while crowded > 0 {
    invariant every wanted in crowded + 1..=first {
      is_near(crowded, wanted) or any groups in ladder { is_near(groups, wanted) }
    }

    ladder.push_unique(crowded)
    crowded = crowded * 2 / 3
  }

  ladder
}

// Whether this is no more than the groups that are wanted, and at least two thirds of them.
spec fn is_near(groups: Int, wanted: Int) -> Bool { 2 * wanted <= 3 * groups <= 3 * wanted }
