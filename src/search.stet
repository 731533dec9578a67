// Chooses the layouts to test for a file, and finds those that are worth a rebuild.
import cpu/simd512
import ./census { Census, Split }
import ./drive { Drive }
import ./estimate
import ./layout { Groups, Layout, PageSize, Threshold, max_groups }
import ./offer { Offer }
import ./predict { Pass }
import ./rebuild { Rebuild }
import ./records { max_length }
import ./study { Progress, Study, Trial }

const page_sizes: List<PageSize> = [512, 1024, 2048, 4096, 8192, 16384]

// The thresholds to try, in sixteenths of a page. The usual ones come first, and so win a tie.
const threshold_sixteenths = [16, 8, 32, 4, 64, 2, 1]

// The group counts run from enough to overfill the primary pages today, to enough to leave them
// mostly empty once the file has grown. More than that would buy very few reads with much disk.
const ladder_size = 32
const highest_load = 4.0
const lowest_load = 0.15

// `rebuilds` go from the greatest saving down, and leave out any that another beats on all counts.
pub data Findings { present: Trial, tested: Int, rebuilds: List<Rebuild> }

// Few of the layouts are worth a rebuild. So those that look likeliest are predicted first, and
// each of the others only until it's certain that one of those beats it, or that it's no better
// than the present layout.
pub fn search(file: Study, drive: Drive) -> Findings {
  // Each rebuild was judged against this file's present layout, on this drive.
  claim result.present.layout == file.present
  claim every found in result.rebuilds { found.before == result.present and found.drive == drive }

  field = Field.new(file)
  (likely, unlikely) = field.passes(drive, file.present)

  var finished = file.sweep(likely, (_, _) => true)
  present_pass =
    finished.first_where(pass => pass.layout == file.present) else panic("it's always likely")
  present = field.least(present_pass, file.end())
  rivals = Rivals.of(field.best_of(finished, file.end(), drive, present))

  finished.append(file.sweep(unlikely, (pass, progress) => {
    Rebuild.of(drive, present, field.least(pass, progress)) is some(at_best)
      and not rivals.beat(offer_of(at_best))
  }))

  finished.sort_by_int(pass => pass.number)
  rebuilds = field.best_of(finished, file.end(), drive, present)
  Findings { present, tested: field.guesses.size, rebuilds }
}

pub fn offer_of(rebuild: Rebuild) -> Offer {
  Offer { time: rebuild.time().micros(), bytes: rebuild.bytes(), saving: rebuild.saving() }
}

// Some offers, with a list for each part so that they can be compared in vectors.
type Rivals { times: List<Int>, bytes: List<Int>, savings: List<Int> }

fn Rivals.of(rebuilds: [Rebuild]) -> Rivals {
  Rivals {
    times: rebuilds.map(rival => rival.time().micros()),
    bytes: rebuilds.map(rival => rival.bytes()),
    savings: rebuilds.map(rival => rival.saving()),
  }
}

// An equal rival doesn't count, since it may lose the tie.
simd fn Rivals.beat(self, offered: Offer) -> Bool {
  simd512.enable()
  (times, bytes, savings) = (@times[..], @bytes[..@times.size], @savings[..@times.size])
  saving = Int(offered.saving)
  var beaten_by = 0
  for i in 0..times.size {
    is_no_worse = (times[i] <= offered.time) & (bytes[i] <= offered.bytes) & (savings[i] >= saving)
    differs = (times[i] != offered.time) | (bytes[i] != offered.bytes) | (savings[i] != saving)
    beaten_by |= Int(is_no_worse & differs)
  }

  beaten_by != 0
}

// The layouts to test. A layout's number is its place in `guesses` and `split_numbers`, and the
// lower number wins a tie.
type Field {
  counted: Census,
  splits: List<Split> = [],
  split_numbers: List<Int> = [],
  guesses: List<Trial> = [],
}

fn Field.new(file: Study) -> Field {
  var thresholds = List<Threshold>()
  for page_size in page_sizes {
    for threshold in thresholds_for(page_size, file.present) { thresholds.push_unique(threshold) }
  }

  var field = Field { counted: Census.new(file.records, file.newcomers, thresholds) }
  for page_size in page_sizes {
    // Thresholds that store the same records separately would give the same counts.
    var seen = List<Int>()
    for threshold in thresholds_for(page_size, file.present) {
      split = field.counted.split(page_size, threshold)
      if seen.has(split.separate_records) { continue }
      seen.push(split.separate_records)

      ladder = group_ladder(page_size, split, file.present.groups)
      field.guesses.append(estimate.guesses(file, split, ladder))
      field.split_numbers.grow_by(ladder.size, field.splits.size)
      field.splits.push(split)
    }
  }

  field
}

// Returns a pass for each layout: the present one and those that are likely to be worth a rebuild,
// and then the others.
fn Field.passes(self, drive: Drive, present: Layout) -> (List<Pass>, List<Pass>) {
  guess_now =
    @guesses.first_where(guess => guess.layout == present) else panic("it's always tested")
  var hopes = List<(Int, Offer)>()
  for number, guess in @guesses {
    if Rebuild.of(drive, guess_now, guess) is some(hope) { hopes.push((number, offer_of(hope))) }
  }

  var is_likely = List.filled(@guesses.size, false)
  for (number, _) in offer.unbeaten(hopes, hope => hope.1) { is_likely[number] = true }

  var likely = List<Pass>(), unlikely = List<Pass>()
  for number, guess in @guesses {
    edit passes = if is_likely[number] or guess.layout == present { likely } else { unlikely }
    passes.push(Pass { layout: guess.layout, number })
  }

  (likely, unlikely)
}

fn Field.least(self, pass: Pass, progress: Progress) -> Trial {
  claim result.layout == pass.layout

  study.least(@counted, @splits[@split_numbers[pass.number]], pass, progress)
}

fn Field.best_of(
  self,
  finished: [Pass],
  end: Progress,
  drive: Drive,
  present: Trial,
) -> List<Rebuild> {
  claim every found in result { found.before == present and found.drive == drive }

  better = finished.filter_map(pass => Rebuild.of(drive, present, @least(pass, end)))
  offer.unbeaten(better, offer_of)
}

fn thresholds_for(page_size: PageSize, present: Layout) -> List<Threshold> {
  var thresholds: List<Threshold> = [present.threshold]
  for sixteenths in threshold_sixteenths { thresholds.push(page_size * sixteenths / 16) }
  thresholds.push(max_length)  // This stores nothing separately.
  thresholds
}

// Returns the present number of groups, and others that are each a fixed ratio above the last.
fn group_ladder(page_size: PageSize, split: Split, present: Groups) -> List<Groups> {
  room = F64(layout.page_room(page_size))
  fewest = max(F64(split.bytes) / room / highest_load, 1.0)
  most = max(F64(split.grown_bytes) / room / lowest_load, 1.0)

  var ladder: List<Groups> = [present]
  steps = ladder_size - 2
  for step in 0..=steps {
    groups = fewest * (most / fewest).pow(F64(step) / F64(steps))
    ladder.push_unique(groups.ceil().to_int_clamped(1, max_groups))  // The format allows no more.
  }

  ladder
}
