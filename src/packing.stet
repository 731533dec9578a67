// Finds some way to fit an offer of each file that must have one into a budget, whatever it saves.
//
// That's NP-hard too. It takes those files in turn, and keeps a floor under what they can cost: the
// totals that no other undercuts in both time and bytes. If none is left, there's no way. Otherwise
// it goes back through the files, and gives each an offer that leaves room for those before it.
// A floor with too many totals has their bytes rounded down. It's still a floor, but the way back
// may then come to a dead end.
import ./knapsack { Choice }
import ./offer { File, Offer }
import ./prices { Budget }

pub type NoWay = too_costly | too_many_choices

// The files share these equally. It keeps the search to a second or two.
const max_totals = 2_000_000

pub fn find_way(files: [File], budget: Budget, most_totals: Int = max_totals) -> Choice {
  require budget.time >= 0, budget.bytes >= 0

  quickest = files.map(file => pick_by(file, offer => (offer.time, offer.bytes)))
  if choice_of(quickest, files, budget) is some(way) { return way }
  smallest = files.map(file => pick_by(file, offer => (offer.bytes, offer.time)))
  if choice_of(smallest, files, budget) is some(way) { return way }

  width = max(most_totals / files.count(file => file.is_must), 1)
  floors = floors_of(files, budget, width) else fail NoWay.too_costly
  choice_of(way_back(floors, files, budget), files, budget) else fail NoWay.too_many_choices
}

fn pick_by(file: File, cost: fn(Offer) -> (Int, Int)) -> Int? {
  if file.is_must { file.offers.find_min_by(cost) } else { none }
}

// Returns none if the picks leave out a file that must have one, or don't fit.
fn choice_of(picks: [Int?], files: [File], budget: Budget) -> Choice? {
  var left = budget, saving: i128 = 0
  for i, file in files {
    if file.is_must and picks[i] is none { return none }
    own = picks[i].map(pick => file.offers[pick]) else Offer {}
    if not left.covers(own) { return none }
    left = left.less(own)
    saving += own.saving
  }

  Choice { picks: picks.list(), saving, most_missed: 0.0 }
}

// For each file that must have an offer, returns the floor for those before it, from the quickest
// total to the smallest. Returns none if they can't all fit.
fn floors_of(files: [File], budget: Budget, width: Int) -> List<List<Offer>>? {
  var floors = List<List<Offer>>(), floor: List<Offer> = [Offer {}]
  for file in files {
    if not file.is_must { continue }
    floors.push(floor)
    floor = coarsened(extended(floor, file.offers, budget), width)
    if floor.is_empty() { return none }
  }

  floors
}

fn extended(floor: [Offer], offers: [Offer], budget: Budget) -> List<Offer> {
  var totals = List<Offer>()
  for own in cheapest(offers.list()) {
    for total in floor {
      if budget.less(total).covers(own) {
        totals.push(Offer { time: total.time + own.time, bytes: total.bytes + own.bytes })
      }
    }
  }

  cheapest(totals)
}

// Rounds the bytes down, if that's needed to leave no more than `width` totals.
fn coarsened(take floor: List<Offer>, width: Int) -> List<Offer> {
  if floor.size <= width { return floor }
  grain = floor[0].bytes / width + 1
  cheapest(floor.map(total => Offer { time: total.time, bytes: total.bytes - total.bytes % grain }))
}

// Returns the costs that no other undercuts, from the quickest to the smallest.
fn cheapest(take costs: List<Offer>) -> List<Offer> {
  for edit cost in costs { cost.saving = 0 }
  offer.unbeaten(costs, cost => cost)
}

// Gives each file the offer that seems to leave the most bytes unused in the end.
fn way_back(take floors: List<List<Offer>>, files: [File], budget: Budget) -> List<Int?> {
  var picks = List<Int?>.filled(files.size, none), left = budget
  for i, file in reverse files {
    if not file.is_must { continue }
    floor = floors.pop() else panic("each has a floor")
    pick = file.offers.find_max_by(own => spare_bytes(floor, left.less(own))) else break
    if spare_bytes(floor, left.less(file.offers[pick])) < 0 { break }
    picks[i] = pick
    left = left.less(file.offers[pick])
  }

  picks
}

// Returns the most bytes that a total that's quick enough leaves. It's negative if none fits.
fn spare_bytes(floor: [Offer], left: Budget) -> Int {
  quick_enough = floor[..floor.partition_point(total => total.time <= left.time)]
  if quick_enough.last() is some(smallest) { left.bytes - smallest.bytes } else { -1 }
}
