// Finds some way to fit an offer of each file that must have one into a budget, whatever it saves.
//
// That's NP-hard too. It takes those files in turn, and keeps a floor under what they can cost: the
// totals that no other undercuts in both time and bytes. If none is left, there's no way. Otherwise
// it goes back through the files, and gives each an offer that leaves room for those before it.
// A floor with too many totals has their bytes rounded down. It's still a floor, but the way back
// may then come to a dead end.
import ./budget { Budget }
import ./choices { has_no_way, is_a_way }
import ./knapsack { Choice, taken }
import ./offer { FileOffers, Offer, offers_of }

pub type NoWay = too_costly | too_many_choices

// The files share these equally. It keeps the search to a second or two.
const max_totals = 2_000_000

pub fn find_way(files: [FileOffers], budget: Budget, most_totals: Int = max_totals) -> Choice {
  require budget.time >= 0, budget.bytes >= 0
  claim if succeeds {
    result.obeys(files, budget) and result.is_a_start(offers_of(files), budget)
  }

  claim if fails :too_costly { has_no_way(files, budget) }
  claim if fails {
    any file in files { file.is_must }
  }

  quickest = files.map(file => pick_by(file, offer => (offer.time, offer.bytes)))
  if choice_of(quickest, files, budget) is some(way) { return way }
  smallest = files.map(file => pick_by(file, offer => (offer.bytes, offer.time)))
  if choice_of(smallest, files, budget) is some(way) { return way }

  width = max(most_totals / files.count(file => file.is_must), 1)
  floors = floors_of(files, budget, width) else fail NoWay.too_costly
  choice_of(way_back(floors, files, budget), files, budget) else fail NoWay.too_many_choices
}

fn pick_by(file: FileOffers, cost: fn(Offer) -> (Int, Int)) -> Int? {
  if file.is_must { file.offers.find_min_by(cost) } else { none }
}

// Returns none if the picks leave out a file that must have one, or don't fit.
fn choice_of(picks: [Int?], files: [FileOffers], budget: Budget) -> Choice? {
  require picks.size == files.size, budget.time >= 0, budget.bytes >= 0
  claim if result is some(way) {
    way.obeys(files, budget) and way.is_a_start(offers_of(files), budget)
  }

  spec offers = taken(offers_of(files), picks)
  var left = budget, saving: i128 = 0
  for i, file in files {
    invariant 0 <= left.time <= budget.time and 0 <= left.bytes <= budget.bytes
    invariant left.time == budget.time - offers[..i].sum(offer => offer.time)
    invariant left.bytes == budget.bytes - offers[..i].sum(offer => offer.bytes)
    invariant 0 <= saving == offers[..i].sum(offer => offer.saving)

    if file.is_must and picks[i] is none { return none }
    own = picks[i].map(pick => file.offers[pick]) else Offer {}
    if not left.covers(own) { return none }
    left = left.less(own)
    saving += own.saving
  }

  Choice { picks: picks.list(), saving, most_missed: 0.0 }
}

// For each file that must have an offer, returns the floor for those before it, from the quickest
// total to the smallest. Returns none if they can't all fit.
fn floors_of(files: [FileOffers], budget: Budget, width: Int) -> List<List<Offer>>? {
  claim if result is none { has_no_way(files, budget) }

  var floors = List<List<Offer>>(), floor: List<Offer> = [Offer {}]
  for i, file in files {
    invariant every chosen: List<Offer> {
      if is_a_way(chosen, files, budget) { is_under(floor, chosen[..i]) }
    }

    if not file.is_must { continue }
    floors.push(floor)
    floor = coarsened(extended(floor, file.offers, budget), width)
    if floor.is_empty() { return none }
  }

  floors
}

// Whether one of the totals costs no more than this.
spec fn has_within(totals: [Offer], time: Int, bytes: Int) -> Bool {
  any total in totals { total.time <= time and total.bytes <= bytes }
}

spec fn is_under(floor: [Offer], chosen: [Offer]) -> Bool {
  has_within(floor, chosen.sum(offer => offer.time), chosen.sum(offer => offer.bytes))
}

fn extended(floor: [Offer], offers: [Offer], budget: Budget) -> List<Offer> {
  claim every own in offers { has_sums(result, floor, own, budget) }

  var totals = List<Offer>()
  options = cheapest(offers.list())
  for done, own in options {
    for at, total in floor {
      invariant every i in 0..done { has_sums(totals, floor, options[i], budget) }
      invariant has_sums(totals, floor[..at], own, budget)

      if budget.less(total).covers(own) {
        totals.push(Offer { time: total.time + own.time, bytes: total.bytes + own.bytes })
      }
    }
  }

  cheapest(totals)
}

// Whether the totals match this offer plus each of the floor's, wherever that's within the budget.
spec fn has_sums(totals: [Offer], floor: [Offer], own: Offer, budget: Budget) -> Bool {
  every total in floor {
    (time, bytes) = (total.time + own.time, total.bytes + own.bytes)
    if time <= budget.time and bytes <= budget.bytes { has_within(totals, time, bytes) }
  }
}

// Rounds the bytes down, if that's needed to leave no more than `width` totals.
fn coarsened(take floor: List<Offer>, width: Int) -> List<Offer> {
  claim every total in old floor { has_within(result, total.time, total.bytes) }

  if floor.size <= width { return floor }
  grain: Size = floor[0].bytes / width + 1
  cheapest(floor.map(total => Offer {
    time: total.time,
    bytes: total.bytes - total.bytes.floor_mod(grain),
  }))
}

// Returns the costs that no other undercuts, from the quickest to the smallest.
fn cheapest(take costs: List<Offer>) -> List<Offer> {
  claim every cost in old costs { has_within(result, cost.time, cost.bytes) }

  offer.unbeaten(costs, cost => Offer { ..cost, saving: 0 })
}

// Gives each file the offer that seems to leave the most bytes unused in the end.
fn way_back(take floors: List<List<Offer>>, files: [FileOffers], budget: Budget) -> List<Int?> {
  var picks = List<Int?>.filled(files.size, none), left = budget
  for i, file in reverse files {
    if not file.is_must { continue }
    floor = floors.pop() else panic("each has a floor")
    pick = file.offers.find_max_by(own => spare_bytes(floor, left.less(own))) else break
    if spare_bytes(floor, left.less(file.offers[pick])) < 0 { break }
    picks[i] = pick
    left = left.less(file.offers[pick])
  }

  picks
}

// Returns the most bytes that a total that's quick enough leaves. It's negative if none fits.
fn spare_bytes(floor: [Offer], left: Budget) -> Int {
  quick_enough = floor[..floor.partition_point(total => total.time <= left.time)]
  if quick_enough.last() is some(smallest) { left.bytes - smallest.bytes } else { -1 }
}
