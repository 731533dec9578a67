// Small choices of offers, and the slow way to find the best of them.
import ./budget { Budget }
import ./knapsack { Choice }
import ./offer { FileOffers, Offer }

pub type Few = Int where 0 <= it <= 12
pub type Menu = List<(Few, Few, Few)> where it.size <= 3
pub type Menus = List<Menu> where it.size <= 5

pub fn offers_of(menus: Menus) -> List<List<Offer>> {
  menus.map(menu => menu.map(((time, bytes, saving)) => Offer { time, bytes, saving: saving + 1 }))
}

// Tries every way to take at most one offer from each file.
pub fn best_saving(files: [List<Offer>], time: Int, bytes: Int) -> i128 {
  if files.is_empty() { return 0 }
  var best = best_saving(files[1..], time, bytes)
  for offer in files[0] {
    if offer.time <= time and offer.bytes <= bytes {
      best =
        max(best, offer.saving + best_saving(files[1..], time - offer.time, bytes - offer.bytes))
    }
  }

  best
}

// Each bit of `musts` says whether a file must have an offer.
pub fn files_of(menus: Menus, musts: u8) -> List<FileOffers> {
  offers = offers_of(menus)
  List.filled_by(offers.size, i => FileOffers { offers: offers[i], is_must: (musts >> i) & 1 == 1 })
}

// Tries every way that takes an offer from each file that must have one. Returns the most that one
// saves, or none if none fits.
pub fn best_obeying(files: [FileOffers], budget: Budget) -> i128? {
  if budget.time < 0 or budget.bytes < 0 { return none }
  file = files.first() else return 0
  options = if file.is_must { file.offers } else { file.offers + [Offer {}] }
  savings = options.filter_map(option => {
    left = Budget { time: budget.time - option.time, bytes: budget.bytes - option.bytes }
    option.saving + try best_obeying(files[1..], left)
  })

  savings.max()
}

// Checks that the picks fit, and that they save what the choice says.
pub fn expect_fits(choice: Choice, files: [List<Offer>], budget: Budget) {
  expect choice.picks.size == files.size
  var picked = List<Offer>()
  for i, pick in choice.picks {
    if pick is some(at) { picked.push(files[i][at]) }
  }

  expect picked.sum(offer => offer.time) <= budget.time
  expect picked.sum(offer => offer.bytes) <= budget.bytes
  expect picked.sum(offer => offer.saving) == choice.saving
}

// Checks too that each file that must have a pick has one.
pub fn expect_obeys(choice: Choice, files: [FileOffers], budget: Budget) {
  expect_fits(choice, files.map(file => file.offers), budget)
  for i, file in files { expect choice.picks[i] is not none or not file.is_must }
}
