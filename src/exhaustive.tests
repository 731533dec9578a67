// Small choices of offers, and the slow way to find the best of them.
import ./offer { Offer }

pub type Few = Int where 0 <= it <= 12
pub type Menu = List<(Few, Few, Few)> where it.size <= 3
pub type Menus = List<Menu> where it.size <= 5

pub fn offers_of(menus: Menus) -> List<List<Offer>> {
  menus.map(menu => menu.map(((time, bytes, saving)) => Offer { time, bytes, saving: saving + 1 }))
}

// Tries every way to take at most one offer from each file.
pub fn best_saving(files: [List<Offer>], time: Int, bytes: Int) -> i128 {
  if files.is_empty() { return 0 }
  var best = best_saving(files[1..], time, bytes)
  for offer in files[0] {
    if offer.time <= time and offer.bytes <= bytes {
      best =
        max(best, offer.saving + best_saving(files[1..], time - offer.time, bytes - offer.bytes))
    }
  }

  best
}
