import random

test "a depth is exact for every fill and every page size" {
  page_size = 512 << each(0..6)
  var wrong = 0
  for fill in 0..=max_fill { wrong += Int(not divides_exactly(fill, page_size)) }
  expect wrong == 0
}

test "every whole number converts back" {
  var wrong = 0
  for number in 0..=max_whole { wrong += Int(not converts_exactly(number)) }
  expect wrong == 0
}

// Returns a number of up to this many bits, which is often beside a power of two.
fn any_number(edit rng: random.Rng, bits: Int) -> Int {
  top = 1 << rng.below(bits + 1)
  if rng.below(2) == 0 { rng.below(top) } else { (top + rng.below(5) - 2).clamp(0, 1 << bits) }
}

test "sums and products are exact up to the limit, and a count that passes it stays past it" (
  seed: u32,
) {
  var rng = random.new(seed)
  for _ in 0..1000 {
    (a, sum) = (any_number(edit rng, 24), any_number(edit rng, 24))
    b = u32(min(any_number(edit rng, 32), u32.max_value()))
    expect adds_exactly(a, sum) and adds_exactly(a, max_whole - a)
    expect multiplies_and_adds_exactly(a, b, F32(sum), sum)
    for past in [F32(max_whole), F32(max_whole + 2), F32.max_value(), F32.infinity()] {
      expect multiplies_and_adds_exactly(a, b, past, max_whole)
    }
  }
}
