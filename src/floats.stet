// What the predictor's proof assumes about 32-bit floats.
//
// The prover only knows that a float's error is small, and never that it's zero. So the claims that
// rest on the float lanes start with `if floats.are_exact()`. Its first three facts are so because
// IEEE 754 gives the exact result whenever that's a float, as every whole number up to 2^24 is. The
// last is about one constant, and floats.tests tries every case of it.
import ./counting
import ./layout { PageSize }

pub const max_whole = 1 << 24
pub const max_fill = 3 << 20

pub type Whole = Int where 0 <= it <= max_whole
pub type Fill = Int where 0 <= it <= max_fill

pub spec fn are_exact() -> Bool {
  opaque

  (every a: Whole, b: Whole { adds_exactly(a, b) })
    and (every a: Whole, b: u32, c: F32, sum: Whole { multiplies_and_adds_exactly(a, b, c, sum) })
    and (every a: Whole { converts_exactly(a) })
    and every fill: Fill, page_size: PageSize { divides_exactly(fill, page_size) }
}

fn adds_exactly(a: Whole, b: Whole) -> Bool { a + b > max_whole or is_just(F32(a) + F32(b), a + b) }

fn multiplies_and_adds_exactly(a: Whole, b: u32, c: F32, sum: Whole) -> Bool {
  not has_counted(c, sum) or has_counted(F32(a).mul_add(F32(b), c), min(a * b + sum, max_whole))
}

fn converts_exactly(a: Whole) -> Bool { whole(F32(a)) == a and is_just(F32(a) * 0.0, 0) }

fn divides_exactly(fill: Fill, page_size: PageSize) -> Bool {
  is_just(depth(F32(fill), per_byte(page_size)), max(fill - 1, 0) / (page_size - 8))
}

fn is_just(float: F32, number: Int) -> Bool { float.bits() == F32(number).bits() }

// A count that has reached the limit only has to stay there.
fn has_counted(float: F32, count: Whole) -> Bool {
  if count < max_whole { is_just(float, count) } else { float >= F32(max_whole) }
}

// Being just under 1, this keeps a page that's exactly full from counting as an overflow, and one
// more byte still outweighs it.
const just_under_one: F32 = 1.0 - 1.0 / 4_194_304.0

pub inline fn per_byte(page_size: PageSize) -> F32 {
  just_under_one / F32(layout.page_room(page_size))
}

// Returns the overflow pages of a group that holds this many bytes.
pub inline fn depth(fill: F32, per_byte: F32) -> F32 { (fill * per_byte).floor() }

pub inline fn whole(float: F32) -> u32 { u32(float.to_int_clamped(0, max_whole)) }

// The rest of this file puts those facts in the form that a proof needs.

pub spec fn holds(float: F32, number: Int) -> Bool {
  0 <= number <= max_whole and identical(float, F32(number))
}

pub spec fn counts(float: F32, count: Int) -> Bool {
  if count < max_whole { holds(float, count) } else { float >= F32(max_whole) }
}

pub proof fn add(x: F32, y: F32, a: Int, b: Int) {
  require are_exact(), holds(x, a), holds(y, b), a + b <= max_whole
  claim holds(x + y, a + b)
}

pub proof fn weigh(x: F32, a: Int) {
  require are_exact(), holds(x, a)
  claim holds(x * 1.0, a) and holds(x * 0.0, 0)
}

pub proof fn multiply_and_add(x: F32, b: u32, z: F32, a: Int, count: Int) {
  require are_exact(), holds(x, a), counts(z, count)
  claim counts(x.mul_add(F32(b), z), a * b + count)

  prove multiplies_and_adds_exactly(a, b, z, min(count, max_whole))
}

pub proof fn convert(x: F32, count: Int) {
  require are_exact(), counts(x, count)
  claim whole(x) == min(count, max_whole)
}

pub proof fn divide(x: F32, fill: Int, page_size: PageSize) {
  require are_exact(), holds(x, fill), fill <= max_fill
  claim holds(depth(x, per_byte(page_size)), counting.extra_pages(fill, page_size))
}
