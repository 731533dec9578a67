// Why the quick reader finds each line's cells, and reads them rightly.
part of lines

spec fn positions(mask: u64, at: Int) -> [Int] {
  decreases mask
  claim result.size == mask.count_ones() by { clears_one(mask) }

  if mask == 0 { return [] }
  [at + masks.first_set_bit(mask)] + positions(masks.clear_first_set_bit(mask), at)
}

proof fn clears_one(mask: u64) {
  claim mask == 0 or masks.clear_first_set_bit(mask).count_ones() == mask.count_ones() - 1 by bits
}

// The mask's bits are for the bytes from `at` on, and those before `from` have been cleared.
proof fn finds_delimiters(mask: u64, frame: [u8], at: Int, from: Int, end: Int) {
  require 0 <= at <= from <= end <= min(at + 64, frame.size)
  require every k in 0..64 {
    has_bit(mask, k) == (from <= at + k < end and is_delimiter(frame[at + k]))
  }

  decreases end - from
  claim positions(mask, at) == delimiters(frame, from, end)

  if from == end {
    prove masks.first_set_bit(mask) == 64
  } else if is_delimiter(frame[from]) {
    prove has_bit(mask, from - at) and masks.first_set_bit(mask) == from - at
    finds_delimiters(masks.clear_first_set_bit(mask), frame, at, from + 1, end)
  } else {
    finds_delimiters(mask, frame, at, from + 1, end)
  }
}

proof fn counts_feeds(mask: u64, frame: [u8], at: Int, from: Int, end: Int) {
  require 0 <= at <= from <= end <= min(at + 64, frame.size)
  require every k in 0..64 {
    has_bit(mask, k) == (from <= at + k < end and frame[at + k] == '\n')
  }

  decreases end - from
  claim mask.count_ones() == frame[from..end].count(byte => byte == '\n')

  if from == end {} else if frame[from] == '\n' {
    prove has_bit(mask, from - at) and masks.first_set_bit(mask) == from - at
    clears_one(mask)
    counts_feeds(masks.clear_first_set_bit(mask), frame, at, from + 1, end)
  } else {
    counts_feeds(mask, frame, at, from + 1, end)
  }
}

proof fn delimiters_join(frame: [u8], from: Int, at: Int, to: Int) {
  require 0 <= from <= at <= to <= frame.size
  decreases at - from
  claim delimiters(frame, from, to) == delimiters(frame, from, at) + delimiters(frame, at, to)

  if from < at { delimiters_join(frame, from + 1, at, to) }
}

proof fn delimiters_rise(frame: [u8], from: Int, to: Int) {
  decreases to - from

  spec found = delimiters(frame, from, to)
  claim every j in 1..found.size { found[j - 1] < found[j] }

  if from < to { delimiters_rise(frame, from + 1, to) }
}

proof fn ends_rise(scratch: Lines, frame: [u8], size: Int, cells: Int) {
  require scratch.has_ends(frame, size, cells)
  claim every j in 0..cells { scratch.ends[j] < scratch.ends[j + 1] }

  delimiters_rise(frame, margin, margin + size)
}

spec fn Lines.end_of(self, columns: Columns, line: Int, column: Int) -> Int {
  claim margin - 1 <= result <= margin + max_text_bytes + margin

  @ends.get(line * columns.stride() + column) else margin
}

spec fn Lines.has_picked(self, frame: [u8], columns: Columns, line: Count) -> Bool {
  key_at = @end_of(columns, line, columns.key) + 1
  frame.size == frame_bytes
    and @has_size(columns, line, columns.key, 0)
    and @has_size(columns, line, columns.length, 1)
    and @has_size(columns, line, columns.accesses, 2)
    and @key_lows[line] == frame.load_le64(key_at)
    and @key_highs[line] == frame.load_le64(key_at + 8)
    and @length_digits[line] == frame.load_le64(@end_of(columns, line, columns.length + 1) - 8)
    and @access_digits[line] == frame.load_le64(@end_of(columns, line, columns.accesses + 1) - 8)
}

type Place = Int where 0 <= it <= 2

spec fn Lines.has_size(self, columns: Columns, line: Count, column: Int, place: Place) -> Bool {
  size = @end_of(columns, line, column + 1) - @end_of(columns, line, column) - 1
  size < 0 or size_at(@sizes[line], place) == size
}

spec fn Lines.has_parsed(self, was: Lines, line: Count) -> Bool {
  key_size = size_at(@sizes[line], 0)
  @is_odd[line] != 0
    or (1 <= key_size <= max_short_key
      and number_of(@length_digits[line], size_at(@sizes[line], 1)) == (@lengths[line], true)
      and number_of(@access_digits[line], size_at(@sizes[line], 2)) == (@accesses[line], true)
      and Key { low: @key_lows[line], high: @key_highs[line] }
        == trimmed(Key { low: was.key_lows[line], high: was.key_highs[line] }, key_size))
}

proof fn trims_to_key(frame: [u8], at: Int, size: u64) {
  require 0 <= at <= frame.size - 16, frame.size == frame_bytes, size <= max_short_key

  spec key = trimmed(Key { low: frame.load_le64(at), high: frame.load_le64(at + 8) }, size)
  claim key.is_padded(frame[at..at + size])
}

// Returns one of the last `size` bytes as a digit, and 0 for a byte before them.
spec fn digit_at(bytes: u64, size: u64, k: Place8) -> Int {
  if k + size >= 8 { Int(u8.wrap(bytes >> (8 * k))) - 48 } else { 0 }
}

type Place8 = Int where 0 <= it < 8

proof fn reads_word(bytes: u64, size: u64) {
  require number_of(bytes, size).1
  claim 1 <= size <= 8 and every k in 0..8 { 0 <= digit_at(bytes, size, k) <= 9 }
  claim number_of(bytes, size).0
    == decimal_of(
      digit_at(bytes, size, 0),
      digit_at(bytes, size, 1),
      digit_at(bytes, size, 2),
      digit_at(bytes, size, 3),
    ) * 10_000
      + decimal_of(
        digit_at(bytes, size, 4),
        digit_at(bytes, size, 5),
        digit_at(bytes, size, 6),
        digit_at(bytes, size, 7),
      )

  spec digits = digits_of(bytes, size)
  prove every k in 0..8 { (digits >> (8 * k)) & 0xff == digit_at(bytes, size, k) <= 9 } by bits
  joins_digits(digits)
  joins_pairs(join_digits(digits))
  joins_fours(join_pairs(join_digits(digits)))
}

spec fn decimal_of(a: Int, b: Int, c: Int, d: Int) -> Int { (a * 10 + b) * 100 + (c * 10 + d) }

proof fn joins_digits(digits: u64) {
  require every k in 0..8 { (digits >> (8 * k)) & 0xff <= 9 }
  claim every k in 0..4 {
    (join_digits(digits) >> (16 * k)) & 0xffff
      == ((digits >> (16 * k)) & 0xff) * 10 + ((digits >> (16 * k + 8)) & 0xff)
  } by bits
}

proof fn joins_pairs(pairs: u64) {
  require every k in 0..4 { (pairs >> (16 * k)) & 0xffff <= 99 }
  claim join_pairs(pairs) & 0xffff_ffff == (pairs & 0xffff) * 100 + ((pairs >> 16) & 0xffff)
  claim join_pairs(pairs) >> 32 == ((pairs >> 32) & 0xffff) * 100 + (pairs >> 48)
}

proof fn joins_fours(fours: u64) {
  require fours & 0xffff_ffff <= 9999, fours >> 32 <= 9999
  claim join_fours(fours) == (fours & 0xffff_ffff) * 10_000 + (fours >> 32)
}

proof fn reads_digits(frame: [u8], end: Int, size: u64) {
  require 8 <= end <= frame.size == frame_bytes, number_of(frame.load_le64(end - 8), size).1
  claim size <= 8
    and frame[end - size..end].parse_digits(10) == Int(number_of(frame.load_le64(end - 8), size).0)

  spec bytes = frame.load_le64(end - 8)
  reads_word(bytes, size)
  prove every k in 0..8 { u8.wrap(bytes >> (8 * k)) == frame[end - 8 + k] }
  prove every at in end - size..end { '0' <= frame[at] <= '9' }

  prove value_of_digits(frame[end - size..end], 10) == number_of(bytes, size).0 by {
    unfold value_of_digits(frame[end - size..end], 10) 9
  }
}

proof fn line_is_read(picked: Lines, parsed: Lines, frame: [u8], columns: Columns, line: Count) {
  require max(columns.key, max(columns.length, columns.accesses)) < columns.cells
  require (line + 1) * columns.stride() < parsed.ends.size
  require every j in 0..(line + 1) * columns.stride() { parsed.ends[j] < parsed.ends[j + 1] }
  require picked.has_picked(frame, columns, line), parsed.has_parsed(picked, line)
  require parsed.ends == picked.ends, parsed.sizes == picked.sizes
  require parsed.length_digits == picked.length_digits, parsed.access_digits == picked.access_digits
  claim parsed.is_odd[line] != 0 or parsed.has_record(frame, columns, line)

  if parsed.is_odd[line] == 0 {
    spec sizes = parsed.sizes[line]
    trims_to_key(frame, parsed.end_of(columns, line, columns.key) + 1, size_at(sizes, 0))
    reads_digits(frame, parsed.end_of(columns, line, columns.length + 1), size_at(sizes, 1))
    reads_digits(frame, parsed.end_of(columns, line, columns.accesses + 1), size_at(sizes, 2))
  }
}
