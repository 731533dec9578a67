// Reads the usual kind of export quickly: one with a record on each line, and no quotes.
//
// It takes a few kilobytes at a time. It finds all of their commas and line ends, picks out each
// line's cells, and then parses the numbers and hashes the keys in vectors. If anything in them is
// unusual or wrong, it takes none of them, and leaves them to the general reader in export.stet.
part proofs/lines

import masks
import xxh
import cpu/simd512
import ./layout { entry_header_bytes }
import ./record { Key, Record, max_short_key }
import ./records { Sorter }
import ./totals { Totals, head_checksum, long_key_checksum, number_checksum }

pub const max_text_bytes = 4096

// Loads reach this far before and after the text, so its buffer needs margins.
pub const margin = 64
pub const frame_bytes = margin + max_text_bytes + 2 * margin

// A line has at least two commas and its end, and the lanes may run past the last one.
const max_lines = max_text_bytes / 3 + lanes
const lanes = 16

// Where an export has each column. A line has `cells` cells, or one more, which is always empty,
// if it ends in CR LF.
pub data Columns { key: Size, length: Size, accesses: Size, cells: Size, has_returns: Bool }

type Position = u16 where margin - 1 <= it <= margin + max_text_bytes + margin

// What's been read from the latest text, with a list for each part so that it can go in vectors.
pub type Lines {
  // of the cells
  ends: [Position; max_text_bytes + margin] = [margin - 1; max_text_bytes + margin],
  // of the key, the length and the accesses, in 16 bits each
  sizes: [u64; max_lines] = [0; max_lines],
  key_lows: [u64; max_lines] = [0; max_lines],
  key_highs: [u64; max_lines] = [0; max_lines],
  length_digits: [u64; max_lines] = [0; max_lines],  // the eight bytes that end with them
  access_digits: [u64; max_lines] = [0; max_lines],
  hashes: [u32; max_lines] = [0; max_lines],
  lengths: [u32; max_lines] = [0; max_lines],
  accesses: [u32; max_lines] = [0; max_lines],
  is_odd: [u32; max_lines] = [0; max_lines],  // 1 if the line has to be read by itself
  count: Count = 0,
}

type Count = Int where 0 <= it <= max_text_bytes / 3

pub fn Lines.new() -> Box<Lines> { Box.of(Lines {}) }

spec fn is_delimiter(byte: u8) -> Bool { byte is ',' | '\n' | '\r' }

spec fn delimiters(frame: [u8], from: Int, to: Int) -> [Int] {
  decreases to - from
  claim every at in result { from <= at < to }

  if not (0 <= from < to <= frame.size) { return [] }
  (if is_delimiter(frame[from]) { [from] } else { [] }) + delimiters(frame, from + 1, to)
}

// Whether `ends` has the place before the text, and then every delimiter in it.
spec fn Lines.has_ends(self, frame: [u8], size: Int, cells: Int) -> Bool {
  found = delimiters(frame, margin, margin + size)
  found.size == cells < @ends.size
    and @ends[0] == margin - 1
    and every j, at in found { @ends[j + 1] == at }
}

spec fn Lines.cell(self, frame: [u8], columns: Columns, line: Int, column: Int) -> [u8] {
  first = line * columns.stride() + column
  (start, end) = ((@ends.get(first) else 0) + 1, @ends.get(first + 1) else 0)
  if start <= end <= frame.size { frame[start..end] } else { [] }
}

// Whether a line's record has just what its cells say.
spec fn Lines.has_record(self, frame: [u8], columns: Columns, line: Count) -> Bool {
  key = @cell(frame, columns, line, columns.key)
  size_at(@sizes[line], 0) == key.size
    and (key.size > max_short_key
      or Key { low: @key_lows[line], high: @key_highs[line] }.is_padded(key))
    and @cell(frame, columns, line, columns.length).parse_digits(10) == Int(@lengths[line])
    and @cell(frame, columns, line, columns.accesses).parse_digits(10) == Int(@accesses[line])
}

// Reads `size` bytes of whole lines, which follow the frame's first margin, and returns their
// totals. `read_line` makes a record from a key and two numbers that are too long for the lanes.
pub inline fn Lines.read(
  edit self,
  frame: [u8],
  size: Int,
  columns: Columns,
  read_line: fn([u8], [u8], [u8]) -> Record?,
) -> Totals? {
  require frame.size == frame_bytes, 0 < size <= max_text_bytes
  require max(columns.key, max(columns.length, columns.accesses)) < columns.cells

  // There's a record for each line, which ends at its line feed and has its own cells' values.
  claim if result is some(totals) {
    totals.records == @count == frame[margin..margin + size].count(byte => byte == '\n')
      and @has_ends(frame, size, @count * columns.stride())
      and every line in 0..@count {
        frame[@ends[(line + 1) * columns.stride()]] == '\n' and @has_record(frame, columns, line)
      }
  }

  @count = try @find_ends(frame, size, columns)
  proof ends_rise(self, frame, size, @count * columns.stride())
  if not @pick_cells(frame, columns) { return none }
  var long_key_sum: u64 = 0
  spec picked = self
  has_odd_lines = @parse_cells()
  prove every line in 0..@count { @is_odd[line] != 0 or @has_record(frame, columns, line) } by {
    line_is_read(picked, self, frame, columns, line)
  }

  if has_odd_lines {
    for i in 0..@count {
      invariant every line in 0..@count {
        (line >= i and @is_odd[line] != 0) or @has_record(frame, columns, line)
      }

      if @is_odd[i] == 0 { continue }
      ends = @ends[i * columns.stride()..]
      key = cell_of(frame, ends, columns.key)
      record = try read_line(
        key,
        cell_of(frame, ends, columns.length),
        cell_of(frame, ends, columns.accesses),
      )

      @hashes[i] = record.hash
      @lengths[i] = record.length
      @accesses[i] = record.accesses
      @key_lows[i] = record.key.low
      @key_highs[i] = record.key.high
      long_key_sum +%= long_key_checksum(record.hash, key)
    }
  }

  @totals().plus(Totals { entry_sum: long_key_sum })
}

fn Columns.stride(self) -> Int { @cells + Int(@has_returns) }

inline fn cell_of(frame: [u8], ends: [Position], column: Int) -> [u8] {
  frame[ends[column] + 1..ends[column + 1]]
}

// Finds where each cell ends, and returns how many lines there are.
simd fn Lines.find_ends(edit self, frame: [u8], size: Int, columns: Columns) -> Count? {
  require frame.size == frame_bytes, 0 < size <= max_text_bytes
  claim if result is some(count) {
    count == frame[margin..margin + size].count(byte => byte == '\n')
      and @has_ends(frame, size, count * columns.stride())
  }

  simd512.enable()
  @ends[0] = margin - 1
  var found = 1, line_count = 0, unusual: u64 = 0, wide: u64 = 0, last_return: u64 = 0
  returns_wanted = if columns.has_returns { u64.max_value() } else { 0 }
  for row in 0..size.ceil_div(64) {
    spec done = min(64 * row, size)

    invariant @has_ends(frame, done, found - 1)
    invariant line_count == frame[margin..margin + done].count(byte => byte == '\n')

    start = 64 * row
    at = margin + start
    in_text = u64.max_value() >> max(64 - (size - start), 0)
    feeds = masks.bitmask_x64(k => frame[at + k] == '\n') & in_text
    returns = masks.bitmask_x64(k => frame[at + k] == '\r') & in_text
    commas = masks.bitmask_x64(k => frame[at + k] == ',') & in_text
    unusual |= masks.bitmask_x64(k => frame[at + k] == '"') & in_text
    unusual |= ((returns <<% 1) | last_return) ^ (feeds & returns_wanted)
    wide |= masks.bitmask_x64(k => frame[at + k] >= 0x80) & in_text
    last_return = returns >> 63
    line_count += feeds.count_ones()

    cell_ends = feeds | returns | commas
    spec end = min(at + 64, margin + size)
    prove every k in 0..64 { has_bit(in_text, k) == (at + k < end) }
    prove every k in 0..64 {
      has_bit(feeds, k) == (at + k < end and frame[at + k] == '\n')
    }

    prove every k in 0..64 {
      has_bit(cell_ends, k) == (at + k < end and is_delimiter(frame[at + k]))
    }

    proof counts_feeds(feeds, frame, at, at, end)
    proof finds_delimiters(cell_ends, frame, at, at, end)
    proof delimiters_join(frame, margin, at, end)
    prove frame[margin..end] == frame[margin..at] + frame[at..end]
    put_positions(edit @ends, found, cell_ends, at)
    found += cell_ends.count_ones()
  }

  if unusual != 0 or found - 1 != line_count * columns.stride() { return none }
  if wide != 0 and frame[margin..margin + size].utf8() is none { return none }
  Count.of(line_count)
}

// Writes the position of each of a mask's bits, from `first` on. Writing a fixed number at a time,
// and some that are spare, saves a branch that can't be predicted.
inline fn put_positions(edit ends: [Position], first: Size, mask: u64, at: Size) {
  require first <= ends.size
  claim ends[..first] == (old ends)[..first] and first + mask.count_ones() <= ends.size
  claim every j, position in positions(mask, at) { ends[first + j] == position }

  spec all = positions(mask, at)
  var left = mask, to = first
  loop {
    invariant first <= to <= ends.size and ends[..first] == (old ends)[..first]
    invariant positions(left, at) == all[min(to - first, all.size)..]
    invariant every j in 0..min(to - first, all.size) { ends[first + j] == all[j] }

    edit row = ends[to..to + 14]
    for k in 0..14 {
      invariant positions(left, at) == all[min(to - first + k, all.size)..]
      invariant every j in 0..min(k, all.size - (to - first)) { row[j] == all[to - first + j] }

      row[k] = u16(at + masks.first_set_bit(left))
      left = masks.clear_first_set_bit(left)
    }

    if left == 0 { break }
    to += 14
  }
}

// Copies out each line's cells. Returns false if a line has too few or too many.
simd fn Lines.pick_cells(edit self, frame: [u8], columns: Columns) -> Bool {
  require frame.size == frame_bytes
  claim every line in 0..@count { @has_picked(frame, columns, line) }
  claim if result {
    every line in 0..@count {
      @ends.get((line + 1) * columns.stride()) is some(end) and frame[end] == '\n'
    }
  }

  stride = columns.stride()
  var misplaced: u8 = 0
  for i in 0..@count {
    invariant every line in 0..i { @has_picked(frame, columns, line) }
    invariant if misplaced == 0 {
      every line in 0..i {
        @ends.get((line + 1) * columns.stride()) is some(end) and frame[end] == '\n'
      }
    }

    ends = @ends[i * stride..][..stride + 1]
    key_at = Int(ends[columns.key]) + 1
    (length_end, accesses_end) = (Int(ends[columns.length + 1]), Int(ends[columns.accesses + 1]))
    key_size = ends[columns.key + 1] -% ends[columns.key]
    length_size = ends[columns.length + 1] -% ends[columns.length]
    accesses_size = ends[columns.accesses + 1] -% ends[columns.accesses]

    @sizes[i] = u64(key_size) | (u64(length_size) << 16) | (u64(accesses_size) << 32)
    @key_lows[i] = frame.load_le64(key_at)
    @key_highs[i] = frame.load_le64(key_at + 8)
    @length_digits[i] = frame.load_le64(length_end - 8)
    @access_digits[i] = frame.load_le64(accesses_end - 8)
    misplaced |= frame[ends[stride]] ^ '\n'
  }

  misplaced == 0
}

// Each size is kept with its delimiter.
inline fn size_at(sizes: u64, place: Int) -> u64 { ((sizes >> (16 * place)) & 0xffff) -% 1 }

// Works out the lengths, the accesses and the hashes. Returns true if any line is odd.
simd fn Lines.parse_cells(edit self) -> Bool {
  claim every line in 0..@count {
    @has_parsed(old self, line) and (result or @is_odd[line] == 0)
  }

  simd512.enable()
  var any_odd: u32 = 0
  for i in 0..@count {
    invariant every line in 0..i {
      @has_parsed(old self, line) and (any_odd != 0 or @is_odd[line] == 0)
    }

    invariant every line in i..@count {
      @key_lows[line] == (old @key_lows)[line] and @key_highs[line] == (old @key_highs)[line]
    }

    key_size = size_at(@sizes[i], 0)
    (length, is_length) = number_of(@length_digits[i], size_at(@sizes[i], 1))
    (accesses, is_accesses) = number_of(@access_digits[i], size_at(@sizes[i], 2))
    is_odd = u32(not (is_length & is_accesses & (key_size -% 1 < max_short_key)))
    @lengths[i] = length
    @accesses[i] = accesses
    @is_odd[i] = is_odd
    any_odd |= is_odd

    key = trimmed(Key { low: @key_lows[i], high: @key_highs[i] }, key_size)
    @key_lows[i] = key.low
    @key_highs[i] = key.high
  }

  for i in 0..@count {
    @hashes[i] = short_hash(@key_lows[i], @key_highs[i], u32.wrap(size_at(@sizes[i], 0)))
  }

  any_odd != 0
}

// Clears the bytes after a short key.
inline fn trimmed(key: Key, size: u64) -> Key {
  partial = (u64(1) << Int(8 * (size & 7))) - 1
  Key {
    low: key.low & if size >= 8 { u64.max_value() } else { partial },
    high: key.high & if size >= 8 { partial } else { 0 },
  }
}

// Reads the digits in the last `size` of eight bytes, and says whether that's what they are.
inline fn number_of(bytes: u64, size: u64) -> (u32, Bool) {
  digits = digits_of(bytes, size)
  are_digits = ((digits +% 0x7676_7676_7676_7676) | digits) & 0x8080_8080_8080_8080 == 0
  (join_fours(join_pairs(join_digits(digits))), are_digits & (size -% 1 < 8))
}

inline fn digits_of(bytes: u64, size: u64) -> u64 {
  spare_bits = Int((0 -% size) & 7) * 8
  ((bytes ^ 0x3030_3030_3030_3030) >> spare_bits) <<% spare_bits
}

inline fn join_digits(digits: u64) -> u64 {
  (digits *% 10 +% (digits >> 8)) & 0x00ff_00ff_00ff_00ff
}

inline fn join_pairs(pairs: u64) -> u64 { (pairs *% 100 +% (pairs >> 16)) & 0x0000_ffff_0000_ffff }

inline fn join_fours(fours: u64) -> u32 { u32.wrap(fours *% 10_000 +% (fours >> 32)) }

const primes: [u32; 5] = [0x9e37_79b1, 0x85eb_ca77, 0xc2b2_ae3d, 0x27d4_eb2f, 0x1656_67b1]

// xxHash32 of a key of under 16 bytes, with no branches.
inline fn short_hash(low: u64, high: u64, size: u32) -> u32 {
  words = [u32.wrap(low), u32(low >> 32), u32.wrap(high), u32(high >> 32)]
  var hash = primes[4] +% size, tail = words[0]
  for k in 0..3 {
    has_word = size >= u32(4 * k + 4)
    mixed = (hash +% words[k] *% primes[2]).rotate_left(17) *% primes[3]
    hash = if has_word { mixed } else { hash }
    tail = if has_word { words[k + 1] } else { tail }
  }

  for k in 0..3 {
    mixed = (hash +% ((tail >> (8 * k)) & 0xff) *% primes[4]).rotate_left(11) *% primes[0]
    hash = if size & 3 > u32(k) { mixed } else { hash }
  }

  hash = (hash ^ (hash >> 15)) *% primes[1]
  hash = (hash ^ (hash >> 13)) *% primes[2]
  hash ^ (hash >> 16)
}

simd fn Lines.totals(self) -> Totals {
  claim result.records == @count

  simd512.enable()
  var bytes: u64 = 0, accesses: u64 = 0, number_sum: u64 = 0, entry_sum: u64 = 0
  for i in 0..@count {
    (hash, length, key_size) = (@hashes[i], @lengths[i], u32.wrap(size_at(@sizes[i], 0)))
    key = Key { low: @key_lows[i], high: @key_highs[i] }
    bytes +%= u64(length) +% u64(key_size)
    accesses +%= u64(@accesses[i])
    number_sum +%= number_checksum(hash, length, @accesses[i], key_size)
    entry_sum +%= head_checksum(hash, length, key_size, key)
  }

  Totals {
    records: @count,
    inline_bytes: Int(bytes) + entry_header_bytes * @count,
    accesses: Int(accesses),
    number_sum,
    entry_sum,
  }
}

// Passes on the records that were read.
pub fn Lines.add_to(self, edit sorter: Sorter) {
  for i in 0..@count {
    key = Key { low: @key_lows[i], high: @key_highs[i] }
    key_size = u16.wrap(size_at(@sizes[i], 0))
    sorter.add(Record {
      hash: @hashes[i],
      length: @lengths[i],
      accesses: @accesses[i],
      key_size,
      key,
    })
  }
}
