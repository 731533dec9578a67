// Reads the usual kind of export quickly: one with a record on each line, and no quotes.
//
// It takes a few kilobytes at a time. It finds all of their commas and line ends, picks out each
// line's cells, and then parses the numbers and hashes the keys in vectors. If anything in them is
// unusual or wrong, it takes none of them, and leaves them to the general reader in export.stet.
import masks
import cpu/simd512
import ./layout { entry_header_bytes }
import ./record { Key, Record, max_short_key }
import ./records { Sorter }
import ./totals { Totals, head_checksum, long_key_checksum, number_checksum }

pub const max_text_bytes = 4096

// Loads reach this far before and after the text, so its buffer needs margins.
pub const margin = 64
pub const frame_bytes = margin + max_text_bytes + 2 * margin

// A line has at least two commas and its end, and the lanes may run past the last one.
const max_lines = max_text_bytes / 3 + lanes
const lanes = 16

// Where an export has each column. A line has `cells` cells, or one more, which is always empty,
// if it ends in CR LF.
pub data Columns { key: Size, length: Size, accesses: Size, cells: Size, has_returns: Bool }

type Position = u16 where margin - 1 <= it <= margin + max_text_bytes + margin

// What's been read from the latest text, with a list for each part so that it can go in vectors.
pub type Lines {
  // of the cells
  ends: [Position; max_text_bytes + margin] = [margin - 1; max_text_bytes + margin],
  // of the key, the length and the accesses, in 16 bits each
  sizes: [u64; max_lines] = [0; max_lines],
  key_lows: [u64; max_lines] = [0; max_lines],
  key_highs: [u64; max_lines] = [0; max_lines],
  length_digits: [u64; max_lines] = [0; max_lines],  // the eight bytes that end with them
  access_digits: [u64; max_lines] = [0; max_lines],
  hashes: [u32; max_lines] = [0; max_lines],
  lengths: [u32; max_lines] = [0; max_lines],
  accesses: [u32; max_lines] = [0; max_lines],
  is_odd: [u32; max_lines] = [0; max_lines],  // 1 if the line has to be read by itself
  count: Count = 0,
}

type Count = Int where 0 <= it <= max_text_bytes / 3

pub fn Lines.new() -> Box<Lines> { Box.of(Lines {}) }

// Reads `size` bytes of whole lines, which follow the frame's first margin, and returns their
// totals. `read_line` makes a record from a key and two numbers that are too long for the lanes.
pub inline fn Lines.read(
  edit self,
  frame: [u8],
  size: Int,
  columns: Columns,
  read_line: fn([u8], [u8], [u8]) -> Record?,
) -> Totals? {
  require frame.size == frame_bytes, 0 < size <= max_text_bytes

  @count = try @find_ends(frame, size, columns)
  if not @pick_cells(frame, columns) { return none }
  var long_key_sum: u64 = 0
  if @parse_cells() {
    for i in 0..@count {
      if @is_odd[i] == 0 { continue }
      ends = @ends[i * columns.stride()..]
      key = cell_of(frame, ends, columns.key)
      record = try read_line(
        key,
        cell_of(frame, ends, columns.length),
        cell_of(frame, ends, columns.accesses),
      )

      @hashes[i] = record.hash
      @lengths[i] = record.length
      @accesses[i] = record.accesses
      @key_lows[i] = record.key.low
      @key_highs[i] = record.key.high
      long_key_sum +%= long_key_checksum(record.hash, key)
    }
  }

  @totals().plus(Totals { entry_sum: long_key_sum })
}

fn Columns.stride(self) -> Int { @cells + Int(@has_returns) }

inline fn cell_of(frame: [u8], ends: [Position], column: Int) -> [u8] {
  frame[ends[column] + 1..ends[column + 1]]
}

// Finds where each cell ends, and returns how many lines there are.
simd fn Lines.find_ends(edit self, frame: [u8], size: Int, columns: Columns) -> Count? {
  require frame.size == frame_bytes, 0 < size <= max_text_bytes

  simd512.enable()
  var found = 1, line_count = 0, unusual: u64 = 0, wide: u64 = 0, last_return: u64 = 0
  returns_wanted = if columns.has_returns { u64.max_value() } else { 0 }
  for start in 0..size by 64 {
    at = margin + start
    in_text = u64.max_value() >> max(64 - (size - start), 0)
    feeds = masks.bitmask_x64(k => frame[at + k] == '\n') & in_text
    returns = masks.bitmask_x64(k => frame[at + k] == '\r') & in_text
    commas = masks.bitmask_x64(k => frame[at + k] == ',') & in_text
    unusual |= masks.bitmask_x64(k => frame[at + k] == '"') & in_text
    unusual |= ((returns <<% 1) | last_return) ^ (feeds & returns_wanted)
    wide |= masks.bitmask_x64(k => frame[at + k] >= 0x80) & in_text
    last_return = returns >> 63
    line_count += feeds.count_ones()

    // Writing a fixed number at a time, and some that are spare, saves a branch that can't be
    // predicted.
    var left = feeds | returns | commas, to = found
    found += left.count_ones()
    loop {
      edit ends = @ends[to..to + 14]
      for k in 0..14 {
        ends[k] = u16(at + masks.first_set_bit(left))
        left = masks.clear_first_set_bit(left)
      }

      if left == 0 { break }
      to += 14
    }
  }

  if unusual != 0 or found - 1 != line_count * columns.stride() { return none }
  if wide != 0 and frame[margin..margin + size].utf8() is none { return none }
  Count.of(line_count)
}

// Copies out each line's cells. Returns false if a line has too few or too many.
simd fn Lines.pick_cells(edit self, frame: [u8], columns: Columns) -> Bool {
  require frame.size == frame_bytes

  stride = columns.stride()
  var misplaced: u8 = 0
  for i in 0..@count {
    ends = @ends[i * stride..][..stride + 1]
    key_at = Int(ends[columns.key]) + 1
    (length_end, accesses_end) = (Int(ends[columns.length + 1]), Int(ends[columns.accesses + 1]))
    key_size = ends[columns.key + 1] -% ends[columns.key]
    length_size = ends[columns.length + 1] -% ends[columns.length]
    accesses_size = ends[columns.accesses + 1] -% ends[columns.accesses]

    @sizes[i] = u64(key_size) | (u64(length_size) << 16) | (u64(accesses_size) << 32)
    @key_lows[i] = frame.load_le64(key_at)
    @key_highs[i] = frame.load_le64(key_at + 8)
    @length_digits[i] = frame.load_le64(length_end - 8)
    @access_digits[i] = frame.load_le64(accesses_end - 8)
    misplaced |= frame[ends[stride]] ^ '\n'
  }

  misplaced == 0
}

// Each size is kept with its delimiter.
inline fn size_at(sizes: u64, place: Int) -> u64 { ((sizes >> (16 * place)) & 0xffff) -% 1 }

// Works out the lengths, the accesses and the hashes. Returns true if any line is odd.
simd fn Lines.parse_cells(edit self) -> Bool {
  simd512.enable()
  var any_odd: u32 = 0
  for i in 0..@count {
    key_size = size_at(@sizes[i], 0)
    (length, is_length) = number_of(@length_digits[i], size_at(@sizes[i], 1))
    (accesses, is_accesses) = number_of(@access_digits[i], size_at(@sizes[i], 2))
    is_odd = u32(not (is_length & is_accesses & (key_size -% 1 < max_short_key)))
    @lengths[i] = length
    @accesses[i] = accesses
    @is_odd[i] = is_odd
    any_odd |= is_odd

    partial = (u64(1) << Int(8 * (key_size & 7))) - 1
    @key_lows[i] &= if key_size >= 8 { u64.max_value() } else { partial }
    @key_highs[i] &= if key_size >= 8 { partial } else { 0 }
  }

  for i in 0..@count {
    @hashes[i] = short_hash(@key_lows[i], @key_highs[i], u32.wrap(size_at(@sizes[i], 0)))
  }

  any_odd != 0
}

// Reads the digits in the last `size` of eight bytes, and says whether that's what they are.
inline fn number_of(bytes: u64, size: u64) -> (u32, Bool) {
  spare_bits = Int((0 -% size) & 7) * 8
  digits = ((bytes ^ 0x3030_3030_3030_3030) >> spare_bits) <<% spare_bits
  are_digits = ((digits +% 0x7676_7676_7676_7676) | digits) & 0x8080_8080_8080_8080 == 0

  pairs = (digits *% 10 +% (digits >> 8)) & 0x00ff_00ff_00ff_00ff
  fours = (pairs *% 100 +% (pairs >> 16)) & 0x0000_ffff_0000_ffff
  (u32.wrap(fours *% 10_000 +% (fours >> 32)), are_digits & (size -% 1 < 8))
}

const primes: [u32; 5] = [0x9e37_79b1, 0x85eb_ca77, 0xc2b2_ae3d, 0x27d4_eb2f, 0x1656_67b1]

// xxHash32 of a key of under 16 bytes, with no branches.
inline fn short_hash(low: u64, high: u64, size: u32) -> u32 {
  words = [u32.wrap(low), u32(low >> 32), u32.wrap(high), u32(high >> 32)]
  var hash = primes[4] +% size, tail = words[0]
  for k in 0..3 {
    has_word = size >= u32(4 * k + 4)
    mixed = (hash +% words[k] *% primes[2]).rotate_left(17) *% primes[3]
    hash = if has_word { mixed } else { hash }
    tail = if has_word { words[k + 1] } else { tail }
  }

  for k in 0..3 {
    mixed = (hash +% ((tail >> (8 * k)) & 0xff) *% primes[4]).rotate_left(11) *% primes[0]
    hash = if size & 3 > u32(k) { mixed } else { hash }
  }

  hash = (hash ^ (hash >> 15)) *% primes[1]
  hash = (hash ^ (hash >> 13)) *% primes[2]
  hash ^ (hash >> 16)
}

simd fn Lines.totals(self) -> Totals {
  simd512.enable()
  var bytes: u64 = 0, accesses: u64 = 0, number_sum: u64 = 0, entry_sum: u64 = 0
  for i in 0..@count {
    (hash, length, key_size) = (@hashes[i], @lengths[i], u32.wrap(size_at(@sizes[i], 0)))
    key = Key { low: @key_lows[i], high: @key_highs[i] }
    bytes +%= u64(length) +% u64(key_size)
    accesses +%= u64(@accesses[i])
    number_sum +%= number_checksum(hash, length, @accesses[i], key_size)
    entry_sum +%= head_checksum(hash, length, key_size, key)
  }

  Totals {
    records: @count,
    inline_bytes: Int(bytes) + entry_header_bytes * @count,
    accesses: Int(accesses),
    number_sum,
    entry_sum,
  }
}

// Passes on the records that were read.
pub fn Lines.add_to(self, edit sorter: Sorter) {
  for i in 0..@count {
    key = Key { low: @key_lows[i], high: @key_highs[i] }
    key_size = u16.wrap(size_at(@sizes[i], 0))
    sorter.add(Record {
      hash: @hashes[i],
      length: @lengths[i],
      accesses: @accesses[i],
      key_size,
      key,
    })
  }
}
