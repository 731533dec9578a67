// A run of records, packed to take less memory.
//
// Records that are close in hash order have much in common: the top of each number, and often a
// key's size and some of its bytes. So a block keeps only the low bits that vary within it, of each
// number and each byte of a key. In place of a hash, it keeps the rise from the row before.
import cpu/simd512
import ./record { Item, Key, Record }

pub const max_block_size = 2048

// A row is this many records. Each lane of a row is packed into a stream of its own.
pub const lanes = 16

// A row can be read at any record, and the spare row keeps the columns out of each other's way in
// the cache.
const column_size = max_block_size + lanes

pub type Column = [u32; column_size]
pub type Count = Int where 0 <= it <= max_block_size

// A block's records when they're unpacked. The last one is repeated to the end of its row.
pub data Sheet {
  hashes: Column = [0; column_size],
  lengths: Column = [0; column_size],
  accesses: Column = [0; column_size],
  key_sizes: Column = [0; column_size],
  key_lows: [u64; column_size] = [0; column_size],
  key_highs: [u64; column_size] = [0; column_size],
  count: Count = 0,
}

pub fn Sheet.new() -> Box<Sheet> { Box.of(Sheet {}) }

pub spec fn Sheet.items(self) -> [Item] {
  claim result.size == @count
  claim every i in 0..@count { result[i] == @item(i) }

  range_list(0, @count).map(i => @item(i))
}

pub spec fn Sheet.item(self, at: Int) -> Item {
  require 0 <= at < column_size

  Item {
    hash: @hashes[at],
    length: @lengths[at],
    accesses: @accesses[at],
    key_size: @key_sizes[at],
  }
}

pub inline fn Sheet.get(self, at: Int) -> Record {
  Record {
    hash: @hashes[at],
    length: @lengths[at],
    accesses: @accesses[at],
    key_size: u16(@key_sizes[at]),
    key: Key { low: @key_lows[at], high: @key_highs[at] },
  }
}

pub inline fn Sheet.set(edit self, at: Int, record: Record) {
  @hashes[at] = record.hash
  @lengths[at] = record.length
  @accesses[at] = record.accesses
  @key_sizes[at] = record.key_size
  @key_lows[at] = record.key.low
  @key_highs[at] = record.key.high
}

// The fields are the hash's rise, the length, the accesses, the key's size, and the key's bytes.
const first_key_field = 4
const field_count = first_key_field + 16

type Field = Int where 0 <= it < field_count
type Width = u8 where it <= 32

pub type Block {
  pub readonly count: Count,
  pub readonly first: Record,  // It has the bits that don't vary.
  pub readonly last_hash: u32,
  widths: [Width; field_count],
  words: List<u32>,  // a field after another, each a row of words at a time, and two spare rows
}

// What a block holds, apart from its keys.
pub spec fn Block.items(self) -> [Item] {
  opaque

  claim result.size == @count
  claim every i in 0..@count { result[i] == @item(i) }
  claim every item in result { not item.is_new }

  range_list(0, @count).map(i => @item(i))
}

spec fn Block.item(self, at: Int) -> Item {
  Item {
    hash: @hash_at(at / lanes, at % lanes),
    length: @number_at(1, @first.length, at / lanes, at % lanes),
    accesses: @number_at(2, @first.accesses, at / lanes, at % lanes),
    key_size: @number_at(3, @first.key_size, at / lanes, at % lanes),
  }
}

spec fn Block.hash_at(self, row: Int, lane: Int) -> u32 {
  decreases row + 1

  if row < 0 { @first.hash } else { @hash_at(row - 1, lane) +% @bits_at(0, row, lane) }
}

spec fn Block.number_at(self, field: Field, first: u32, row: Int, lane: Int) -> u32 {
  (first & ~@mask(field)) | @bits_at(field, row, lane)
}

spec fn Block.bits_at(self, field: Field, row: Int, lane: Int) -> u32 {
  bits_in(@words, @first_bit(field) + row * @widths[field], lane) & @mask(field)
}

spec fn bits_in(words: [u32], bit: Int, lane: Int) -> u32 {
  opaque

  at = (bit >> 5) * lanes + lane
  joined(words.get(at) else 0, words.get(at + lanes) else 0, bit & 31)
}

// Packs a sheet whose hashes are in order. That spoils the sheet.
pub simd fn Block.pack(edit sheet: Sheet) -> Block {
  require sheet.count > 0

  simd512.enable()
  (first, last) = (sheet.get(0), sheet.get(sheet.count - 1))
  rows = sheet.count.ceil_div(lanes)
  for i in sheet.count..rows * lanes { sheet.set(i, last) }

  var before = [first.hash; lanes]
  for row in 0..rows {
    for k in 0..lanes {
      hash = sheet.hashes[row * lanes + k]
      sheet.hashes[row * lanes + k] = hash -% before[k]
      before[k] = hash
    }
  }

  var rises: u32 = 0, lengths: u32 = 0, accesses: u32 = 0, key_sizes: u32 = 0
  var key_lows: u64 = 0, key_highs: u64 = 0
  for i in 0..rows * lanes {
    rises |= sheet.hashes[i]
    lengths |= sheet.lengths[i] ^ first.length
    accesses |= sheet.accesses[i] ^ first.accesses
    key_sizes |= sheet.key_sizes[i] ^ u32(first.key_size)
  }

  for i in 0..rows * lanes {
    key_lows |= sheet.key_lows[i] ^ first.key.low
    key_highs |= sheet.key_highs[i] ^ first.key.high
  }

  var block = Block.sized(
    sheet.count,
    first,
    last.hash,
    [rises, lengths, accesses, key_sizes],
    Key { low: key_lows, high: key_highs },
  )
  block.put(0, at => sheet.hashes[at])
  block.put(1, at => sheet.lengths[at])
  block.put(2, at => sheet.accesses[at])
  block.put(3, at => sheet.key_sizes[at])
  for byte in 0..8 {
    block.put(first_key_field + byte, at => u32.wrap(sheet.key_lows[at] >> (8 * byte)))
  }

  for byte in 0..8 {
    block.put(first_key_field + 8 + byte, at => u32.wrap(sheet.key_highs[at] >> (8 * byte)))
  }

  block
}

// Returns a block of zeros that has room for the bits that vary.
fn Block.sized(
  count: Count,
  first: Record,
  last_hash: u32,
  varying: [u32; first_key_field],
  varying_key: Key,
) -> Block {
  var block = Block { count, first, last_hash, widths: [0; field_count], words: [] }
  for field, bits in varying { block.widths[field] = u8(bits.bit_width()) }
  for byte in 0..8 {
    block.widths[first_key_field + byte] = u8(varying_key.low.le_bytes()[byte].bit_width())
    block.widths[first_key_field + 8 + byte] = u8(varying_key.high.le_bytes()[byte].bit_width())
  }

  block.words = List.filled((block.first_bit(field_count) / 32 + 2) * lanes, 0)
  block
}

inline fn Block.rows(self) -> Int { @count.ceil_div(lanes) }

// Returns where a field starts in each lane's stream.
fn Block.first_bit(self, field: Size) -> Size {
  require field <= field_count
  claim never panics

  @widths[..field].sum(width => Int(width)) * @rows()
}

inline fn Block.mask(self, field: Field) -> u32 { u32((u64(1) << Int(@widths[field])) - 1) }

// Packs a field's values. The fields have to be put in order.
inline fn Block.put(edit self, field: Int, value_at: fn(Int) -> u32) {
  (width, mask, rows) = (Int(@widths[field]), @mask(field), @rows())
  if width == 0 { return }

  var bit = @first_bit(field), word = [u32(0); lanes]
  edit words = @words[..]
  for k in 0..lanes { word[k] = words[bit / 32 * lanes + k] }
  for row in 0..rows {
    var values = [u32(0); lanes]
    shift = bit & 31
    for k in 0..lanes { values[k] = value_at(row * lanes + k) & mask }
    for k in 0..lanes { word[k] |= values[k] <<% shift }
    words[(bit >> 5) * lanes..][..lanes].copy_from(word)

    unfinished = u32.wrap((shift + width - 32) >> 63)  // all ones, or else zero
    for k in 0..lanes {
      word[k] = (word[k] & unfinished) | ((values[k] >> 1) >> (31 - shift))
    }

    bit += width
  }

  words[(bit >> 5) * lanes..][..lanes].copy_from(word)
}

// Returns the 32 bits that start at `shift` in the first word, and run on into the second.
inline fn joined(low: u32, high: u32, shift: Int) -> u32 {
  require 0 <= shift < 32

  (low >> shift) | ((high <<% 1) <<% (31 - shift))
}

// One field's varying bits, which are read a row at a time.
type Stream { words: [u32], width: Int, mask: u32, bit: Int }

inline fn Block.stream(self, field: Field) -> Stream {
  Stream { words: @words, width: @widths[field], mask: @mask(field), bit: @first_bit(field) }
}

spec fn Block.is_at_row(self, stream: Stream, field: Field, row: Int) -> Bool {
  stream.words == @words
    and stream.width == @widths[field]
    and stream.mask == @mask(field)
    and stream.bit == @first_bit(field) + row * @widths[field]
}

inline fn Stream.next_row(edit self) -> [u32; lanes] {
  claim every k in 0..lanes { result[k] == bits_in(@words, old @bit, k) & @mask }
  claim @words == old @words and @width == old @width and @mask == old @mask
  claim @bit == old @bit + @width

  var values = [u32(0); lanes]
  both = @words[(@bit >> 5) * lanes..][..2 * lanes]
  shift = @bit & 31
  for k in 0..lanes { values[k] = joined(both[k], both[lanes + k], shift) & @mask }
  @bit += @width
  values
}

// Starts to fetch what `unpack_numbers` will read.
pub fn Block.prefetch_numbers(self) {
  for at in 0..@first_bit(first_key_field) / 32 * lanes by lanes { @words.prefetch(at) }
}

// Unpacks all but the keys.
pub simd fn Block.unpack_numbers(self, edit sheet: Sheet) {
  // Nothing is left over from what the sheet held before.
  claim sheet.count == @count and sheet.items() == @items()

  simd512.enable()
  sheet.count = @count
  @unpack_hashes(edit sheet.hashes)
  @unpack_column(1, @first.length, edit sheet.lengths)
  @unpack_column(2, @first.accesses, edit sheet.accesses)
  @unpack_column(3, @first.key_size, edit sheet.key_sizes)
  prove every i in 0..@count { sheet.item(i) == @item(i) }
}

inline fn Block.unpack_hashes(self, edit column: Column) {
  claim every i in 0..@count { column[i] == @hash_at(i / lanes, i % lanes) }

  var stream = @stream(0), hashes = [@first.hash; lanes]
  for row in 0..@rows() {
    invariant @is_at_row(stream, 0, row)
    invariant every k in 0..lanes { hashes[k] == @hash_at(row - 1, k) }
    invariant every i in 0..row * lanes { column[i] == @hash_at(i / lanes, i % lanes) }

    rises = stream.next_row()
    prove every k in 0..lanes { rises[k] == @bits_at(0, row, k) }
    for k in 0..lanes { hashes[k] +%= rises[k] }
    column[row * lanes..][..lanes].copy_from(hashes)
  }
}

inline fn Block.unpack_column(self, field: Field, first: u32, edit column: Column) {
  claim every i in 0..@count { column[i] == @number_at(field, first, i / lanes, i % lanes) }

  common = first & ~@mask(field)
  var stream = @stream(field)
  for row in 0..@rows() {
    invariant @is_at_row(stream, field, row)

    values = stream.next_row()
    prove every k in 0..lanes { values[k] == @bits_at(field, row, k) }
    for k in 0..lanes { column[row * lanes + k] = common | values[k] }
  }
}

pub simd fn Block.unpack_keys(self, edit sheet: Sheet) {
  simd512.enable()
  @unpack_bytes(first_key_field, @first.key.low, edit sheet.key_lows)
  @unpack_bytes(first_key_field + 8, @first.key.high, edit sheet.key_highs)
}

inline fn Block.unpack_bytes(self, first_field: Int, first: u64, edit column: [u64; column_size]) {
  var common = first
  for byte in 0..8 { common &= ~(u64(@mask(first_field + byte)) <<% (8 * byte)) }
  for i in 0..@rows() * lanes { column[i] = common }
  for byte in 0..8 {
    if @widths[first_field + byte] == 0 { continue }
    var stream = @stream(first_field + byte)
    for row in 0..@rows() {
      values = stream.next_row()
      for k in 0..lanes { column[row * lanes + k] |= u64(values[k]) <<% (8 * byte) }
    }
  }
}
