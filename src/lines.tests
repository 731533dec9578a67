import xxh

fn read_usual(text: Str, has_returns: Bool = false) -> Totals? {
  var frame = List.filled(frame_bytes, u8('"')), scratch = Lines.new()
  frame[margin..margin + text.size].copy_from(text)
  columns = Columns { key: 0, length: 1, accesses: 2, cells: 3, has_returns }
  scratch.read(frame, text.size, columns, (_, _, _) => none)
}

fn totals_of(text: Str, length: u32, accesses: u32) -> Totals {
  var sorter = Sorter.new(0)
  (hash, key) = (xxh.xxh32(text), sorter.keep_key(text))
  Totals.of(Record { hash, length, accesses, key_size: u16(text.size), key }, text)
}

test "usual lines are read in the lanes, and others aren't" {
  totals = totals_of("a", 0, 7).plus(totals_of("fifteen-bytesé", 99_999_999, 5))
  expect (totals.records, totals.inline_bytes, totals.accesses) == (2, 11 + 25 + 99_999_999, 12)
  expect read_usual("a,0,7\nfifteen-bytes-é,99999999,05\n") is none
  expect read_usual("a,0,7\nfifteen-bytesé,99999999,05\n") == totals
  expect read_usual("a,0,7\r\nfifteen-bytesé,99999999,05\r\n", true) == totals
  expect read_usual(each("a,1\nb,1,1,1\n", "a,1,1\n\n", "\"a\",1,1\n", "a,,1\n", "a,1,1\r\n"))
    is none
}

test "the most lines and the most cells that can be in a text" {
  expect read_usual("a,1,1\n".repeat(max_text_bytes / 6))?.records == max_text_bytes / 6
  expect read_usual(",,\n".repeat(max_text_bytes / 3)) is none
  expect read_usual(each(",", "\n").repeat(max_text_bytes - 1) + "\n") is none
}

test "a short key's hash is its xxHash32" (bytes: [u8; 16]) {
  for size in 0..=max_short_key {
    (low, high) = (bytes[..size].load_le64_padded(), bytes[min(size, 8)..size].load_le64_padded())
    expect short_hash(low, high, u32(size)) == xxh.xxh32(bytes[..size])
  }
}

test "any byte is a digit, or spoils its number" {
  for byte in 0..256 {
    for place in 0..8 {
      var bytes = copy "12345678".bytes
      bytes[place] = u8(byte)
      (number, is_valid) = number_of(bytes.load_le64(0), 5)
      expect (if is_valid { some(Int(number)) } else { none }) == bytes[3..].parse_digits(10)
    }
  }
}
