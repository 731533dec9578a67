type Piece = text(PieceSize) | hole(PieceSize)
type PieceSize = Int where 0 <= it <= 1100

fn pattern(size: PieceSize, seed: Int) -> List<u8> { List.filled_by(size, i => u8.wrap(i + seed)) }

test "a chain reads back as it was written, and wastes no page" (pieces: List<Piece>) {
  var disk = Pages.new(512, 2, 1100 * pieces.size), total = 0
  var last = disk.begin(1)
  for i, piece in pieces {
    match piece {
      :text(size) => disk.write(edit last, pattern(size, i))
      :hole(size) => disk.write_hole(edit last, u32(size))
    }
  }

  disk.end(last)
  var cursor = disk.open(1)
  for i, piece in pieces {
    match piece {
      :text(size) => {
        var found = List.filled(size, u8(0))
        disk.read_into(edit cursor, edit found)
        expect found == pattern(size, i)
        total += size
      }
      :hole(size) => {
        disk.skip_hole(edit cursor, u32(size))
        total += size
      }
    }

    expect cursor.pages_read == max(total.ceil_div(504), 1)
  }

  expect cursor.is_at_end() and disk.open(0).is_at_end()
  expect disk.count() == 1 + cursor.pages_read
  expect disk.skip_hole(edit cursor, 1) fails ChainEnded {}
}
