// A simulated disk of linked pages.
//
// Only a record's length is known, and not its contents. So a body is a hole: it takes room in its
// pages, but no memory. That lets a copy be far larger than the machine's memory.
import ./layout { PageSize }

// No page links to page 0, which is the first group's own.
const end_of_chain = 0

// A short write or read handles this many bytes at once, whether or not it needs them all.
pub const row_bytes = 32

type Page {
  start: Size = 0,  // where the page's bytes are kept, without its holes
  next: u32 = end_of_chain,
  used: u16 = 0,
}

// `bytes` has a row to spare after all that can be written.
pub type Pages { room: Room, pages: List<Page>, bytes: List<u8> }

type Room = Int where 0 < it <= 16384

// Returns a disk with this many empty pages, which can take `most_bytes` apart from its holes.
pub fn Pages.new(page_size: PageSize, count: Size, most_bytes: Size) -> Pages {
  Pages {
    room: layout.page_room(page_size),
    pages: List.filled(count, Page {}),
    bytes: List.filled(most_bytes + row_bytes, 0),
  }
}

pub fn Pages.count(self) -> Int { @pages.size }

pub inline fn Pages.allocate(edit self) -> u32 {
  @pages.push(Page {})
  u32(@pages.size - 1)
}

// The end of a chain that's being written: its last page, how much of that is used, and where its
// next byte is kept. Only one chain at a time can be given bytes, but any can be given holes.
pub type Tail { page: u32, used: Int, at: Int }

// Starts a chain in an empty page. Its bytes follow those of the chain that was written before it.
pub inline fn Pages.begin(edit self, page: u32, before: Tail? = none) -> Tail {
  at = before?.at else 0
  @pages[page].start = at
  Tail { page, used: 0, at }
}

// A chain can't be read until it has been ended.
pub inline fn Pages.end(edit self, tail: Tail) { @pages[tail.page].used = u16(tail.used) }

pub inline fn Pages.write(edit self, edit tail: Tail, data: [u8]) {
  @bytes[tail.at..][..data.size].copy_from(data)
  @occupy(edit tail, data.size, 0)
}

// Writes the first `size` bytes of a row, and then a hole.
pub inline fn Pages.write_row(edit self, edit tail: Tail, row: [u8], size: Size, hole: u32) {
  require row.size == row_bytes, size <= row_bytes

  @bytes[tail.at..][..row_bytes].copy_from(row)
  @occupy(edit tail, size, hole)
}

pub inline fn Pages.write_hole(edit self, edit tail: Tail, size: u32) {
  @occupy(edit tail, 0, size)
}

// Takes room for the next bytes and then a hole, adding pages as it has to.
inline fn Pages.occupy(edit self, edit tail: Tail, size: Size, hole: u32) {
  tail.at += size
  tail.used += size + Int(hole)
  while tail.used > @room {
    tail.used -= @room
    @pages[tail.page].used = u16(@room)
    @pages[tail.page].next = u32(@pages.size)
    tail.page = u32(@pages.size)
    @pages.push(Page { start: tail.at - max(tail.used - Int(hole), 0) })
  }
}

// A place in a chain. Its owner has to skip the holes where they were written.
pub type Cursor {
  at: Size,
  pub readonly left: u16,  // in this page
  next: u32,
  pub readonly pages_read: u32,
}

pub type ChainEnded {}

pub inline fn Pages.open(self, first: u32) -> Cursor {
  page = @pages[first]
  Cursor { at: page.start, left: page.used, next: page.next, pages_read: 1 }
}

pub inline fn Cursor.is_at_end(self) -> Bool { @left == 0 and @next == end_of_chain }

// Returns the row at the cursor. What's in it past the end of the page, or a hole, means nothing.
pub inline fn Pages.row_at(self, cursor: Cursor) -> [u8] {
  @bytes[cursor.at..cursor.at + row_bytes]
}

// Passes bytes that are in the cursor's page.
pub inline fn Cursor.pass(edit self, size: u16) {
  @left -= size
  @at += size
}

// Fills `out` with the chain's next bytes.
pub inline fn Pages.read_into(self, edit cursor: Cursor, edit out: [u8]) fails ChainEnded {
  var done = 0
  while done < out.size {
    if cursor.left == 0 { @turn_page(edit cursor) }
    piece = min(out.size - done, Int(cursor.left))
    out[done..done + piece].copy_from(@bytes[cursor.at..cursor.at + piece])
    cursor.pass(u16(piece))
    done += piece
  }
}

pub inline fn Pages.skip_hole(self, edit cursor: Cursor, size: u32) fails ChainEnded {
  var left = size
  while left > cursor.left {
    left -= cursor.left
    @turn_page(edit cursor)
  }

  cursor.left -= u16(left)
}

inline fn Pages.turn_page(self, edit cursor: Cursor) fails ChainEnded {
  if cursor.next == end_of_chain { fail ChainEnded {} }
  cursor = Cursor { ..@open(cursor.next), pages_read: cursor.pages_read + 1 }
}
