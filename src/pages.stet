// A simulated disk of linked pages.
//
// Only a record's length is known, and not its contents. So a body is a hole: it takes room in its
// pages, but no memory. That lets a copy be far larger than the machine's memory.
import hint
import ./layout { PageSize }

// No page links to page 0, which is the first group's own.
const end_of_chain = 0

// A short write or read handles this many bytes at once, whether or not it needs them all.
pub const row_bytes = 32

type Page {
  start: Size = 0,  // where the page's bytes are kept, without its holes
  next: u32 = end_of_chain,
  used: u16 = 0,
}

// `bytes` always has a row to spare after the `size` that's in use.
pub type Pages { room: Room, pages: List<Page>, bytes: List<u8>, size: Size = 0 }

type Room = Int where 0 < it <= 16384

// Returns a disk with this many empty pages. It grows if more than the expected bytes are written.
pub fn Pages.new(page_size: PageSize, count: Size, expected_bytes: Size = 0) -> Pages {
  Pages {
    room: layout.page_room(page_size),
    pages: List.filled(count, Page {}),
    bytes: List.filled(expected_bytes + 2 * row_bytes, 0),
  }
}

pub fn Pages.count(self) -> Int { @pages.size }

pub inline fn Pages.allocate(edit self) -> u32 {
  @pages.push(Page {})
  u32(@pages.size - 1)
}

// Adds bytes to the chain whose last page is `last`, and moves `last` to the chain's new end. Once
// bytes have been written to another chain, this one can't be added to.
pub fn Pages.write(edit self, edit last: u32, data: [u8]) {
  @make_room(data.size)
  @bytes[@size..@size + data.size].copy_from(data)
  @occupy(edit last, data.size, 0)
}

// Like `write`, for the first `size` bytes of a row that `fill` fills in, and then a hole.
pub inline fn Pages.write_row(
  edit self,
  edit last: u32,
  size: Size,
  hole: u32,
  fill: fn(edit [u8]),
) {
  require size <= row_bytes

  @make_room(size)
  fill(edit @bytes[@size..@size + row_bytes])
  @occupy(edit last, size, hole)
}

pub inline fn Pages.write_hole(edit self, edit last: u32, size: u32) { @occupy(edit last, 0, size) }

inline fn Pages.make_room(edit self, size: Size) {
  if @bytes.size - @size < size + row_bytes {
    hint.cold_path()
    @bytes.grow_to(2 * (@size + size) + row_bytes, 0)
  }
}

// Takes room at the end of a chain for the next bytes and then a hole, adding pages as it has to.
inline fn Pages.occupy(edit self, edit last: u32, size: Size, hole: u32) {
  start = @size
  @size += size

  edit page = @pages[last]
  page.start = if page.used == 0 { start } else { page.start }
  var used = Int(page.used) + size + Int(hole)
  if used <= @room {
    page.used = u16(used)
    return
  }

  var placed = -Int(page.used)
  while used > @room {
    used -= @room
    placed += @room
    @pages[last].used = u16(@room)
    @pages[last].next = u32(@pages.size)
    last = u32(@pages.size)
    @pages.push(Page { start: start + min(placed, size), used: u16(min(used, @room)) })
  }
}

// A place in a chain. Its owner has to skip the holes where they were written.
pub type Cursor {
  at: Size,
  pub readonly left: u16,  // in this page
  next: u32,
  pub readonly pages_read: Size,
}

pub type ChainEnded {}

pub inline fn Pages.open(self, first: u32) -> Cursor {
  page = @pages[first]
  Cursor { at: page.start, left: page.used, next: page.next, pages_read: 1 }
}

pub inline fn Cursor.is_at_end(self) -> Bool { @left == 0 and @next == end_of_chain }

// Returns the row at the cursor. What's in it past the end of the page, or a hole, means nothing.
pub inline fn Pages.row_at(self, cursor: Cursor) -> [u8] {
  @bytes[cursor.at..cursor.at + row_bytes]
}

// Passes bytes that are in the cursor's page.
pub inline fn Cursor.pass(edit self, size: u16) {
  @left -= size
  @at += size
}

// Fills `out` with the chain's next bytes.
pub inline fn Pages.read_into(self, edit cursor: Cursor, edit out: [u8]) fails ChainEnded {
  var done = 0
  while done < out.size {
    if cursor.left == 0 { @turn_page(edit cursor) }
    piece = min(out.size - done, Int(cursor.left))
    out[done..done + piece].copy_from(@bytes[cursor.at..cursor.at + piece])
    cursor.pass(u16(piece))
    done += piece
  }
}

pub inline fn Pages.skip_hole(self, edit cursor: Cursor, size: u32) fails ChainEnded {
  var left = size
  while left > cursor.left {
    left -= cursor.left
    @turn_page(edit cursor)
  }

  cursor.left -= u16(left)
}

inline fn Pages.turn_page(self, edit cursor: Cursor) fails ChainEnded {
  if cursor.next == end_of_chain { fail ChainEnded {} }
  cursor = Cursor { ..@open(cursor.next), pages_read: cursor.pages_read + 1 }
}
