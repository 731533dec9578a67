// A simulated disk of linked pages.
//
// Only a record's length is known, and not its contents. So a body is a hole: it takes room in its
// pages, but no memory. That lets a copy be far larger than the machine's memory.
import ./layout { PageSize }

// No page links to page 0, which is the first group's own.
const end_of_chain = 0

type Page {
  start: Size = 0,  // where the page's bytes are kept, without its holes
  next: u32 = end_of_chain,
  used: u16 = 0,
}

pub type Pages { room: Int, pages: List<Page>, bytes: List<u8> }

// Returns a disk with this many empty pages.
pub fn Pages.new(page_size: PageSize, count: Size) -> Pages {
  Pages { room: layout.page_room(page_size), pages: List.filled(count, Page {}), bytes: [] }
}

pub fn Pages.count(self) -> Int { @pages.size }

pub fn Pages.allocate(edit self) -> u32 {
  @pages.push(Page {})
  u32(@pages.size - 1)
}

// Adds bytes to the chain whose last page is `last`, and moves `last` to the chain's new end. Once
// bytes have been written to another chain, this one can't be added to.
pub fn Pages.write(edit self, edit last: u32, data: [u8]) {
  var done = 0
  while done < data.size {
    size = @occupy(edit last, data.size - done)
    @bytes.extend(data[done..done + size])
    done += size
  }
}

pub fn Pages.write_hole(edit self, edit last: u32, size: Int) {
  var left = size
  while left > 0 { left -= @occupy(edit last, left) }
}

// Takes up to `wanted` bytes of the chain's last page, or of a new one if that's full.
inline fn Pages.occupy(edit self, edit last: u32, wanted: Int) -> Int {
  if @pages[last].used == @room {
    added = @allocate()
    @pages[last].next = added
    last = added
  }

  edit page = @pages[last]
  if page.used == 0 { page.start = @bytes.size }
  size = min(wanted, @room - page.used)
  page.used += u16(size)
  size
}

// A place in a chain. Its owner has to skip the holes where they were written.
pub type Cursor { page: Page, at: Size, offset: Int, pub readonly pages_read: Int }

pub type ChainEnded {}

pub fn Pages.open(self, first: u32) -> Cursor {
  page = @pages[first]
  Cursor { page, at: page.start, offset: 0, pages_read: 1 }
}

pub fn Cursor.is_at_end(self) -> Bool { @offset == @page.used and @page.next == end_of_chain }

// Replaces `out` with the chain's next bytes.
pub fn Pages.read_into(self, edit cursor: Cursor, size: Int, edit out: List<u8>) fails ChainEnded {
  out.clear()
  while out.size < size {
    piece = @advance(edit cursor, size - out.size)
    out.extend(@bytes[cursor.at..cursor.at + piece])
    cursor.at += piece
  }
}

pub fn Pages.skip_hole(self, edit cursor: Cursor, size: Int) fails ChainEnded {
  var left = size
  while left > 0 { left -= @advance(edit cursor, left) }
}

// Passes up to `wanted` bytes of the cursor's page, or of the next one if that's finished.
inline fn Pages.advance(self, edit cursor: Cursor, wanted: Int) -> Int {
  if cursor.is_at_end() { fail ChainEnded {} }
  if cursor.offset == cursor.page.used {
    cursor = Cursor { ..@open(cursor.page.next), pages_read: cursor.pages_read + 1 }
  }

  size = min(wanted, cursor.page.used - cursor.offset)
  cursor.offset += size
  size
}
