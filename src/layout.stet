// The format of a hashed file, and the three settings that a rebuild can change.
//
// A file has a fixed number of groups, each of which starts as one page. A key's hash picks its
// group. A group's entries lie end to end in the order of their hashes, and run on into a chain of
// overflow pages. An entry is:
//
//   4 bytes   the key's hash
//   4 bytes   the record's length
//   2 bytes   the key's size
//   the key
//   the record's body or, if it's stored separately, the 4-byte number of the body's first page

pub const page_header_bytes = 8  // A page starts with the next one's number and its own used size.
pub const entry_header_bytes = 10
pub const link_bytes = 4

// With the limits in records.stet, this keeps every page's number within 32 bits.
pub const max_groups = 100_000_000

pub type Groups = Int where 1 <= it <= max_groups, "has to be from 1 to 100,000,000"
pub type Threshold = Int where 0 <= it <= 1 << 30, "has to be from 0 to 1,073,741,824"

pub type PageSize = Int
  where 512 <= it <= 16384 and it.is_power_of_two(), "has to be a power of two from 512 to 16384"

pub type Reads = Int where 0 <= it < 1 << 62

pub data Layout { groups: Groups, page_size: PageSize, threshold: Threshold }

// Returns how many bytes of entries a page can hold.
pub fn page_room(page_size: PageSize) -> Int { page_size - page_header_bytes }

// Whether a record's body goes in pages of its own.
pub fn is_separate(length: u32, threshold: Threshold) -> Bool { length > threshold }

// Each group takes an equal run of the hashes. So records that are in the order of their hashes are
// also in the order of their groups, whatever the number of groups is.
pub fn group_of(hash: u32, groups: Groups) -> Int {
  claim 0 <= result < groups

  (Int(hash) * groups) >> 32
}

// A file's pages of each kind, and the page reads that a day's accesses take.
pub data Counts { primary: u32, overflow: u32, separate: u32, reads: Reads }

pub fn Counts.pages(self) -> Int { Int(@primary) + Int(@overflow) + Int(@separate) }

test "the groups share the hashes equally" {
  expect [u32(0), 0x3fff_ffff, 0x4000_0000, 0xffff_ffff].map(h => group_of(h, 4)) == [0, 0, 1, 3]
  expect group_of(0xffff_ffff, max_groups) == max_groups - 1
}

test "only a record that's longer than the threshold is stored separately" {
  expect not is_separate(100, 100)
  expect is_separate(101, 100)
}
