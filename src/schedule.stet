// Chooses the order in which a site's files are read and searched, and undoes it afterward.

// Returns the files' positions, given their sizes.
//
// The larger files go first, so that the cores finish together. But a file takes three times its
// final memory until it's sorted, which is the first third of its work. So each of the very largest
// is followed by as much again of the others, which keeps the other cores from starting one too.
pub fn order_of(sizes: [Int]) -> List<Int> {
  by_size = sizes.sorted_indexes((a, b) => a > b)
  large_count = by_size.count(i => sizes[i] > sizes[by_size[0]] / 8)

  var order = List<Int>(), next_small = large_count
  for large in by_size[..large_count] {
    order.push(large)
    var to_fill = sizes[large]
    while to_fill > 0 and by_size.get(next_small) is some(small) {
      order.push(small)
      to_fill -= sizes[small]
      next_small += 1
    }
  }

  order.extend(by_size[next_small..])
  order
}

// Puts the files' results back in order. Each comes with its file's position.
pub fn in_position<T: Copy + Owned>(take numbered: List<(Int, T)>, count: Size) -> List<T> {
  claim result.size == count and every i, item in result {
    any given in old numbered { given.0 == i and identical(given.1, item) }
  }

  var slots = List<T?>.filled(count, none)
  for pair in take numbered {
    invariant slots.size == count and every i, slot in slots {
      if slot is some(item) {
        any given in old numbered { given.0 == i and identical(given.1, item) }
      }
    }

    slots[pair.0] = take pair.1
  }

  var items = List<T>()
  for slot in take slots { items.push(take slot else panic("every file is scheduled")) }
  items
}

expect order_of([1, 10, 90, 11, 10, 12, 30, 10]) == [2, 3, 1, 4, 7, 0, 6, 5]

expect order_of([80, 10, 10, 10, 10, 10, 10, 10, 10, 15, 9, 9, 1])
  == [0, 1, 2, 3, 4, 5, 6, 7, 8, 9, 10, 11, 12]

test "each file comes once" (sizes: List<u16>) {
  expect order_of(sizes.map(size => Int(size))).sorted() == List.filled_by(sizes.size, i => i)
}

test "the results go back in their files' order" (sizes: List<u16>) {
  order = order_of(sizes.map(size => Int(size)))
  expect in_position(order.map(i => (i, sizes[i])), sizes.size) == sizes
}
