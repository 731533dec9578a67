test "each unit has its own base, in any case" {
  power = each(1..=5)
  (ending, base) = each(("", 1024), ("i", 1024), ("iB", 1024), ("B", 1000))
  prefix = "KMGTP"[power - 1..power]
  unit =
    each(prefix, prefix.lower_ascii()) + each(ending, ending.lower_ascii(), ending.upper_ascii())
  space = each("", " ")
  expect ByteCount.read("500{space}{unit}")?.bytes == 500 * base.pow(power)
  expect ByteCount.read("1.5{space}{unit}")?.bytes == 3 * base.pow(power) / 2
}

test "bytes need no unit" {
  expect ByteCount.read(each("4096", "4096B", "4096b"))?.bytes == 4096
}
