type Few = Int where 0 <= it <= 9

test "it admits just the costs that no earlier one matches or undercuts" (
  costs: List<(Few, Few)>,
  max_steps: Few,
) {
  var expected = List<u32>()
  for i, cost in costs {
    if not costs[..i].any(other => other.0 <= cost.0 and other.1 <= cost.1) {
      expected.push(u32(i))
    }
  }

  expect admitted(costs.map(cost => cost.0), costs.map(cost => cost.1), max_steps) == expected
}

test "a long staircase is kept whole, and beats its copy" {
  times = List.filled_by(2000, i => i % 1000)
  expect admitted(times, times.map(time => 1000 - time)) == List.filled_by(1000, i => u32(i))
}
