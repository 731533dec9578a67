type Point = (u16, u8, u8)

fn screen_of(points: [Point]) -> Screen? {
  sorted = points.sorted()
  Screen.of(
    sorted.map(point => u64(point.0)),
    sorted.map(point => Int(point.1)),
    sorted.map(point => Int(point.2)),
  )
}

test "what's screened out is beaten" (points: List<Point>, others: List<Point>) {
  screen = screen_of(points) else return
  for (shortfall, time, bytes) in points + others {
    if not screen.beats(shortfall, time, bytes) { continue }
    expect points.any(point => point.0 < shortfall and point.1 < time and point.2 <= bytes)
  }
}

test "what's beaten by a wide margin is screened out" {
  screen = screen_of([(0, 90, 10), (1000, 50, 200), (2000, 10, 100)]) else panic("it has offers")
  expect screen.beats(100, 91, 10) and screen.beats(1100, 60, 255) and screen.beats(9999, 11, 120)
}
