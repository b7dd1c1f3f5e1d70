fn minutes_in(pairs: [(Int, Int)]) -> Int {
  warm_minutes(pairs.map(((from, to)) => Span { from, to }))
}

test "spans that overlap, repeat, nest or touch count each minute once" {
  expect minutes_in([]) == 0
  expect minutes_in([(10, 30), (20, 45)]) == 35
  expect minutes_in([(10, 30), (10, 30)]) == 20
  expect minutes_in([(0, 60), (10, 20), (30, 70)]) == 70
  expect minutes_in([(10, 20), (20, 30)]) == 20
  expect minutes_in([(50, 60), (0, 5)]) == 15
}

test "it agrees with ticking off each minute" (pairs: List<(u8, u8)>, first: u8, last: u8) {
  var ticked = Set<Int>()
  for (from, to) in pairs {
    for minute in max(from, first)..min(to, last) { ticked.add(minute) }
  }

  spans = pairs.map(((from, to)) => Span { from, to })
  expect warm_minutes(spans, window: Span { from: first, to: last }) == ticked.size
}
