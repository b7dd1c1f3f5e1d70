import ../../share/warm_time { warm_minutes }

fn at_minute(minute: Int) -> Moment { Moment.epoch() + 1m * minute }

fn leg_from(minute: Int) -> ShownLeg {
  ShownLeg { number: 1, place: "Bay", since: at_minute(minute), driver: none }
}

fn journey_from(starts: [u8]) -> List<ShownLeg> { starts.sorted().map(start => leg_from(start)) }

test "the line falls during spells, and each leg has the same width" {
  spans = [Span { from: 5, to: 20 }, Span { from: 15, to: 60 }]
  line = corners(stretches(journey_from([0, 10]), spans, at_minute(110)), spans)
  expect line.map(it => (it.x.to_fixed(1), it.used)) == [
    ("0.0", 0), ("25.0", 0), ("50.0", 5), ("52.5", 10), ("55.0", 15), ("75.0", 55), ("100.0", 55),
  ]
}

test "the legs' minutes add up to the total, and the line runs from edge to edge" (
  starts: List<u8>,
  pairs: List<(u8, u8)>,
  now: u8,
) {
  spans = pairs.map(((from, length)) => Span { from, to: Int(from) + length + 1 })
  each_leg = stretches(journey_from(starts), spans, at_minute(now))
  cut = each(each_leg, for_card(each_leg))
  expect cut.sum(it => warm_minutes(spans, window: it.window)) == warm_minutes(spans)
  expect spending(cut, spans) == cut.map(it => Int(warm_minutes(spans, window: it.window)))
  for minute, used in running_totals(cut, spans) {
    expect used == warm_minutes(spans, window: Span { from: all_time.from, to: minute })
  }

  line = corners(cut, spans)
  expect line.last() == Corner { x: 100.0, used: warm_minutes(spans) }
  for i in 1..line.size {
    expect line[i - 1].x <= line[i].x and line[i - 1].used <= line[i].used
  }
}

test "only spans that overlap get different lanes" {
  spans = [Span { from: 0, to: 10 }, Span { from: 5, to: 12 }, Span { from: 10, to: 20 }]
  expect lanes(spans).map(it => it.1) == [0, 1, 0]
}

// This runs out of time if the chart's work grows with the square of the history.
test "a lot with thousands of spells or legs doesn't freeze the control room" {
  spans = List.filled_by(each(1, 100_000), i => Span { from: 3 * i, to: 3 * i + 1 })
  journey = List.filled_by(each(1, 200_000), i => leg_from(2 * i))
  cut = stretches(journey, spans, at_minute(0))
  expect corners(cut, spans).last()?.used == spans.size
  expect spending(cut, spans).sum() == spans.size
}
