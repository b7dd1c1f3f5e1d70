// Lays out the chart of an allowance draining along a journey. Every leg gets the same width, so
// that a week in a cold room doesn't squeeze out an hour on a truck. Positions are percentages.
import ../../share/warm_time { Minute, Span, all_time, minute_of }
import ../../src/summary { ShownLeg }

pub data Stretch { label: Text, window: Span }

// Cuts time into one stretch for each leg. Between them, they cover all of `spans`.
pub fn stretches(journey: [ShownLeg], spans: [Span], now: Moment) -> List<Stretch> {
  starts = journey.map(leg => minute_of(leg.since))
  first = (starts + spans.map(span => span.from)).min() else minute_of(now)
  last = max(minute_of(now), (starts + spans.map(span => span.to)).max() else first)

  var cut = List<Stretch>()
  if starts.first() != first {
    cut.push(Stretch {
      label: "No leg entered",
      window: Span { from: first, to: starts.first() else last },
    })
  }

  for i, leg in journey {
    cut.push(Stretch {
      label: leg.place,
      window: Span { from: starts[i], to: starts.get(i + 1) else last },
    })
  }

  cut
}

// A card has room for three labels. So it keeps the last two stretches, and joins any others.
pub fn for_card(cut: [Stretch]) -> List<Stretch> {
  claim result.size <= 3 and result.last() == cut.last()

  if cut.size <= 3 { return cut }
  window = Span { from: cut[0].window.from, to: cut[cut.size - 3].window.to }
  [Stretch { label: "Earlier legs", window }, cut[cut.size - 2], cut[cut.size - 1]]
}

pub fn position(cut: [Stretch], minute: Minute) -> F64 {
  i = cut.partition_point(stretch => stretch.window.to <= minute)
  if i == cut.size { return 100.0 }
  Span { from, to } = cut[i].window
  100.0 * (F64(i) + F64(minute - from) / F64(to - from)) / F64(cut.size)
}

// The warm time so far at each minute where a spell or a leg begins or ends, in order of time.
fn running_totals(cut: [Stretch], spans: [Span]) -> Map<Minute, Int> {
  // Each has a minute, and the change then in the number of spells that are running.
  var edges = List<(Minute, Int)>()
  for stretch in cut {
    edges.extend([(stretch.window.from, 0), (stretch.window.to, 0)])
  }

  for span in spans { edges.extend([(span.from, 1), (span.to, -1)]) }

  var totals = Map<Minute, Int>(), used = 0, running = 0, previous = all_time.from
  for (minute, change) in edges.sorted() {
    if running > 0 { used += minute - previous }
    totals[minute] = used
    running += change
    previous = minute
  }

  totals
}

// The warm time within each stretch.
pub fn spending(cut: [Stretch], spans: [Span]) -> List<Int> {
  totals = running_totals(cut, spans)
  cut.map(stretch => totals[stretch.window.to] - totals[stretch.window.from])
}

pub data Corner { x: F64, used: Int }

// The line only bends where a spell or a leg begins or ends.
pub fn corners(cut: [Stretch], spans: [Span]) -> List<Corner> {
  var line: List<Corner> = [Corner { x: 0.0, used: 0 }]
  for minute, used in running_totals(cut, spans) {
    corner = Corner { x: position(cut, minute), used }
    if line.last() != corner { line.push(corner) }
  }

  line
}

// Gives each span a lane, counted from 0, so that those which overlap are drawn one under another.
pub fn lanes(spans: [Span]) -> List<(Span, Int)> {
  var lane_ends = List<Minute>(), placed = List<(Span, Int)>()
  for span in spans.sorted_by(it => it.from) {
    lane = lane_ends.find_where(end => end <= span.from) else lane_ends.size
    if lane == lane_ends.size { lane_ends.push(span.to) } else { lane_ends[lane] = span.to }
    placed.push((span, lane))
  }

  placed
}
