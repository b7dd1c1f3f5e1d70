// Counts warm minutes, so that a minute counts once however many spells cover it.

// Minutes since 1970. The limit is just past a Moment's own.
const minute_limit = 10_000_000_000

pub type Minute = Int where -minute_limit <= it <= minute_limit

// The minutes from `from` up to `to`, which is left out.
pub data Span { from: Minute, to: Minute }

pub const all_time = Span { from: -minute_limit, to: minute_limit }

// The minute that a clock shows at this moment.
pub fn minute_of(moment: Moment) -> Minute {
  claim result * 60_000 <= moment.ms() < (result + 1) * 60_000

  moment.ms().floor_div(60_000)
}

pub spec fn is_warm(spans: [Span], minute: Int) -> Bool {
  any span in spans { span.from <= minute < span.to }
}

// This is what warm time means: look at each minute in turn, and count it if any span covers it.
pub spec fn tally(spans: [Span], from: Int, to: Int) -> Int {
  decreases max(0, to - from)

  if to <= from { return 0 }
  tally(spans, from, to - 1) + Int(is_warm(spans, to - 1))
}

// How many of the window's minutes are warm. The spans may be in any order.
pub fn warm_minutes(spans: [Span], window: Span = all_time) -> Size {
  claim result == tally(spans, window.from, window.to)

  in_order = spans.sorted_by(span => span.from)
  var total = 0, counted_to: Int = window.from
  for done, span in in_order {
    invariant window.from <= counted_to <= max(window.from, window.to)
    invariant 0 <= total <= counted_to - window.from
    invariant total == tally(spans, window.from, counted_to)
    invariant every i in 0..done {
      min(in_order[i].to, window.to) <= max(in_order[i].from, counted_to)
    }

    (from, to) = (max(span.from, counted_to), min(span.to, window.to))
    if from < to {
      proof cold_stretch(spans, window.from, counted_to, from)
      proof warm_stretch(spans, window.from, from, to)
      total += to - from
      counted_to = to
    }
  }

  proof cold_stretch(spans, window.from, counted_to, max(window.from, window.to))
  total
}

proof fn cold_stretch(spans: [Span], start: Int, from: Int, to: Int) {
  require start <= from <= to
  require every minute in from..to { not is_warm(spans, minute) }
  claim tally(spans, start, to) == tally(spans, start, from)
  decreases max(0, to - from)

  if from < to { cold_stretch(spans, start, from, to - 1) }
}

proof fn warm_stretch(spans: [Span], start: Int, from: Int, to: Int) {
  require start <= from <= to
  require every minute in from..to { is_warm(spans, minute) }
  claim tally(spans, start, to) == tally(spans, start, from) + (to - from)
  decreases max(0, to - from)

  if from < to { warm_stretch(spans, start, from, to - 1) }
}

// Nobody can give a lot time back by reporting another spell.
pub proof fn reports_never_lower_it(spans: [Span], more: [Span], from: Int, to: Int) {
  require every span in spans { more.has(span) }
  claim tally(spans, from, to) <= tally(more, from, to)
  decreases max(0, to - from)

  if from < to { reports_never_lower_it(spans, more, from, to - 1) }
}

pub proof fn only_new_minutes_raise_it(spans: [Span], more: [Span], from: Int, to: Int) {
  require every span in spans { more.has(span) }
  claim (tally(more, from, to) > tally(spans, from, to))
    == any minute in from..to { is_warm(more, minute) and not is_warm(spans, minute) }
  decreases max(0, to - from)

  if from < to {
    reports_never_lower_it(spans, more, from, to - 1)
    only_new_minutes_raise_it(spans, more, from, to - 1)
  }
}
