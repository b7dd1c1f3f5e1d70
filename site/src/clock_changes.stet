// When the clocks go back they show some times twice, and when they go forward they skip some.
import locale

// Every moment at which the reader's clocks show the same as at this one, earliest first.
pub fn namesakes(moment: Moment) -> List<Moment> {
  set_back = offset(moment - 24h) - offset(moment + 24h)
  if set_back <= 0s { return [moment] }
  [moment - set_back, moment, moment + set_back].filter(
    other => other + offset(other) == moment + offset(moment)
  )
}

fn offset(moment: Moment) -> Duration {
  locale.utc_offset(moment) else panic("a browser knows its own time zone")
}

// Tells a moment from its namesake, if it has one.
pub fn side_of_change(moment: Moment) -> Text? {
  [first, _] = namesakes(moment) else return none
  if moment == first { "before the clocks went back" } else { "after the clocks went back" }
}

// A field reads a time that was skipped as a later one. `typed` is as in "2027-03-28T01:30".
pub fn was_skipped(typed: Str, read_as: Moment) -> Bool {
  not "{read_as + offset(read_as)}".starts_with(typed)
}
