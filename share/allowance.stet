// How an allowance is described.

pub fn minutes_text(minutes: Int) -> Text {
  match (minutes / 60, minutes % 60) {
    (0, rest) => "{rest} min"
    (hours, 0) => "{hours} h"
    (hours, rest) => "{hours} h {rest} min"
  }
}

expect [0, 59, 60, 135].map(minutes_text) == ["0 min", "59 min", "1 h", "2 h 15 min"]
