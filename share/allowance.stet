// How much of an allowance is left, and what that means for a lot.
import ./product { Allowance }
import ./spell { Spell, is_any_running, used_minutes }

pub type Level = ample | nearly_spent | exceeded

pub fn level(used: Size, allowance: Allowance) -> Level {
  if used > allowance { return :exceeded }
  if (allowance - used) * 4 <= allowance { :nearly_spent } else { :ample }
}

expect level(89, 120) is :ample and level(90, 120) is :nearly_spent
expect level(120, 120) is :nearly_spent and level(121, 120) is :exceeded

// Says why a lot can't be released, or returns none if it can. The page asks this too.
pub fn obstacle_to_release(spells: [Spell], allowance: Allowance, now: Moment) -> Text? {
  claim (result is none)
    == (used_minutes(spells, now) <= allowance
      and every spell in spells { spell.until is not none })

  over = used_minutes(spells, now) - allowance
  if over > 0 {
    return "This lot is {minutes_text(over)} over its allowance, so it can't be released."
  }

  if is_any_running(spells) {
    return "This lot is still out of cold, so it can't be released yet."
  }

  none
}

pub fn minutes_text(minutes: Int) -> Text {
  match (minutes / 60, minutes % 60) {
    (0, rest) => "{rest} min"
    (hours, 0) => "{hours} h"
    (hours, rest) => "{hours} h {rest} min"
  }
}

expect [0, 59, 60, 135].map(minutes_text) == ["0 min", "59 min", "1 h", "2 h 15 min"]
