// How much of a lot's allowance is gone at some moment, and the badges that go with that.
import ../../share/allowance { Level, level, minutes_text }
import ../../share/spell { is_any_running, used_minutes }
import ../../share/standing { Standing }
import ../../src/summary { Summary }

// `left` is negative once the allowance is exceeded.
pub data Gauge { used: Int, left: Int, level: Level, is_running: Bool }

pub fn Gauge.new(lot: Summary, now: Moment) -> Gauge {
  (used, allowed) = (used_minutes(lot.spells, now), lot.product.allowance)
  Gauge {
    used,
    left: allowed - used,
    level: level(used, allowed),
    is_running: is_any_running(lot.spells),
  }
}

pub view TimeLeft(left: Int) {
  <p class="time-left">
    <strong>{minutes_text(left.abs())}</strong>
    if left < 0 { " over" } else { " left" }
  </p>
}

// For a table's row, which has no card or panel around it to give the time left its color.
pub view TimeLeftCell(used: Int, left: Int) {
  allowance = used + left

  <div class="level-{level(used, allowance).name}"><TimeLeft left={left}/></div>
}

table tone(standing: Standing) -> Literal {
  :back_on_hold => "held"
  :undecided    => "waiting"
  :released     => "success"
  :rejected     => "danger"
}

pub view StandingBadge(standing: Standing) {
  <span class="badge standing {tone(standing)}">{standing.title()}</span>
}

// The level in words, so that color isn't the only sign of it.
pub view LevelBadges(gauge: Gauge) {
  match gauge.level {
    :ample => {}
    :nearly_spent => <span class="badge warning">"Nearly spent"</span>
    :exceeded => <span class="badge danger">"Over allowance"</span>
  }
  if gauge.is_running { <span class="badge running">"Out of cold"</span> }
}
