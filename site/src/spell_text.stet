// How a spell, and a change to one, are put in words.
import locale
import ../../share/allowance { minutes_text }
import ../../share/spell { Spell }
import ./clock { moment_text, time_text }

pub fn period_text(spell: Spell, now: Moment) -> Text {
  from = time_text(spell.from, now)
  if spell.until is some(until) {
    "{from} to {time_text(until, spell.from)}"
  } else {
    "Since {from}"
  }
}

pub fn minutes_of(spell: Spell, now: Moment) -> Int {
  span = spell.span(now)
  span.to - span.from
}

pub fn details_text(spell: Spell) -> Text {
  if spell.peak is some(peak) { "{spell.cause} · reached {peak} °C" } else { spell.cause }
}

// Dates are only shown if some time isn't today's, since then a change of day could be missed.
fn parts(spell: Spell, shows_dates: Bool) -> List<(Text, Text)> {
  [
    ("From", moment_text(spell.from, shows_dates)),
    ("Until", spell.until.map(until => moment_text(until, shows_dates)) else "Still out"),
    ("Length", spell.until.map(until => minutes_text(minutes_of(spell, until))) else "Running"),
    ("Cause", spell.cause),
    ("Reached", spell.peak.map(peak => "{peak} °C") else "Not taken"),
  ]
}

fn is_all_on(spell: Spell, day_of: Moment) -> Bool {
  [spell.from, spell.until else day_of].all(
    it => locale.local_date(it) == locale.local_date(day_of)
  )
}

// Each part that differs, with its old value and its new one.
pub view SpellChanges(was: Spell, now: Spell) {
  live shows_dates = not is_all_on(was, clock.now) or not is_all_on(now, clock.now)
  live old_parts = parts(was, @shows_dates)

  <dl class="changes">
    for i, part in parts(now, @shows_dates) if part != @old_parts[i] key i {
      <dt>{part.0}</dt>
      <dd><del>{@old_parts[i].1}</del>" → "<ins>{part.1}</ins></dd>
    }
  </dl>
}
