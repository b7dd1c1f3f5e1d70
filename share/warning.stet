// What a lot's own figures leave out. A warning changes no count, and drivers are sent none.
import ./allowance { minutes_text }
import ./spell { Spell }
import ./warm_time { Span, all_time, is_warm, warm_minutes }

// The time that a lot spent at the place of a driver's standing incident, whoever was driving.
pub data Exposure { key incident: Text, place: Text, reporter: Text, spells: List<Spell> }

// It has spells and not a total, since the page keeps counting while an incident is running.
pub data Warnings { exposures: List<Exposure> = [] }

pub fn Warnings.exposed(self) -> List<Spell> { @exposures.flat_map(exposure => exposure.spells) }

// How many of the minutes in `exposed` no spell in `counted` covers.
pub fn uncounted_minutes(exposed: [Spell], counted: [Spell], now: Moment) -> Int {
  // A counted spell that's running will cover even a minute that has only just begun.
  covered = counted.map(spell => {
    span = spell.span(now)
    if spell.until is none { Span { ..span, to: all_time.to } } else { span }
  })

  warm_minutes(covered + exposed.map(spell => spell.span(now))) - warm_minutes(covered)
}

pub fn uncounted_text(minutes: Int) -> Text {
  "{minutes_text(minutes)} of a driver's incident isn't counted on this lot."
}
