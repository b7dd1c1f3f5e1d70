// What a lot's own figures leave out. A warning changes no count, and drivers are sent none.
import ./allowance { minutes_text }
import ./product { Allowance }
import ./spell { Spell }
import ./warm_time { Span, all_time, warm_minutes }

// The time that a lot spent at the place of a driver's standing incident, whoever was driving.
pub data Exposure { key incident: Text, place: Text, reporter: Text, spells: List<Spell> }

// A lot's warnings in full, which is what a decision needs.
pub data Warnings {
  // These have spells and not a total, since the page keeps counting while an incident is running.
  exposures: List<Exposure> = [],

  // What the lot's goods now allow, if that's less than its own allowance.
  goods_allowance: Allowance? = none,
}

// What a lot's warnings come to at one moment, which is only enough to show them. A card is sent
// these, since each lot may have hundreds of exposures.
pub data WarningFigures { uncounted: Int, goods_allowance: Allowance? }

pub fn Warnings.exposed(self) -> List<Spell> { @exposures.flat_map(exposure => exposure.spells) }

// `counted` is the lot's spells and shares.
pub fn Warnings.figures(self, counted: [Spell], now: Moment) -> WarningFigures {
  WarningFigures {
    uncounted: uncounted_minutes(@exposed(), counted, now),
    goods_allowance: @goods_allowance,
  }
}

// How many of the minutes in `exposed` no spell in `counted` covers.
pub fn uncounted_minutes(exposed: [Spell], counted: [Spell], now: Moment) -> Int {
  claim if every spell in counted { spell.until is not none } {
    (result > 0) == any minute: Int {
      is_spent(exposed, now, minute) and not is_spent(counted, now, minute)
    }
  }

  // A counted spell that's running will cover even a minute that has only just begun.
  covered = counted.map(spell => {
    span = spell.span(now)
    if spell.until is none { Span { ..span, to: all_time.to } } else { span }
  })

  both = covered + exposed.map(spell => spell.span(now))
  proof warm_time.only_new_minutes_raise_it(covered, both, all_time.from, all_time.to)
  warm_minutes(both) - warm_minutes(covered)
}

spec fn is_spent(spells: [Spell], now: Moment, minute: Int) -> Bool {
  any spell in spells { spell.span(now).from <= minute < spell.span(now).to }
}

// Some minute is uncounted, or soon will be.
pub spec fn leaves_some_out(exposed: [Spell], counted: [Spell], now: Moment) -> Bool {
  (any spell in exposed { spell.until is none }) or any minute: Int {
    is_spent(exposed, now, minute) and not is_spent(counted, now, minute)
  }
}

pub fn uncounted_text(minutes: Int) -> Text {
  "{minutes_text(minutes)} of a driver's incident isn't counted on this lot."
}
