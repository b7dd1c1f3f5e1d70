// A warm spell, as someone reports it. A form shows the message that follows each `where`.
import ./warm_time { Span, all_time, minute_of, tally, warm_minutes }

pub type Cause = Text
  where not it.is_blank() and it.char_count() <= 200, "Say what happened, in up to 200 characters."

pub type Reason = Text
  where not it.is_blank() and it.char_count() <= 500, "Say why, in up to 500 characters."

pub type Degrees = Decimal(1)

// `until` is none while the lot is still out of cold. `peak` is the highest temperature, if one was
// taken.
pub data Spell { from: Moment, until: Moment?, cause: Cause, peak: Degrees? = none }

// A spell that's still running counts up to `now`, and always for at least a minute.
pub fn Spell.span(self, now: Moment) -> Span {
  claim result.from == minute_of(@from) and result.to > result.from
  claim if minute_of(@until else now) > result.from { result.to == minute_of(@until else now) }

  from = minute_of(@from)
  Span { from, to: max(from + 1, minute_of(@until else now)) }
}

pub fn used_minutes(spells: [Spell], now: Moment) -> Size {
  claim result == tally(spells.map(spell => spell.span(now)), all_time.from, all_time.to)

  warm_minutes(spells.map(spell => spell.span(now)))
}

pub fn is_any_running(spells: [Spell]) -> Bool { spells.any(spell => spell.until is none) }

// An incident is a spell for a place, so most messages differ only in this word.
pub type Kind = spell | incident

// The server refuses in these words, and the page shows them in place of a spell's buttons.
pub fn overruled_text(corrector: Str, kind: Kind) -> Text {
  "{corrector} corrected this {kind.name}, so you can't correct or withdraw it."
}
