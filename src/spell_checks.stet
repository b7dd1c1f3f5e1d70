// What a spell and an incident both have to pass, when either is reported or amended. Whether the
// user may amend it at all is checked as it's found, in spells.stet or incidents.stet.
import calls { Edit, Seen }
import server/backend { User }
import ../share/spell { Kind, Spell, overruled_text }
import ../share/warm_time { minute_of }
import ./access
import ./entries
import ./lot { KnownSpell }

pub fn check_spell(spell: Spell, now: Moment, kind: Kind) {
  entries.check_is_past(spell.from, now, "The start of the {kind.name}")
  if spell.until is some(until) {
    entries.check_is_past(until, now, "The end of the {kind.name}")
    if minute_of(until) <= minute_of(spell.from) {
      fail calls.invalid("A spell has to end at least a minute after it starts.")
    }
  }

  if spell.peak is some(peak) and not (-100.0 <= peak <= 100.0) {
    fail calls.invalid("Enter a temperature from -100 to 100 °C.")
  }
}

// Returns the end that Back in cold gives it, by the server's clock.
pub fn checked_end(known: KnownSpell, now: Moment, kind: Kind) -> Moment {
  check_stands(known, kind)
  if known.spell.until is not none {
    fail calls.invalid("That {kind.name} has already been ended.")
  }

  if known.spell.from > now {
    fail calls.invalid(
      "By the server's clock, that {kind.name} hasn't begun. Check when it started."
    )
  }

  max(known.spell.from + 1m, now.round_down(1m))
}

// A correction can take an end away, and a late Back in cold mustn't undo that. `last_end_at` is a
// position in the history, of which the person had seen `count_seen`.
pub fn check_not_restarted(last_end_at: Size?, count_seen: Size?, kind: Kind) {
  // The page always sends a count, but a tab that has been open since an earlier build doesn't.
  // Nothing then says what was seen, and refusing would leave a clock that it couldn't stop.
  seen = count_seen else return
  if last_end_at is some(at) and at >= seen {
    fail calls.invalid(
      "That {kind.name} was ended meanwhile and is running again, so nothing was saved."
    )
  }
}

// Returns its new values.
pub fn checked_correction(
  user: User,
  known: KnownSpell,
  change: Edit<Spell>,
  now: Moment,
  kind: Kind,
) -> Spell {
  check_may_change(user, known, kind)
  corrected = change.over(known.spell)

  // An entry that changed nothing would still put a released lot back on hold.
  if corrected == known.spell { fail calls.invalid("You haven't changed anything.") }
  check_spell(corrected, now, kind)
  corrected
}

pub fn check_withdrawal(user: User, known: KnownSpell, seen: Seen<Spell>, kind: Kind) {
  check_may_change(user, known, kind)
  seen.check_unchanged(known.spell)
}

fn check_may_change(user: User, known: KnownSpell, kind: Kind) {
  check_stands(known, kind)
  if access.overruled_by(user, known) is some(corrector) {
    fail calls.forbidden(overruled_text(corrector.name, kind))
  }
}

fn check_stands(known: KnownSpell, kind: Kind) {
  if known.is_withdrawn { fail calls.invalid("That {kind.name} has been withdrawn.") }
}
