// Recording warm spells, and amending them. An amendment is a new entry, so the old values stay.
import calls { Edit, Seen }
import server/backend { Tx, User }
import ../share/spell { Cause, Reason, Spell, overruled_text }
import ../share/warm_time { minute_of }
import ./access
import ./entries
import ./lot { KnownSpell, Lot }
import ./state { State }

export mutation record(user: User, edit db: State, edit tx: Tx, code: Text, spell: Spell) {
  found = access.lot_to_report_on(db, user, code)
  check_spell(spell, tx.now, "spell")
  entries.append(edit db, tx, code, found, :recorded(spell))
}

// Ends a running spell, by the server's clock. The lot had `entries_seen` when the person was
// asked.
export mutation end(
  user: User,
  edit db: State,
  edit tx: Tx,
  code: Text,
  number: Int,
  entries_seen: Size? = none,
) {
  (found, KnownSpell { spell: saved, .. }) = find_spell(db, user, code, number)
  until = end_for(saved, tx.now, "spell")
  last_end_at = found.history.find_last_where(entry => {
    entry.event is :amended(which, amendment) and which == number and amendment.gives_an_end()
  })

  check_not_restarted(last_end_at, entries_seen, "spell")
  entries.append(edit db, tx, code, found, :amended(number, :ended(until)))
}

export mutation correct(
  user: User,
  edit db: State,
  edit tx: Tx,
  code: Text,
  number: Int,
  change: Edit<Spell>,
  reason: Reason,
) -> Spell {
  (found, saved) = find_spell_to_change(db, user, code, number)
  corrected = change.over(saved)

  // An entry that changed nothing would still put a released lot back on hold.
  if corrected == saved { fail calls.invalid("You haven't changed anything.") }
  check_spell(corrected, tx.now, "spell")
  entries.append(edit db, tx, code, found, :amended(number, :corrected(corrected, reason)))
  corrected
}

export mutation withdraw(
  user: User,
  edit db: State,
  edit tx: Tx,
  code: Text,
  number: Int,
  seen: Seen<Spell>,
  reason: Reason,
) {
  (found, saved) = find_spell_to_change(db, user, code, number)
  seen.check_unchanged(saved)
  entries.append(edit db, tx, code, found, :amended(number, :withdrawn(reason)))
}

// Returns a spell that the user may amend, with its lot.
fn find_spell(db: State, user: User, code: Str, number: Int) -> (Lot, KnownSpell) {
  found = access.lot_to_report_on(db, user, code)
  known = found.spell(number) else fail calls.not_found("This lot has no such spell.")
  if not access.may_amend(user, known) {
    fail calls.forbidden("A driver can only change the spells that they recorded.")
  }

  if known.is_withdrawn { fail calls.invalid("That spell has been withdrawn.") }
  (found, known)
}

// Returns a spell that the user may also correct or withdraw.
fn find_spell_to_change(db: State, user: User, code: Str, number: Int) -> (Lot, Spell) {
  (found, known) = find_spell(db, user, code, number)
  if access.overruled_by(user, known) is some(corrector) {
    fail calls.forbidden(overruled_text(corrector.name, "spell"))
  }

  (found, known.spell)
}

// ## Rules that an incident follows too. A refusal calls it by `noun`.

pub fn end_for(saved: Spell, now: Moment, noun: Str) -> Moment {
  if saved.until is not none { fail calls.invalid("That {noun} has already been ended.") }
  if saved.from > now {
    fail calls.invalid("By the server's clock, that {noun} hasn't begun. Check when it started.")
  }

  max(saved.from + 1m, now.round_down(1m))
}

// A correction can take an end away, and a late Back in cold mustn't undo that. `last_end_at` is a
// position in the history, of which the person had seen `count_seen`.
pub fn check_not_restarted(last_end_at: Size?, count_seen: Size?, noun: Str) {
  if (last_end_at, count_seen) is (some(at), some(seen)) and at >= seen {
    fail calls.invalid(
      "That {noun} was ended meanwhile and is running again, so nothing was saved."
    )
  }
}

pub fn check_spell(spell: Spell, now: Moment, noun: Str) {
  entries.check_is_past(spell.from, now, "The start of the {noun}")
  if spell.until is some(until) {
    entries.check_is_past(until, now, "The end of the {noun}")
    if minute_of(until) <= minute_of(spell.from) {
      fail calls.invalid("A spell has to end at least a minute after it starts.")
    }
  }

  if spell.peak is some(peak) and not (-100.0 <= peak <= 100.0) {
    fail calls.invalid("Enter a temperature from -100 to 100 °C.")
  }
}
