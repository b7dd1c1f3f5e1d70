// Recording warm spells, and amending them. An amendment is a new entry, so the old values stay.
import calls { Edit, Seen }
import server/backend { Tx, User }
import ../share/spell { Reason, Spell }
import ./access
import ./entries
import ./lot { KnownSpell, Lot }
import ./spell_checks
import ./state { State }

export mutation record(user: User, edit db: State, edit tx: Tx, code: Text, spell: Spell) {
  found = access.lot_to_report_on(db, user, code)
  spell_checks.check_spell(spell, tx.now, :spell)
  entries.append(edit db, tx, code, found, :recorded(spell))
}

// Ends a running spell, by the server's clock. The lot had `entries_seen` when the person was
// asked.
export mutation end(
  user: User,
  edit db: State,
  edit tx: Tx,
  code: Text,
  number: Int,
  entries_seen: Size? = none,
) {
  (found, known) = find_spell(db, user, code, number)
  until = spell_checks.checked_end(known, tx.now, :spell)
  last_end_at = found.history.find_last_where(entry => {
    entry.event is :amended(which, amendment) and which == number and amendment.gives_an_end()
  })

  spell_checks.check_not_restarted(last_end_at, entries_seen, :spell)
  entries.append(edit db, tx, code, found, :amended(number, :ended(until)))
}

export mutation correct(
  user: User,
  edit db: State,
  edit tx: Tx,
  code: Text,
  number: Int,
  change: Edit<Spell>,
  reason: Reason,
) -> Spell {
  (found, known) = find_spell(db, user, code, number)
  corrected = spell_checks.checked_correction(user, known, change, tx.now, :spell)
  entries.append(edit db, tx, code, found, :amended(number, :corrected(corrected, reason)))
  corrected
}

export mutation withdraw(
  user: User,
  edit db: State,
  edit tx: Tx,
  code: Text,
  number: Int,
  seen: Seen<Spell>,
  reason: Reason,
) {
  (found, known) = find_spell(db, user, code, number)
  spell_checks.check_withdrawal(user, known, seen, :spell)
  entries.append(edit db, tx, code, found, :amended(number, :withdrawn(reason)))
}

// Returns a spell that the user may amend, with its lot.
fn find_spell(db: State, user: User, code: Str, number: Int) -> (Lot, KnownSpell) {
  found = access.lot_to_report_on(db, user, code)
  known = found.spell(number) else fail calls.not_found("This lot has no such spell.")
  if not access.may_amend(user, known) {
    fail calls.forbidden("A driver can only change the spells that they recorded.")
  }

  (found, known)
}
