// Reporting incidents, and amending them. Each change reaches every lot's share in the same save.
import calls { Edit, Seen }
import server/backend { Tx, User }
import ../share/roles
import ../share/spell { Reason, Spell }
import ./access
import ./entries
import ./incident { Change, Incident, Report }
import ./incident_saves { Action }
import ./lot { Amendment, Place }
import ./spell_checks
import ./state { State }

// Returns its id.
export mutation report(
  user: User,
  edit db: State,
  edit tx: Tx,
  spell: Spell,
  place: Place,
) -> Text {
  access.permit(user, :report_spells)
  spell_checks.check_spell(spell, tx.now, :incident)
  id = tx.new_id()
  report = Report {
    at: tx.now,
    author: entries.author(db, tx),
    role: roles.with_rank(tx.role),
    spell,
  }

  action = Action { id, incident: Incident { place, report }, event: :incident_reported }
  incident_saves.save(edit db, tx, user, action)
  id
}

// Ends a running incident, by the server's clock. It had `changes_seen` when the person was asked.
export mutation end(user: User, edit db: State, edit tx: Tx, id: Text, changes_seen: Size? = none) {
  found = find_to_amend(db, user, id)
  until = spell_checks.checked_end(found.known(), tx.now, :incident)
  last_end_at = found.changes.find_last_where(change => change.amendment.gives_an_end())
  spell_checks.check_not_restarted(last_end_at, changes_seen, :incident)
  amend(edit db, tx, user, id, found, :ended(until))
}

export mutation correct(
  user: User,
  edit db: State,
  edit tx: Tx,
  id: Text,
  change: Edit<Spell>,
  reason: Reason,
) -> Spell {
  found = find_to_amend(db, user, id)
  corrected = spell_checks.checked_correction(user, found.known(), change, tx.now, :incident)
  amend(edit db, tx, user, id, found, :corrected(corrected, reason))
  corrected
}

export mutation withdraw(
  user: User,
  edit db: State,
  edit tx: Tx,
  id: Text,
  seen: Seen<Spell>,
  reason: Reason,
) {
  found = find_to_amend(db, user, id)
  spell_checks.check_withdrawal(user, found.known(), seen, :incident)
  amend(edit db, tx, user, id, found, :withdrawn(reason))
}

fn find_to_amend(db: State, user: User, id: Str) -> Incident {
  access.permit(user, :report_spells)
  found = access.find_incident(db, user, id)
  if not access.may_amend_incident(user, found) {
    fail calls.forbidden("A driver can't change an incident that covers the whole place.")
  }

  found
}

fn amend(
  edit db: State,
  tx: Tx,
  user: User,
  id: Str,
  take changed: Incident,
  amendment: Amendment,
) {
  author = entries.author(db, tx)
  changed.changes.push(Change { at: tx.now, author, role: roles.with_rank(tx.role), amendment })
  action = Action { id, incident: changed, event: :incident_amended(amendment) }
  incident_saves.save(edit db, tx, user, action)
}
