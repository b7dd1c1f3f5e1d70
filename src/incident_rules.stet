// The rules for the table of incidents, which `State.rules` applies. Each is proved.
part of state

fn incident_rules(before: State, after: State, edit tx: saved_state.Tx) {
  incidents_grow = after.incidents.all_changes(before.incidents, (_, was, now) => match (was, now) {
    (none, some(added)) => if added.is_sample {
      is_loading_samples(before, after, tx)
    } else {
      added.changes.is_empty()
    }
    (some(saved), some(grown)) => is_one_change_on(saved, grown)
    (_, none) => was is none
  })

  kept_incidents =
    tx.keeps_rule("an incident only changes by a new entry in its history", incidents_grow)
  proved require kept_incidents

  author = Person { id: tx.user_id, name: before.names.get(tx.user_id) else "" }
  role = roles.with_rank(tx.role)
  reports_are_fair = after.incidents.all_changes(before.incidents, (_, was, now) => {
    (none, some(added)) = (was, now) else return true
    Report { at, spell, .. } = added.report
    added.is_sample
      or (added.report.author == author
        and added.report.role == role
        and at == tx.now
        and not is_admin(tx)
        and is_all_by(:recorded(spell), tx.now + 1m))
  })

  changes_are_fair = all_new_changes(before, after, (_, change) => {
    change.author == author
      and change.role == role
      and change.at == tx.now
      and not is_admin(tx)
      and is_all_by(:incident_amended(change.amendment), tx.now + 1m)
  })

  kept_reports = tx.keeps_rule(
    "an incident's entry says who really made it and when, and is neither an admin's nor in the future",
    reports_are_fair and changes_are_fair,
  )
  proved require kept_reports

  changes_follow =
    all_new_changes(before, after, (was, change) => can_amend(was.known(), change.amendment))
  kept_changes =
    tx.keeps_rule("only an incident that stands is amended, and it ends once", changes_follow)
  proved require kept_changes

  drivers_amend_own = all_new_changes(before, after, (was, change) => {
    role is not :driver
      or (was.driver()?.id == tx.user_id
        and (change.amendment is :ended(_) or was.known().overruled_by is none))
  })

  kept_owners = tx.keeps_rule(
    "a driver only amends an incident for their own legs, and only ends one that someone else has corrected",
    drivers_amend_own,
  )
  proved require kept_owners
}

fn is_one_change_on(was: Incident, now: Incident) -> Bool {
  now.changes.size == was.changes.size + 1
    and Incident { ..now, changes: now.changes.first_items(was.changes.size) } == was
}

// Tests each amendment of an incident, along with the incident as it was just before.
fn all_new_changes(before: State, after: State, rule: fn(Incident, Change) -> Bool) -> Bool {
  after.incidents.all_changes(before.incidents, (_, old_row, new_row) => {
    (some(was), some(change)) = (old_row, new_row?.changes.last()) else return true
    rule(was, change)
  })
}
