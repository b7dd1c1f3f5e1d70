// Saves an action on an incident, along with an entry for each lot whose share it changes.
import server/backend { Tx, User }
import ./access
import ./entries
import ./incident { Incident }
import ./lot { Event, Lot }
import ./lot_meaning { has_carried }
import ./share_meaning
import ./shares
import ./state { Lots, State }

// `incident` is as the action leaves it, and `event` is what its lots are told.
pub data Action { id: Text, incident: Incident, event: Event }
  where event is :incident_reported | :incident_amended(_)

// If any lot refuses its entry, this fails, and the store then saves nothing.
pub fn save(edit db: State, tx: Tx, user: User, action: Action) {
  spec was = (old db).incidents.row(action.id)
  claim db.incidents.differs_only_at((old db).incidents, action.id)
  claim if succeeds {
    db.incidents.row(action.id) == action.incident
      and if action.event is :incident_reported { was is none }
  }

  claim if succeeds {
    every code: Text { is_reached(old db, db.lots, code, tx, user, action) }
  }

  claim if succeeds
      and state.are_shares_exact((old db).lots, (old db).incidents)
      and (was is none or was?.report == action.incident.report)
      and is_within_reach(user, action.incident) {
    state.are_shares_exact(db.lots, db.incidents)
  }

  reach_lots(edit db, tx, user, action)
  if action.event is :incident_reported {
    db.incidents.insert(action.id, action.incident)
  } else {
    db.incidents.put(action.id, action.incident)
  }
}

fn reach_lots(edit db: State, tx: Tx, user: User, action: Action) {
  claim if succeeds {
    every code: Text { is_reached(old db, db.lots, code, tx, user, action) }
  }

  codes = db.lots.keys_in(:all)
  for done, code in codes {
    invariant every other: Text {
      if codes[..done].has(other) {
        is_reached(old db, db.lots, other, tx, user, action)
      } else {
        identical(db.lots.row(other), (old db).lots.row(other))
      }
    }

    reach_lot(edit db, tx, user, action, code)
  }
}

fn reach_lot(edit db: State, tx: Tx, user: User, action: Action, code: Str) {
  claim db.lots.differs_only_at((old db).lots, code)
  claim if succeeds { is_reached(old db, db.lots, code, tx, user, action) }

  row = db.lots.get(code) else return

  // A driver's incident gives no share to a lot that's hidden from them.
  found = access.open(user, row) else return
  share = shares.if_changed(found.journey(), found.shares(), action.id, action.incident) else return
  entries.append_share(edit db, tx, code, found, action.event, share)
}

// Whether the user can open every lot that the incident could warm.
spec fn is_within_reach(user: User, incident: Incident) -> Bool {
  access.role_of(user) is not :driver or incident.driver()?.id == user.id
}

// The lot is untouched or has one fair entry more, and it has followed the incident.
spec fn is_reached(
  before: State,
  lots: Lots,
  code: Str,
  tx: Tx,
  user: User,
  action: Action,
) -> Bool {
  is_untouched = identical(before.lots.row(code), lots.row(code))
  was = state.lot_at(before.lots, code) else return is_untouched
  now = state.lot_at(lots, code) else return false
  (is_untouched or has_share(was, now, before.names.row(tx.user_id) else "", tx, user, action))
    and if is_within_reach(user, action.incident) {
      share_meaning.follows(was.history, now.history, action.id, action.incident)
    }
}

spec fn has_share(was: Lot, now: Lot, name: Str, tx: Tx, user: User, action: Action) -> Bool {
  entries.has_entry(was, now, name, tx, action.event)
    and (access.role_of(user) is not :driver or has_carried(was.history, user.id))
    and every share in now.history[was.history.size].shares {
      share.reporter == action.incident.report.author
    }
}
