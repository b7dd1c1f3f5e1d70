// Adds entries to a lot's history. Every mutation that changes a lot ends here.
import calls
import server/backend { Tx }
import server/private_rows { Private }
import ../share/lot_code
import ../share/roles
import ./account
import ./lot { Entry, Event, Lot, Person, Share }
import ./lot_meaning { counts_toward_limit, entries_toward_limit, shared_spells }
import ./share_meaning { carries_shares }
import ./shares
import ./soundness
import ./state { State }

// For each person and lot. An entry saves its whole lot again, and can never be erased.
const daily_limit = 100

// The author and the time come from the transaction, and never from the browser.
pub fn author(db: State, tx: Tx) -> Person {
  Person { id: tx.user_id, name: account.name_of(db, tx.user_id) }
}

fn new_entry(db: State, tx: Tx, event: Event) -> Entry {
  Entry { at: tx.now, author: author(db, tx), role: roles.with_rank(tx.role), event }
}

// For an action on one lot, whose code may be in either case.
pub fn append(edit db: State, tx: Tx, code: Str, take changed: Lot, event: Event) {
  proved require soundness.is_fair(changed, event)
  proved require event is not :incident_reported | :incident_amended(_)

  append_at(edit db, tx, lot_code.as_saved(code), changed, event)
}

// If the event changes the journey of the lot with this key, its shares change in the same entry.
pub fn append_at(edit db: State, tx: Tx, key: Str, take changed: Lot, event: Event) {
  proved require soundness.is_fair(changed, event)
  proved require event is not :incident_reported | :incident_amended(_)

  // Only a person's own entries hold them up, and never when they end a spell or decide.
  claim fails == is_over_limit((old changed).history, tx, event)

  claim db.lots.differs_only_at((old db).lots, key)
  claim if succeeds {
    state.lot_at(db.lots, key) is some(saved)
      and has_entry(old changed, saved, (old db).names.row(tx.user_id) else "", tx, event)
  }

  // The lot still carries just its shares, whatever has happened to its journey.
  claim if succeeds
      and (carries_shares((old changed).history, db.incidents)
        or ((old changed).history.is_empty() and event.is_about_a_leg())) {
    state.lot_at(db.lots, key) is some(saved) and carries_shares(saved.history, db.incidents)
  }

  check_limit(changed, tx, event, "this lot")
  bare = new_entry(db, tx, event)
  var entry = copy bare
  if event.is_about_a_leg() {
    entry.shares = shares.changed_by(changed, bare, db.incidents)
    proof share_meaning.legs_keep_shares(changed.history, bare, entry, db.incidents)
  } else {
    proof share_meaning.other_entries_keep_shares(changed.history, entry, db.incidents)
  }

  save(edit db, key, changed, entry)
}

// For an action on an incident, which has changed its share of the lot with this key.
pub fn append_share(
  edit db: State,
  tx: Tx,
  key: Str,
  take changed: Lot,
  event: Event,
  share: Share,
) {
  proved require event is :incident_reported | :incident_amended(_)
  proved require share.spells != shared_spells(changed.history, share.incident)
  claim fails == is_over_limit((old changed).history, tx, event)

  claim db.lots.differs_only_at((old db).lots, key)

  // Its journey is the same, so only that one share has changed.
  claim if succeeds {
    state.lot_at(db.lots, key) is some(saved)
      and has_entry(old changed, saved, (old db).names.row(tx.user_id) else "", tx, event)
      and saved.history.last()?.shares is some([only])
      and only == share
      and share_meaning.takes_share((old changed).history, saved.history, share)
  }

  check_limit(changed, tx, event, key)
  entry = Entry { ..new_entry(db, tx, event), shares: [share] }
  proof share_meaning.other_entries_leave_legs(changed.history, changed.history + [entry])
  save(edit db, key, changed, entry)
}

// The lot has gained this event, in the way that the store's rules ask for.
pub spec fn has_entry(was: Lot, now: Lot, name: Str, tx: Tx, event: Event) -> Bool {
  now.history.last() is some(entry)
    and is_grown(was, now, entry)
    and entry.author.id == tx.user_id
    and entry.author.name == name
    and entry.role == roles.with_rank(tx.role)
    and entry.at == tx.now
    and entry.event == event
    and share_meaning.is_news(was.history, entry)
    and not is_over_limit(was.history, tx, event)
}

spec fn is_grown(was: Lot, now: Lot, entry: Entry) -> Bool {
  now.history == was.history + [entry]
    and now.product == was.product
    and now.load == was.load
    and now.is_sample == was.is_sample
    and if was.history.is_empty() or soundness.is_sound(was) { soundness.is_sound(now) }
}

spec fn is_over_limit(history: [Entry], tx: Tx, event: Event) -> Bool {
  counts_toward_limit(event) and entries_toward_limit(history, tx.user_id, tx.now) >= 100
}

fn check_limit(found: Lot, tx: Tx, event: Event, which_lot: Str) {
  if event.counts_toward_limit() and found.entries_toward_limit(tx.user_id, tx.now) >= daily_limit {
    fail calls.invalid(
      "Nothing was saved. You've made {daily_limit} entries on {which_lot} in 24 hours. Ask a colleague to enter this one."
    )
  }
}

fn save(edit db: State, key: Str, take changed: Lot, entry: Entry) {
  proved require soundness.is_fair(changed, entry.event)
  claim db.lots.differs_only_at((old db).lots, key)
  claim state.lot_at(db.lots, key) is some(saved) and is_grown(old changed, saved, entry)

  changed.history.push(entry)
  proof soundness.stays_sound(old changed, changed)
  db.lots.put(key, Private(key, changed))
}

const year_2000 = Moment.from_seconds(946_684_800)

// Refuses a time that can't have happened. It allows a minute for a watch that's a little fast.
pub fn check_is_past(moment: Moment, now: Moment, what: Str) {
  if moment > now + 1m {
    fail calls.invalid("{what} is in the future. Check its date and time.")
  }

  if moment < year_2000 {
    fail calls.invalid("{what} is too long ago. Check its year.")
  }
}
