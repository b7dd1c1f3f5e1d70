// Adds entries to a lot's history. Every mutation that changes a lot ends here.
import calls
import server/backend { Tx }
import server/private_rows { Private }
import ../share/lot_code
import ../share/roles
import ./account
import ./lot { Entry, Event, Lot, Person, Share }
import ./lot_meaning { counted_in_last_day, is_counted }
import ./shares
import ./soundness
import ./state { State }

// For each person and lot. An entry saves its whole lot again, and can never be erased.
const daily_limit = 100

// The author and the time come from the transaction, and never from the browser.
pub fn author(db: State, tx: Tx) -> Person {
  Person { id: tx.user_id, name: account.name_of(db, tx.user_id) }
}

fn new_entry(db: State, tx: Tx, event: Event) -> Entry {
  Entry { at: tx.now, author: author(db, tx), role: roles.with_rank(tx.role), event }
}

// For an action on one lot. If that changes its journey, its shares change in the same entry.
pub fn append(edit db: State, tx: Tx, code: Str, take changed: Lot, event: Event) {
  proved require soundness.is_fair(changed, event, [])

  // Only a person's own entries hold them up, and never when they end a spell or decide.
  claim fails == is_over_limit((old changed).history, tx, event)

  check_limit(changed, tx, event, "this lot")
  var entry = new_entry(db, tx, event)
  if event.is_about_a_leg() {
    var moved = copy changed
    moved.history.push(entry)
    entry.shares = shares.all_changed(moved.journey(), changed.shares(), db.incidents)
  }

  save(edit db, lot_code.as_saved(code), changed, entry)
}

// For an action on an incident, which has changed its share of the lot with this key.
pub fn append_share(
  edit db: State,
  tx: Tx,
  key: Str,
  take changed: Lot,
  event: Event,
  share: Share,
) {
  proved require event is :incident_reported | :incident_amended(_)
  claim fails == is_over_limit((old changed).history, tx, event)

  check_limit(changed, tx, event, key)
  save(edit db, key, changed, Entry { ..new_entry(db, tx, event), shares: [share] })
}

spec fn is_over_limit(history: [Entry], tx: Tx, event: Event) -> Bool {
  is_counted(event) and counted_in_last_day(history, tx.user_id, tx.now) >= 100
}

fn check_limit(found: Lot, tx: Tx, event: Event, which_lot: Str) {
  if event.counts_toward_limit() and found.recent_entries(tx.user_id, tx.now) >= daily_limit {
    fail calls.invalid(
      "Nothing was saved. You've made {daily_limit} entries on {which_lot} in 24 hours. Ask a colleague to enter this one."
    )
  }
}

fn save(edit db: State, key: Str, take changed: Lot, entry: Entry) {
  proved require soundness.is_fair(changed, entry.event, entry.shares)

  changed.history.push(entry)
  proof soundness.stays_sound(old changed, changed)
  db.lots.put(key, Private(key, changed))
}

const year_2000 = Moment.from_seconds(946_684_800)

// Refuses a time that can't have happened. It allows a minute for a watch that's a little fast.
pub fn check_is_past(moment: Moment, now: Moment, what: Str) {
  if moment > now + 1m {
    fail calls.invalid("{what} is in the future. Check its date and time.")
  }

  if moment < year_2000 {
    fail calls.invalid("{what} is too long ago. Check its year.")
  }
}
