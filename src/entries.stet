// Adds entries to a lot's history. Every mutation that changes a lot ends here.
import calls
import server/backend { Tx }
import server/private_rows { Private }
import ../share/lot_code
import ../share/roles
import ./account
import ./lot { Entry, Event, Lot, Person }
import ./lot_meaning { counted_in_last_day, is_counted }
import ./soundness
import ./state { State }

// For each person and lot. An entry saves its whole lot again, and can never be erased.
const daily_limit = 100

// The author and the time come from the transaction, and never from the browser.
pub fn append(edit db: State, tx: Tx, code: Str, take changed: Lot, event: Event) {
  proved require soundness.is_fair(changed, event, [])

  // Only a person's own entries hold them up, and never when they end a spell or decide.
  claim fails
    == (is_counted(event) and counted_in_last_day((old changed).history, tx.user_id, tx.now) >= 100)

  if event.counts_toward_limit() and changed.recent_entries(tx.user_id, tx.now) >= daily_limit {
    fail calls.invalid(
      "Nothing was saved. You've made {daily_limit} entries on this lot in 24 hours. Ask a colleague to enter this one."
    )
  }

  author = Person { id: tx.user_id, name: account.name_of(db, tx.user_id) }
  changed.history.push(Entry { at: tx.now, author, role: roles.with_rank(tx.role), event })
  proof soundness.stays_sound(old changed, changed)
  key = lot_code.as_saved(code)
  db.lots.put(key, Private(key, changed))
}

const year_2000 = Moment.from_seconds(946_684_800)

// Refuses a time that can't have happened. It allows a minute for a watch that's a little fast.
pub fn check_is_past(moment: Moment, now: Moment, what: Str) {
  if moment > now + 1m {
    fail calls.invalid("{what} is in the future. Check its date and time.")
  }

  if moment < year_2000 {
    fail calls.invalid("{what} is too long ago. Check its year.")
  }
}
