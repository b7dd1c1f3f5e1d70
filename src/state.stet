// What the server saves. Rows are held in memory, and each change is synced to a log on disk before
// the reply is sent.
part incident_rules
part lot_rules
part state_rules

import server/members
import server/private_rows { Private }
import server/saved_state
import server/store
import ../share/product { Product }
import ../share/roles { Role }
import ./incident { Change, Incident, Report }
import ./lot { Amendment, Entry, Event, KnownSpell, Lot, Person }
import ./naming
import ./share_meaning { carries_shares, is_news }
import ./soundness { is_fit_to_ship, is_sound, passes_inspection }

// A form shows the message that follows each `where`.
pub type UserName = Text
  where not it.is_blank() and it.char_count() <= 100, "Enter a name of up to 100 characters."

// `set_by` is the name of the person who last changed it.
pub data SavedProduct { product: Product, set_by: Text }

pub type Lots = store.Table<Text, Private<Lot>, store.InMemory, LotIndexes>

// A lot is in one of these, by the time of its last entry.
pub data LotIndexes { waiting: store.Index<Moment>, settled: store.Index<Moment> }

pub LotIndexes is store.Indexes<Text, Private<Lot>> {
  fn add_keys(edit self, _code: Text, row: Private<Lot>) {
    saved = row.read_for_index(@waiting)
    last = saved.history.last() else return
    if saved.standing().is_settled() { @settled.add(last.at) } else { @waiting.add(last.at) }
  }
}

pub type Incidents = store.Table<Text, Incident, store.InMemory, IncidentIndexes>

// An incident that's still running is in this, by when it began.
pub data IncidentIndexes { running: store.Index<Moment> }

pub IncidentIndexes is store.Indexes<Text, Incident> {
  fn add_keys(edit self, _id: Text, saved: Incident) {
    known = saved.known()
    if known.spell.until is none and not known.is_withdrawn { @running.add(known.spell.from) }
  }
}

pub type State {
  // By user id. Show these to others, and not email addresses.
  pub names: store.Table<Text, UserName> = store.Table(),
  pub goods: store.Table<Text, SavedProduct> = store.Table(),  // by id

  // By code, in capitals. Each row's owner is that code, and only access.stet can open one.
  pub lots: Lots = store.Table(),

  // By id, which is in the order that they were reported.
  pub incidents: Incidents = store.Table(),
}

pub State is store.Tables

pub fn State.is_empty(self) -> Bool {
  @goods.size() == 0 and @lots.size() == 0 and @incidents.size() == 0
}

pub const database = saved_state.Database<State>.new()

// Users sign in with an email address that they've shown is theirs. Their session is in a cookie.
pub const store_options: saved_state.Options = saved_state.Options {
  members: members.Options {
    token_transport: :cookie,
    names: :confirmed_emails,
    // So that an admin who leaves can be removed by another.
    top_role: Role.admin.rank(),
  },
}
