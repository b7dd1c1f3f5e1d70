// Who may see and do what with lots, incidents and goods. Their queries and mutations ask these
// functions, and don't test the user themselves. Managing accounts also goes by rank, which
// people.stet and `account.is_admin` test for themselves.
import calls
import server/backend { User }
import server/private_rows { Private }
import ../share/lot_code
import ../share/roles { Role }
import ./incident { Incident }
import ./lot { KnownSpell, Lot, Person }
import ./lot_meaning { has_carried }
import ./shares { Carriers }
import ./state { State }

pub type Duty =
  | see_everything
  | report_spells
  | keep_journeys
  | decide
  | set_goods
  | manage_people
  | enable_people
  | load_samples

// The first row that matches wins.
table refusal(duty: Duty, role: Role) -> Text? {
  :see_everything | :driver         => "Drivers see only the lots that they carried."
  :see_everything | _               => none
  :report_spells  | :admin          => "An admin can read a lot's spells, but can't record or change them."
  :report_spells  | _               => none
  :keep_journeys  | :dock or :lead  => none
  :keep_journeys  | _               => "Only dock staff and quality leads can register or move a lot."
  :decide         | :lead           => none
  :decide         | _               => "Only a quality lead can release or reject a lot."
  :set_goods      | :lead           => none
  :set_goods      | _               => "Only a quality lead can set goods and their allowances."
  :manage_people  | :lead or :admin => none
  :manage_people  | _               => "Only a quality lead or an admin can manage people."
  :enable_people  | :admin          => none
  :enable_people  | _               => "Only an admin can enable someone."
  :load_samples   | :admin          => none
  :load_samples   | _               => "Only an admin can load the sample depot."
}

pub fn role_of(user: User) -> Role { roles.with_rank(user.role) }

pub fn may(user: User, duty: Duty) -> Bool { refusal(duty, role_of(user)) is none }

pub fn permit(user: User, duty: Duty) {
  if refusal(duty, role_of(user)) is some(reason) { fail calls.forbidden(reason) }
}

// Returns none if the user may not see this lot.
pub fn open(user: User, stored: Private<Lot>) -> Lot? {
  claim if result is some(seen) and role_of(user) is :driver { has_carried(seen.history, user.id) }

  found = try stored.read(private_rows.read_as(stored.owner))
  if may(user, :see_everything) or found.was_carried_by(user.id) { found } else { none }
}

// A lot that the user may not see gets the same answer as one that doesn't exist.
pub fn find_lot(db: State, user: User, code: Str) -> Lot {
  if db.lots.get(lot_code.as_saved(code)) is some(stored) and open(user, stored) is some(found) {
    return found
  }

  fail calls.not_found("There's no such lot among those that you can see.")
}

pub fn lot_to_report_on(db: State, user: User, code: Str) -> Lot {
  permit(user, :report_spells)
  find_lot(db, user, code)
}

pub fn may_amend(user: User, known: KnownSpell) -> Bool {
  may(user, :report_spells) and (role_of(user) is not :driver or known.recorder.id == user.id)
}

// Returns the person whose correction has taken a driver's own spell from them. The driver can
// still end that spell, but can't correct or withdraw it.
pub fn overruled_by(user: User, known: KnownSpell) -> Person? {
  if role_of(user) is :driver and known.recorder.id == user.id { known.overruled_by } else { none }
}

// ## Incidents

// As much of a user as a history needs, to mark their entries and to link to their incidents.
pub data Viewer { id: Text, sees_everything: Bool }

pub fn viewer(user: User) -> Viewer {
  Viewer { id: user.id, sees_everything: may(user, :see_everything) }
}

pub fn Viewer.may_see_incident(self, reporter: Person) -> Bool {
  @sees_everything or reporter.id == @id
}

// An incident that the user may not see gets the same answer as one that doesn't exist.
pub fn find_incident(db: State, user: User, id: Str) -> Incident {
  if db.incidents.get(id) is some(found) and viewer(user).may_see_incident(found.report.author) {
    return found
  }

  fail calls.not_found("There's no such incident among those that you can see.")
}

// One that a driver reported while they were staff covers lots that they didn't carry.
pub fn may_amend_incident(user: User, found: Incident) -> Bool {
  may(user, :report_spells) and (role_of(user) is not :driver or found.driver()?.id == user.id)
}

// The legs that an incident would cover if this user reported it.
pub fn carriers_for(user: User) -> Carriers {
  if role_of(user) is :driver { :only(user.id) } else { :anyone }
}
