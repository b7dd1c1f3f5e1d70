// All that's shown of incidents. Each lot comes through access.open, so a driver gets only theirs.
import fields
import text_search
import extra/data_table { Query, ServerPage }
import server/backend { User }
import ../share/spell { Spell }
import ./access
import ./history { ShownEntry }
import ./incident { Incident }
import ./lot { Lot }
import ./shares
import ./state { State }
import ./summary { Summary }

pub data ShownIncident {
  key id: Text,
  place: Text,
  spell: Spell,
  reporter: Text,
  reported: Moment,
  is_by_driver: Bool,
  is_withdrawn: Bool,
  is_sample: Bool,
  change_count: Size,
  may_amend: Bool,

  // If someone else has corrected a driver's incident, the driver is told who, and can only end it.
  overruled_by: Text?,
}

pub ShownIncident is fields.Fields

fn shown(user: User, id: Str, saved: Incident) -> ShownIncident {
  known = saved.known()
  ShownIncident {
    id,
    place: saved.place,
    spell: known.spell,
    reporter: known.recorder.name,
    reported: saved.report.at,
    is_by_driver: saved.driver() is not none,
    is_withdrawn: known.is_withdrawn,
    is_sample: saved.is_sample,
    change_count: saved.changes.size,
    may_amend: not known.is_withdrawn and access.may_amend_incident(user, saved),
    overruled_by: access.overruled_by(user, known)?.name,
  }
}

fn shown_if_visible(user: User, id: Str, saved: Incident) -> ShownIncident? {
  if access.viewer(user).may_see_incident(saved.report.author) {
    shown(user, id, saved)
  } else {
    none
  }
}

// Newest first.
export query page(user: User, db: State, query: Query) -> ServerPage<ShownIncident> {
  words = query.search_words()
  var found = List<ShownIncident>()
  for row in db.incidents.all().reversed() {
    line = shown_if_visible(user, row.key(), row.value()) else continue
    if words.all(word => text_search.contains("{line.place} {line.spell.cause}", word)) {
      found.push(line)
    }
  }

  query.page_of(found)
}

// The longest running comes first.
export query running(user: User, db: State) -> List<ShownIncident> {
  rows = db.incidents.all_by(it => it.running).to_list()
  rows.filter_map(((id, saved)) => shown_if_visible(user, id, saved))
}

pub data WarmedLot { summary: Summary, share: List<Spell> }

// If a driver reported it, `uncovered` has the time that lots spent there on anyone else's legs.
pub data IncidentSheet {
  incident: ShownIncident,
  entries: List<ShownEntry>,
  lots: List<WarmedLot>,
  uncovered: List<WarmedLot>,

  // How many lots Release again would list. It's 0 for anyone who may not release.
  held_count: Int,
}

export query current(user: User, db: State, id: Text) -> IncidentSheet {
  found = access.find_incident(db, user, id)
  IncidentSheet {
    incident: shown(user, id, found),
    entries: history.of_incident(found, user.id),
    lots: warmed(user, db, saved => lot.spells_from(saved.shares(), id)),
    uncovered: uncovered(user, db, found),
    held_count: held_count(user, db, id),
  }
}

fn held_count(user: User, db: State, id: Str) -> Int {
  if not access.may(user, :decide) { return 0 }
  var count = 0
  for row in db.lots.all() {
    if access.open(user, row.value()) is some(saved) and saved.is_held_by(id) { count += 1 }
  }

  count
}

fn uncovered(user: User, db: State, found: Incident) -> List<WarmedLot> {
  known = found.known()
  if known.is_withdrawn or not access.may(user, :see_everything) { return [] }
  driver = found.driver() else return []
  warmed(
    user,
    db,
    it => shares.parts_at(it.journey(), found.place, :all_but(driver.id), known.spell),
  )
}

// The lots that would get a share if the user reported this.
export query preview(
  user: User,
  db: State,
  place: Text,
  from: Moment,
  until: Moment?,
) -> List<WarmedLot> {
  access.permit(user, :report_spells)
  (carriers, spell) = (access.carriers_for(user), Spell { from, until, cause: "Not yet reported" })
  warmed(user, db, it => shares.parts_at(it.journey(), place, carriers, spell))
}

fn warmed(user: User, db: State, share_for: fn(Lot) -> List<Spell>) -> List<WarmedLot> {
  var found = List<WarmedLot>()
  for row in db.lots.all() {
    saved = access.open(user, row.value()) else continue
    share = share_for(saved)
    if not share.is_empty() {
      found.push(WarmedLot { summary: Summary(row.key(), saved), share })
    }
  }

  found
}
