// Works out a lot's share of an incident from its journey.
import ../share/spell { Spell }
import ./incident { Incident }
import ./lot { KnownLeg, Leg, Share, Shares }
import ./naming
import ./state { Incidents }

// Which of the legs at a place are meant, by the id of the driver that they name.
pub type Carriers = anyone | only(Text) | all_but(Text)

fn Carriers.include(self, leg: Leg) -> Bool {
  match self {
    :anyone => true
    :only(id) => leg.driver?.id == id
    :all_but(id) => leg.driver?.id != id
  }
}

// The shares that have to change, now that a lot has this journey.
pub fn all_changed(journey: [KnownLeg], carried: Shares, incidents: Incidents) -> List<Share> {
  var changed = List<Share>()
  for row in incidents.all() {
    if if_changed(journey, carried, row.key(), row.value()) is some(share) { changed.push(share) }
  }

  changed
}

// Returns a lot's share of an incident, unless it already carries just that.
pub fn if_changed(journey: [KnownLeg], carried: Shares, id: Str, incident: Incident) -> Share? {
  spells = share_of(journey, incident)
  if spells == lot.spells_from(carried, id) { return none }
  Share { incident: id, place: incident.place, reporter: incident.report.author, spells }
}

pub fn share_of(journey: [KnownLeg], incident: Incident) -> List<Spell> {
  known = incident.known()
  if known.is_withdrawn { return [] }
  carriers: Carriers = if incident.driver() is some(driver) { :only(driver.id) } else { :anyone }
  parts_at(journey, incident.place, carriers, known.spell)
}

// The parts of a spell that a journey spent at a place. They're in whole minutes and in order, and
// stays that touch are joined, so that the same minutes always give the same list.
pub fn parts_at(journey: [KnownLeg], place: Str, carriers: Carriers, spell: Spell) -> List<Spell> {
  var parts = List<Spell>()
  for i, known in journey {
    from = max(spell.from, known.leg.since).round_down(1m)
    until = whole_minute(earlier(spell.until, journey.get(i + 1)?.leg.since))
    if until is some(end) and end <= from { continue }
    if not carriers.include(known.leg) or naming.key(known.leg.place) != naming.key(place) {
      continue
    }

    if parts.last()?.until == from {
      parts[parts.size - 1].until = until
    } else {
      parts.push(Spell { ..spell, from, until })
    }
  }

  parts
}

// An end that's none hasn't come yet.
fn earlier(one: Moment?, other: Moment?) -> Moment? {
  first = one else return other
  min(first, other else first)
}

fn whole_minute(end: Moment?) -> Moment? { (try end).round_down(1m) }
