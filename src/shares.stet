// Works out a lot's share of an incident from its journey.
import ../share/spell { Spell }
import ../share/warm_time { minute_of }
import ./incident { Incident }
import ./lot { Entry, KnownLeg, Leg, Lot, Share, Shares }
import ./lot_meaning { share_in, shared_spells }
import ./naming
import ./share_meaning {
  any_takes_in, are_parts_of, are_tidy, is_during, is_journey_of, is_mended, is_same_place,
  is_share_of, takes_in,
}
import ./state { Incidents }

// Which of the legs at a place are meant, by the id of the driver that they name.
pub type Carriers = anyone | only(Text) | all_but(Text)

fn Carriers.include(self, leg: Leg) -> Bool {
  match self {
    :anyone => true
    :only(id) => leg.driver?.id == id
    :all_but(id) => leg.driver?.id != id
  }
}

// The shares that change when a lot gets this entry about its journey.
pub fn changed_by(was: Lot, entry: Entry, incidents: Incidents) -> List<Share> {
  claim every share in result { share.spells != shared_spells(was.history, share.incident) }
  claim every id: Text {
    is_mended(was.history + [entry], was.history, id, incidents.row(id), share_in(result, id))
  }

  var moved = copy was
  moved.history.push(entry)
  (journey, carried) = (moved.journey(), was.shares())
  var changed = List<Share>()
  for row in incidents.all() {
    if if_changed(journey, carried, row.key(), row.value()) is some(share) { changed.push(share) }
  }

  changed
}

// Returns a lot's share of an incident, unless it already carries just that.
pub fn if_changed(journey: [KnownLeg], carried: Shares, id: Str, incident: Incident) -> Share? {
  spells = share_of(journey, incident)
  if spells == lot.spells_from(carried, id) { return none }
  Share { incident: id, place: incident.place, reporter: incident.report.author, spells }
}

pub fn share_of(journey: [KnownLeg], incident: Incident) -> List<Spell> {
  claim every history: List<Entry> {
    if is_journey_of(history, journey) { is_share_of(incident, history, result) }
  } by {
    share_meaning.journey_says_where(history, journey)
  }

  known = incident.known()
  if known.is_withdrawn { return [] }
  carriers: Carriers = if incident.driver() is some(driver) { :only(driver.id) } else { :anyone }
  parts_at(journey, incident.place, carriers, known.spell)
}

// The parts of a spell that a journey spent at a place. They're in whole minutes and in order, and
// stays that touch are joined, so that the same minutes always give the same list.
pub fn parts_at(journey: [KnownLeg], place: Str, carriers: Carriers, spell: Spell) -> List<Spell> {
  claim are_parts_of(spell, result)
  claim if is_in_order(journey) { are_tidy(result) }
  claim every minute: Int {
    any_takes_in(result, minute)
      == (takes_in(spell, minute) and is_there(journey, journey.size, place, carriers, minute))
  }

  var parts = List<Spell>()
  for i, known in journey {
    invariant are_parts_of(spell, parts)
    invariant if is_in_order(journey) {
      are_tidy(parts)
        and if i < journey.size and parts.last() is some(last) {
          last.until is some(end) and minute_of(end) <= minute_of(journey[i].leg.since)
        }
    }

    invariant every minute: Int {
      any_takes_in(parts, minute)
        == (takes_in(spell, minute) and is_there(journey, i, place, carriers, minute))
    }

    from = max(spell.from, known.leg.since).round_down(1m)
    until = whole_minute(earlier(spell.until, journey.get(i + 1)?.leg.since))
    if until is some(end) and end <= from { continue }
    if not carriers.include(known.leg) or naming.key(known.leg.place) != naming.key(place) {
      continue
    }

    if parts.last()?.until == from {
      parts[parts.size - 1].until = until
    } else {
      parts.push(Spell { ..spell, from, until })
    }
  }

  parts
}

spec fn is_in_order(journey: [KnownLeg]) -> Bool {
  every i in 1..journey.size { journey[i - 1].leg.since <= journey[i].leg.since }
}

// Whether one of the first `count` legs has the lot there.
spec fn is_there(
  journey: [KnownLeg],
  count: Int,
  place: Str,
  carriers: Carriers,
  minute: Int,
) -> Bool {
  any i in 0..count {
    is_during(journey, i, minute)
      and carriers.include(journey[i].leg)
      and is_same_place(journey[i].leg.place, place)
  }
}

// An end that's none hasn't come yet.
fn earlier(one: Moment?, other: Moment?) -> Moment? {
  first = one else return other
  min(first, other else first)
}

fn whole_minute(end: Moment?) -> Moment? { (try end).round_down(1m) }
