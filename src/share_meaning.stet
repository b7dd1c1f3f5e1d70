// What an incident and a lot's share of it mean, for the claims about them. Of the code that works
// out shares, this calls only the comparison of places. It's never run.
import ../share/spell { Spell }
import ../share/warm_time { minute_of }
import ./incident { Change, Incident, Report }
import ./lot { Entry, KnownLeg, KnownSpell, Leg, Share }
import ./lot_meaning { has_carried, is_leg_withdrawn, leg_in, moves, share_in, shared_spells }
import ./naming
import ./state { Incidents }

// ## An incident

// It's as it was last reported or corrected, with any end that it has been given since.
pub spec fn amended_spell(reported: Spell, changes: [Change]) -> Spell {
  decreases changes.size

  last = changes.last() else return reported
  was = amended_spell(reported, changes[..changes.size - 1])
  match last.amendment {
    :ended(until) => Spell { ..was, until }
    :corrected(spell, _) => spell
    :withdrawn(_) => was
  }
}

pub spec fn is_withdrawn(changes: [Change]) -> Bool {
  any change in changes { change.amendment is :withdrawn(_) }
}

pub spec fn is_known_as(known: KnownSpell, report: Report, changes: [Change]) -> Bool {
  known.spell == amended_spell(report.spell, changes)
    and known.recorder == report.author
    and known.is_withdrawn == is_withdrawn(changes)
    and (known.overruled_by is not none) == any change in changes {
      change.amendment is :corrected(_, _) and change.author.id != report.author.id
    }
}

// ## Where a lot was

// Returns none if there's no leg with this number, or it has been withdrawn.
pub spec fn standing_leg(history: [Entry], number: Int) -> Leg? {
  opaque

  if is_leg_withdrawn(history, number) { return none }
  leg_in(try moves(history).get(number - 1))
}

// A leg lasts until the next begins. Of two with one start, the later entered wins.
pub spec fn is_on_leg(history: [Entry], number: Int, minute: Int) -> Bool {
  standing_leg(history, number) is some(leg)
    and minute_of(leg.since) <= minute
    and every other: Int {
      if standing_leg(history, other) is some(rival) and minute_of(rival.since) <= minute {
        rival.since < leg.since or (rival.since == leg.since and other <= number)
      }
    }
}

// Every standing leg is there once, in the order that the lot traveled them.
pub spec fn is_journey_of(history: [Entry], journey: [KnownLeg]) -> Bool {
  (every known in journey { standing_leg(history, known.number) == known.leg })
    and (every number: Int {
      if standing_leg(history, number) is not none {
        any known in journey { known.number == number }
      }
    })
    and every j, later in journey {
      every i in 0..j {
        journey[i].leg.since < later.leg.since
          or (journey[i].leg.since == later.leg.since and journey[i].number < later.number)
      }
    }
}

// ## A share

// A spell with no end takes in every later minute.
pub spec fn takes_in(spell: Spell, minute: Int) -> Bool {
  minute_of(spell.from) <= minute and (spell.until is not some(until) or minute < minute_of(until))
}

// Whether the lot was on this leg of a journey that's in order.
pub spec fn is_during(journey: [KnownLeg], i: Int, minute: Int) -> Bool {
  minute_of(journey[i].leg.since) <= minute
    and (i + 1 == journey.size or minute < minute_of(journey[i + 1].leg.since))
}

pub spec fn is_same_place(one: Str, other: Str) -> Bool {
  opaque

  // The store's rules can only use a spec that's sure to have an answer, hence `returns`.
  if naming.key(one) returns first {
    if naming.key(other) returns second { first == second }
  }
}

// A driver's incident covers only the legs that name them.
pub spec fn covers_leg(incident: Incident, leg: Leg) -> Bool {
  is_same_place(leg.place, incident.place)
    and (incident.report.role is not :driver or leg.driver?.id == incident.report.author.id)
}

pub spec fn warms(incident: Incident, history: [Entry], minute: Int) -> Bool {
  not is_withdrawn(incident.changes)
    and takes_in(amended_spell(incident.report.spell, incident.changes), minute)
    and any number: Int {
      is_on_leg(history, number, minute)
        and standing_leg(history, number) is some(leg)
        and covers_leg(incident, leg)
    }
}

// Each part has the whole spell's cause and temperature, and at least a minute.
pub spec fn are_parts_of(whole: Spell, parts: [Spell]) -> Bool {
  every part in parts {
    part.cause == whole.cause and part.peak == whole.peak and takes_in(part, minute_of(part.from))
  }
}

pub spec fn is_whole_minute(moment: Moment) -> Bool { moment.round_down(1m) == moment }

// They're in whole minutes and in order, with a gap after each but the last.
pub spec fn are_tidy(parts: [Spell]) -> Bool {
  every j, part in parts {
    is_whole_minute(part.from)
      and (if part.until is some(until) { is_whole_minute(until) })
      and every i in 0..j {
        parts[i].until is some(end) and minute_of(end) < minute_of(part.from)
      }
  }
}

pub spec fn any_takes_in(spells: [Spell], minute: Int) -> Bool {
  any spell in spells { takes_in(spell, minute) }
}

// The spells take in just the minutes in which the incident warms the lot.
pub spec fn is_share_of(incident: Incident, history: [Entry], spells: [Spell]) -> Bool {
  opaque

  are_parts_of(amended_spell(incident.report.spell, incident.changes), spells)
    and are_tidy(spells)
    and every minute: Int {
      any_takes_in(spells, minute) == warms(incident, history, minute)
    }
}

// An id that's no incident's has no share.
pub spec fn carries_share(history: [Entry], id: Str, incident: Incident?) -> Bool {
  match incident {
    some(saved) => is_share_of(saved, history, shared_spells(history, id))
    none => shared_spells(history, id).is_empty()
  }
}

pub spec fn carries_shares(history: [Entry], incidents: Incidents) -> Bool {
  opaque

  every id: Text { carries_share(history, id, incidents.row(id)) }
}

// An entry has just shares that it changes. An incident's has some, and a spell's has none.
pub spec fn is_news(earlier: [Entry], entry: Entry) -> Bool {
  (every share in entry.shares { share.spells != shared_spells(earlier, share.incident) })
    and (if entry.event is :incident_reported | :incident_amended(_) { entry.shares.size > 0 })
    and if entry.event is :recorded(_) | :amended(_, _) { entry.shares.size == 0 }
}

// ## Lemmas

pub spec fn have_same_legs(one: [Entry], other: [Entry]) -> Bool {
  every number: Int { standing_leg(one, number) == standing_leg(other, number) }
}

// `news` is the share that a lot is given, if the one that it `was` carrying doesn't suit `moved`.
pub spec fn is_mended(
  moved: [Entry],
  was: [Entry],
  id: Str,
  incident: Incident?,
  news: Share?,
) -> Bool {
  saved = incident else return news is none
  is_share_of(saved, moved, news?.spells else shared_spells(was, id))
}

pub spec fn takes_share(was: [Entry], now: [Entry], share: Share) -> Bool {
  have_same_legs(was, now) and every id: Text {
    shared_spells(now, id)
      == if id == share.incident { share.spells } else { shared_spells(was, id) }
  }
}

// The lot has followed a change to one incident, and still carries its shares of the others.
pub spec fn follows(was: [Entry], now: [Entry], id: Str, changed: Incident) -> Bool {
  opaque

  every earlier: Incident? {
    if carries_share(was, id, earlier)
        and (earlier is not some(saved) or saved.report == changed.report) {
      carries_share(now, id, changed)
    }
  }
    and every other: Text {
      every incident: Incident? {
        if other != id and carries_share(was, other, incident) {
          carries_share(now, other, incident)
        }
      }
    }
}

pub proof fn shares_follow_legs(one: [Entry], other: [Entry]) {
  require have_same_legs(one, other)

  about have_same_legs
  claim every incident: Incident {
    every spells: List<Spell> {
      is_share_of(incident, one, spells) == is_share_of(incident, other, spells)
    }
  }
}

pub proof fn other_entries_leave_legs(history: [Entry], longer: [Entry]) {
  require longer.size == history.size + 1 and longer[..history.size] == history
  require longer[history.size].event is not :registered(_) | :moved(_) | :leg_withdrawn(_, _)
  claim have_same_legs(history, longer)
}

pub proof fn legs_follow_events(one: [Entry], other: [Entry]) {
  require one.size == other.size > 0 and one[..one.size - 1] == other[..one.size - 1]
  require one[one.size - 1].event == other[one.size - 1].event
  claim have_same_legs(one, other)
}

pub proof fn journey_says_where(history: [Entry], journey: [KnownLeg]) {
  require is_journey_of(history, journey)
  claim every minute: Int {
    every i, known in journey {
      is_during(journey, i, minute) == is_on_leg(history, known.number, minute)
    }
  }
}

// A driver's incident never warms a lot that they didn't carry.
pub proof fn drivers_warm_only_their_lots(incident: Incident, history: [Entry], spells: [Spell]) {
  require incident.report.role is :driver and not has_carried(history, incident.report.author.id)

  about is_share_of
  claim is_share_of(incident, history, spells) == spells.is_empty()
}

pub proof fn legs_keep_shares(was: [Entry], bare: Entry, entry: Entry, incidents: Incidents) {
  require entry.event == bare.event
  require every id: Text {
    is_mended(was + [bare], was, id, incidents.row(id), share_in(entry.shares, id))
  }

  claim if was.is_empty() or carries_shares(was, incidents) {
    carries_shares(was + [entry], incidents)
  }

  legs_follow_events(was + [bare], was + [entry])
}

pub proof fn other_entries_keep_shares(was: [Entry], entry: Entry, incidents: Incidents) {
  require entry.event is not :registered(_) | :moved(_) | :leg_withdrawn(_, _)
    and entry.shares.is_empty()
  claim if carries_shares(was, incidents) { carries_shares(was + [entry], incidents) }

  other_entries_leave_legs(was, was + [entry])
}
