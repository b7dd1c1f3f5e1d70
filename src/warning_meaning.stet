// What a lot's warnings are about, for the claims on them. It's never run.
import ./incident { Incident }
import ./lot { Entry }
import ./share_meaning {
  amended_spell, is_on_leg, is_same_place, is_withdrawn, standing_leg, takes_in,
}
import ./soundness { was_out }
import ./state { Incidents }

pub spec fn is_drivers_and_stands(incident: Incident) -> Bool {
  incident.report.role is :driver and not is_withdrawn(incident.changes)
}

// The lot spent this minute of the incident at its place, whoever was driving.
pub spec fn was_there(incident: Incident, history: [Entry], minute: Int) -> Bool {
  takes_in(amended_spell(incident.report.spell, incident.changes), minute) and any number: Int {
    is_on_leg(history, number, minute)
      and standing_leg(history, number) is some(leg)
      and is_same_place(leg.place, incident.place)
  }
}

pub spec fn was_exposed(incidents: Incidents, history: [Entry], minute: Int) -> Bool {
  any id: Text {
    incidents.row(id) is some(incident)
      and is_drivers_and_stands(incident)
      and was_there(incident, history, minute)
  }
}

// This takes in the minutes still to come, if the lot is at an incident that's running.
pub spec fn has_uncounted_minutes(incidents: Incidents, history: [Entry]) -> Bool {
  any minute: Int { was_exposed(incidents, history, minute) and not was_out(history, minute) }
}
