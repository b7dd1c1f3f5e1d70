// An incident that's still running. It goes at the top of a screen, since stopping it is urgent.
import icons { Icon }
import ../../src/incident_sheet { ShownIncident }
import ./clock
import ./spell_text { details_text }

pub view RunningIncident(incident: ShownIncident, is_link: Bool = false, on.end) {
  <div class="banner running-spell running-incident">
    <Icon name={icons.timer}/>
    <div>
      <h2>
        if is_link {
          <a href="/incidents/{incident.id}">{incident.place}</a>
        } else {
          "{incident.place}"
        }
        " has been out of cold since {clock.time_text(incident.spell.from, clock.now)}"
      </h2>
      <p>
        "{details_text(incident.spell)} · {incident.reporter}"
        if incident.is_by_driver { ", for their own legs" }
      </p>
    </div>
    if incident.may_amend {
      <button class="primary" aria-label="Back in cold, {incident.place}" on.click={on.end()}>
        "Back in cold"
      </button>
    }
  </div>
}
