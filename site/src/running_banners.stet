// A spell, a share or an incident that's still running. These go at the top of a screen, since
// stopping the clock is urgent.
import icons { Icon }
import ../../src/history { ShownShare }
import ../../src/incident_sheet { ShownIncident }
import ../../src/sheet { ShownSpell }
import ./clock
import ./share_text { IncidentName }
import ./spell_text { details_text }

pub view RunningSpell(shown: ShownSpell, on.end) {
  <Banner ends={if shown.may_amend { "spell {shown.number}" } else { none }} on.end={on.end()}>
    <h2>"Out of cold since {clock.time_text(shown.spell.from, clock.now)}"</h2>
    <p>"{shown.spell.cause} · {shown.recorder}"</p>
  </Banner>
}

// It has no button, since a share can't be ended on one lot.
pub view RunningShare(share: ShownShare) {
  stay = share.now.first_where(spell => spell.until is none) else return

  <Banner>
    <h2>"Out of cold since {clock.time_text(stay.from, clock.now)}"</h2>
    <p><IncidentName share={share}/>" · {stay.cause} · {share.reporter}"</p>
    <p class="muted">
      "This stops when the incident ends, or when a new leg takes the lot elsewhere."
    </p>
  </Banner>
}

pub view RunningIncident(incident: ShownIncident, is_link: Bool = false, on.end) {
  <Banner
    class="running-incident"
    ends={if incident.may_amend { incident.place } else { none }}
    on.end={on.end()}
  >
    <h2>
      if is_link {
        <a href="/incidents/{incident.id}">{incident.place}</a>
      } else {
        "{incident.place}"
      }
      " has been out of cold since {clock.time_text(incident.spell.from, clock.now)}"
    </h2>
    <p>
      "{details_text(incident.spell)} · {incident.reporter}"
      if incident.is_by_driver { ", for their own legs" }
    </p>
  </Banner>
}

// `ends` names what its button would end, if it has one.
view Banner(ends: Text? = none, children: view(), on.end, ...div) {
  <div class="banner running-spell" ...>
    <Icon name={icons.timer}/>
    <div>children()</div>
    if ends is some(name) {
      <button class="primary" aria-label="Back in cold, {name}" on.click={on.end()}>
        "Back in cold"
      </button>
    }
  </div>
}
