// How a lot's share of an incident, and a change to one, are put in words.
import icons { Icon }
import ../../share/allowance { minutes_text }
import ../../share/spell { Spell, is_any_running, used_minutes }
import ../../src/history { ShownShare }
import ./clock
import ./spell_text { SpellChanges, details_text, period_text }

pub fn periods_text(spells: [Spell], now: Moment) -> Text {
  spells.map(spell => period_text(spell, now)).join("; ")
}

// It's a link for those who may open the incident.
pub view IncidentName(share: ShownShare) {
  if share.incident is some(id) {
    <a href="/incidents/{id}">"Incident at {share.place}"</a>
  } else {
    "Incident at {share.place}"
  }
}

// It has no button, since a share can't be ended on one lot.
pub view RunningShare(share: ShownShare) {
  stay = share.now.first_where(spell => spell.until is none) else return

  <div class="banner running-spell">
    <Icon name={icons.timer}/>
    <div>
      <h2>"Out of cold since {clock.time_text(stay.from, clock.now)}"</h2>
      <p><IncidentName share={share}/>" · {stay.cause} · {share.reporter}"</p>
      <p class="muted">
        "This stops when the incident ends, or when a new leg takes the lot elsewhere."
      </p>
    </div>
  </div>
}

fn share_text(spells: [Spell]) -> Text {
  first = spells.first() else return "No share"
  periods = periods_text(spells, clock.now)
  if is_any_running(spells) { return "{periods} · {details_text(first)}" }
  "{periods} · {minutes_text(used_minutes(spells, clock.now))} · {details_text(first)}"
}

// A share that's one stay, before and after, is compared part by part, as a spell is.
pub view ShareChanges(share: ShownShare) {
  if (share.was, share.now) is ([was], [now]) {
    <SpellChanges was={was} now={now}/>
  } else {
    <dl class="changes">
      <dt>"Share"</dt>
      <dd><del>{share_text(share.was)}</del>" → "<ins>{share_text(share.now)}</ins></dd>
    </dl>
  }
}
