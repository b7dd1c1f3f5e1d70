// How a lot's share of an incident, and a change to one, are put in words.
import ../../share/allowance { minutes_text }
import ../../share/spell { Spell, is_any_running, used_minutes }
import ../../src/history { ShownShare }
import ./clock
import ./spell_text { SpellChanges, details_text, period_text }

pub fn periods_text(spells: [Spell], now: Moment) -> Text {
  spells.map(spell => period_text(spell, now)).join("; ")
}

// It's a link for those who may open the incident.
pub view IncidentName(share: ShownShare) {
  if share.incident is some(id) {
    <a href="/incidents/{id}">"Incident at {share.place}"</a>
  } else {
    "Incident at {share.place}"
  }
}

fn share_text(spells: [Spell]) -> Text {
  first = spells.first() else return "No share"
  periods = periods_text(spells, clock.now)
  if is_any_running(spells) { return "{periods} · {details_text(first)}" }
  "{periods} · {minutes_text(used_minutes(spells, clock.now))} · {details_text(first)}"
}

// A share that's one stay, before and after, is compared part by part, as a spell is.
pub view ShareChanges(share: ShownShare) {
  if (share.was, share.now) is ([was], [now]) {
    <SpellChanges was={was} now={now}/>
  } else {
    <dl class="changes">
      <dt>"Share"</dt>
      <dd><del>{share_text(share.was)}</del>" → "<ins>{share_text(share.now)}</ins></dd>
    </dl>
  }
}
